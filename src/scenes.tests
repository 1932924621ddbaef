// What members do and read in many scenes. casts.tests has the set-ups that scenes share.
import calls { ExportCall, Seen }
import test_tabs { BrowserTab, css }
import server/scenarios { TestClient }
import ./account
import ./answers
import ./awards { Choice }
import ./board { Filter, Search }
import ./closing
import ./notices { NoticePage }
import ./pledges
import ./posts { AnswerText, Title, Topics, Wording }
import ./questions
import ./thread { Thread }

// ## By the calls that the page would send

pub fn asks(
  member: TestClient,
  title: Title = "Why does my kiln stall?",
  topics: Topics = [],
) -> Int {
  member.send(Server.questions.ask(Wording { title, details: "", topics }))
}

pub fn replies(member: TestClient, id: Int, text: AnswerText = "Check the relay.") {
  member.send(Server.answers.add(id, text))
}

pub fn backing(member: TestClient, id: Int, points: Int) -> ExportCall<()> {
  Server.pledges.add(id, Seen.of(sees(member, id).wording), points)
}

pub fn backs(member: TestClient, id: Int, points: Int) { member.send(backing(member, id, points)) }

// The call that an answer's Award button would send, if the member's screen were drawn now.
pub fn awarding(member: TestClient, id: Int, answer: Int) -> ExportCall<()> {
  shown = sees(member, id)
  (text, points) = (shown.answers[answer - 1].text, shown.reward.my_pledge)
  Server.awards.give(Seen.of(Choice { question_id: id, answer, text, points }))
}

pub fn rewards(member: TestClient, id: Int, answer: Int) {
  member.send(awarding(member, id, answer))
}

pub fn settling(moderator: TestClient, id: Int) -> ExportCall<()> {
  Server.closing.close(id, Seen.of(sees(moderator, id).reward.payouts))
}

pub fn closes(moderator: TestClient, id: Int) { moderator.send(settling(moderator, id)) }

pub fn purse_of(member: TestClient) -> Int { member.send(Server.account.me()).purse }
pub fn sees(member: TestClient, id: Int) -> Thread { member.send(Server.thread.get(id)) }

// The ids of the open questions that a search finds.
pub fn finds(member: TestClient, search: Search) -> List<Int> {
  member.send(Server.board.list(Filter { search })).cards.map(card => card.id)
}

pub fn notices_of(member: TestClient, page: Int = 1) -> NoticePage {
  member.send(Server.notices.list(page))
}

// What the first page of their notices says, starting with the newest.
pub fn told(member: TestClient) -> List<Text> { notices_of(member).notices.map(it => it.text) }

pub fn closings_told(member: TestClient) -> List<Text> {
  told(member).filter(text => text.starts_with("The question was closed."))
}

pub fn notice_titles(member: TestClient) -> List<Text> {
  notices_of(member).notices.map(it => it.title)
}

pub fn unread(member: TestClient) -> Int? { member.send(Server.notices.unread_count()) }

// What the member is told when they send this call.
pub fn outcome<T: Owned>(member: TestClient, call: ExportCall<T>) -> Text {
  _ = member.send(call) catch refusal { return copy refusal.message }
  "accepted"
}

// ## On a screen

pub fn board_titles(tab: BrowserTab) -> List<Text> { tab.texts(css(".questions h2")) }

pub fn column(tab: BrowserTab, number: Int) -> List<Text> {
  tab.texts(css("tbody tr > :nth-child({number})"))
}

pub fn pledge_by_form(tab: BrowserTab, points: Int) {
  tab.type(css("[name=points]"), "{points}")
  tab.click("Pledge")
  tab.click("Pledge {points} points")
}
