// Clearing the Due to close tab in one go.
import test_server { NetworkMode }
import test_tabs { BrowserTab, css }
import server/scenarios { TestClient, becomes_true, kill, move_clock, start, wait }
import ../share/terms { two_weeks }
import ./account { joined, signed_in }
import ./casts { Cast, new_cast }
import ./closing { Due, DueQuestion, Outcome }
import ./hiding
import ./main { play }
import ./people { id_of, invited }
import ./races { race }
import ./scenes {
  asks, awarding, backs, board_titles, closes, closings_told, notices_of, outcome, purse_of,
  replies, rewards, sees, told,
}

// At noon on 14 March. A day later, question 1 has 25 points to divide, question 2 has 40 to
// return, question 3 has none, and question 4 isn't due.
fn four_questions() -> Cast {
  cast = new_cast()
  backs(cast.ann, asks(cast.ann), 25)
  for author in [cast.bo, cast.cy] { replies(author, 1) }
  for i, points in [5, 10] {
    backs(cast.di, 1, points)
    rewards(cast.di, 1, i + 1)
  }

  backs(cast.cy, asks(cast.cy), 40)
  _ = asks(cast.bo)
  move_clock(27h)
  backs(cast.ann, asks(cast.ann), 10)
  move_clock(24h * 12)
  cast
}

// Who closed each question.
fn closers(cast: Cast) -> List<Text> {
  List.filled_by(4, i => sees(cast.ann, i + 1).reward.closed?.by.name else "open")
}

fn check_paid_once(cast: Cast) {
  expect cast.purses() == [65, 114, 126, 85, 100]
  expect cast.members().map(member => closings_told(member).size) == [1, 2, 2, 1, 0]
}

fn due_for(moderator: TestClient) -> Due { moderator.send(Server.closing.due("", "")) }

fn accept(moderator: TestClient, due: Due) -> List<Outcome> {
  due.questions.map(question => moderator.send(Server.closing.close_confirmed(question)))
}

// ## The calls

test "a second press pays nothing more" with scenarios {
  play(() => {
    cast = four_questions()
    move_clock(24h)
    due = due_for(cast.mo)
    expect due.questions.map(question => question.id) == [1, 2, 3] and due.barred == 0
    expect accept(cast.mo, due) == [:closed, :closed, :closed]
    expect accept(cast.mo, due) == [:already_closed, :already_closed, :already_closed]
    expect due_for(cast.mo).questions.is_empty()
    check_paid_once(cast)
  })
}

test "a member's calls are refused, and a moderator's can't close a question early" with scenarios {
  play(() => {
    cast = four_questions()
    early = DueQuestion { id: 4, payouts: sees(cast.mo, 4).reward.payouts }
    move_clock(24h)
    refusal = "Only a moderator can close a question."
    expect outcome(cast.ann, Server.closing.due("", "")) == refusal
    for question in due_for(cast.mo).questions {
      expect outcome(cast.ann, Server.closing.close_confirmed(question)) == refusal
    }

    expect cast.mo.send(Server.closing.close_confirmed(early)) == :left_open
    expect closers(cast) == ["open", "open", "open", "open"]
  })
}

test "a question whose payouts have changed since they were confirmed stays open" with scenarios {
  change = each("pledge", "award", "hiding")
  play(() => {
    cast = four_questions()
    move_clock(24h)
    due = due_for(cast.mo)
    match change {
      "pledge" => backs(cast.di, 1, 1)
      "award" => rewards(cast.ann, 1, 1)
      else => cast.max.send(Server.hiding.set_answer(1, 1, true))
    }

    // This changes no payout.
    replies(cast.di, 2)
    expect accept(cast.mo, due) == [:left_open, :closed, :closed]
    expect closers(cast) == ["open", "mo", "mo", "open"]
    expect accept(cast.mo, due_for(cast.mo)) == [:closed]
  })
}

test "a hidden question is closed, but not by a moderator who is barred from it" with scenarios {
  play(() => {
    cast = four_questions()
    move_clock(24h)
    for id in [2, 3] { replies(cast.mo, id) }
    earlier = due_for(cast.mo)
    cast.mo.send(Server.hiding.set_question(2, true))
    cast.max.send(Server.hiding.set_answer(3, 1, true))
    cast.mo.send(Server.hiding.set_answer(3, 1, false))

    due = due_for(cast.mo)
    expect due.questions.map(question => question.id) == [1] and due.barred == 2
    expect accept(cast.mo, earlier) == [:closed, :left_open, :left_open]
    expect accept(cast.max, due_for(cast.max)) == [:closed, :closed]
    expect closers(cast) == ["mo", "max", "max", "open"]
    check_paid_once(cast)
  })
}

test "two moderators and a backer who act at once pay a question once" with scenarios {
  set_time_limit(5m)
  play(() => {
    cast = four_questions()
    move_clock(24h)
    closing_first = Server.closing.close_confirmed(due_for(cast.mo).questions[0])
    worked = race([
      cast.ann.new_call(awarding(cast.ann, 1, 1)),
      cast.mo.new_call(closing_first),
      cast.max.new_call(closing_first),
    ])

    expect worked[1] and worked[2] and worked[0] == (closers(cast)[0] == "open")
    expect cast.purses() == if worked[0] { [65, 130, 70, 85, 100] } else { [65, 114, 86, 85, 100] }
    expect closings_told(cast.di).size == if worked[0] { 0 } else { 1 }
  })
}

// ## The button

const due_tab = "/?show=due"

fn is_asked(tab: BrowserTab, questions: Str, divided: Int, returned: Int) -> Bool {
  tab.is_visible("Close {questions}?")
    and tab.has_text(css("dialog"), "That divides {divided} points and returns {returned} points.")
}

fn report(questions: Str, divided: Int, returned: Int) -> Text {
  "You closed {questions}, with {divided} points divided and {returned} points returned."
}

// Mo's tab, with the confirmation showing.
fn mo_presses(cast: Cast) -> BrowserTab {
  move_clock(24h)
  tab = cast.mo.open_tab(due_tab)
  tab.click("Close all")
  tab
}

test "a moderator confirms the totals, and is told them again, on a phone too"
    with scenarios, test_tabs {
  width = each(1200, 360)
  play(() => {
    cast = four_questions()
    move_clock(24h)
    tab = cast.mo.open_tab("/")
    tab.resize(width, 800)
    expect not tab.is_visible("Close all")
    tab.click("Due to close 3")
    tab.click("Close all")
    expect is_asked(tab, "3 questions", 25, 40)
    tab.click("Close them")
    expect tab.is_visible(report("3 questions", 25, 40))
    expect board_titles(tab).is_empty() and not tab.is_visible("Close all")
    expect closers(cast) == ["mo", "mo", "mo", "open"]
    check_paid_once(cast)
  })
}

test "there's no button early or for a member, and cancelling changes nothing"
    with scenarios, test_tabs {
  play(() => {
    cast = four_questions()
    expect not cast.mo.open_tab(due_tab).is_visible("Close all")
    (tab, anns) = (mo_presses(cast), cast.ann.open_tab(due_tab))
    expect board_titles(anns).size == 3 and not anns.is_visible("Close all")
    tab.click("Cancel")
    wait(5s)
    expect closers(cast) == ["open", "open", "open", "open"]
      and cast.purses() == [65, 105, 70, 85, 100]
    expect tab.is_enabled("Close all")
  })
}

test "a question that someone else has closed meanwhile is passed over" with scenarios, test_tabs {
  play(() => {
    cast = four_questions()
    tab = mo_presses(cast)
    closes(cast.max, 2)
    wait(3s)
    tab.click("Close them")
    expect tab.is_visible(report("2 questions", 25, 0))
    expect closers(cast) == ["mo", "max", "mo", "open"]
    check_paid_once(cast)
  })
}

test "it's no error if someone else has closed them all" with scenarios, test_tabs {
  play(() => {
    cast = four_questions()
    tab = mo_presses(cast)
    _ = accept(cast.max, due_for(cast.max))
    wait(3s)
    tab.click("Close them")
    expect tab.is_visible(report("0 questions", 0, 0))
    check_paid_once(cast)
  })
}

test "the moderator is told of those that they're barred from, and those that changed"
    with scenarios, test_tabs {
  play(() => {
    cast = four_questions()
    replies(cast.mo, 3)
    cast.mo.send(Server.hiding.set_question(3, true))
    tab = mo_presses(cast)
    expect is_asked(tab, "2 questions", 25, 40)
    expect tab.has_text(css("dialog"), "leaves out 1 question that another moderator must close.")
    backs(cast.di, 2, 3)
    wait(3s)
    tab.click("Close them")
    expect tab.is_visible(
      "{report("1 question", 25, 0)} 1 question changed meanwhile, and stayed open."
    )
    expect board_titles(tab).size == 2

    wait(1s)
    tab.click("Close all")
    expect is_asked(tab, "1 question", 0, 43)
    tab.click("Close them")
    expect board_titles(tab).size == 1 and not tab.is_visible("Close all")
    expect closers(cast) == ["mo", "mo", "open", "open"]
  })
}

// Ann and Mo, once Ann's questions are due. She has pledged 2 to each.
fn backlog(count: Int) -> (TestClient, TestClient) {
  (ann, (mo, _)) = (joined("ann"), invited("mo", :moderator))
  for _ in 0..count { backs(ann, asks(ann), 2) }
  move_clock(two_weeks + 3h)
  (ann, mo)
}

fn check_cleared(ann: TestClient, count: Int) {
  pages = List.filled_by(notices_of(ann).page_count, i => notices_of(ann, i + 1))
  notices = pages.flat_map(page => page.notices)
  expect notices.map(it => it.question_id).sorted() == List.filled_by(count, i => i + 1)
  expect notices.all(
    it => it.text == "The question was closed. Your 2 undecided points were returned."
  )
  expect purse_of(ann) == 100
}

test "it covers all of the tab's pages" with scenarios, test_tabs {
  play(() => {
    (ann, mo) = backlog(45)
    tab = mo.open_tab(due_tab)
    tab.click("Next page")
    tab.click("Close all")
    expect is_asked(tab, "45 questions", 0, 90)
    tab.click("Close them")
    expect becomes_true(10s, () => tab.is_visible(report("45 questions", 0, 90)))
    expect tab.is_visible("No open question has had its two weeks.")
    check_cleared(ann, 45)
  })
}

test "a search and a topic narrow it as they do the tab" with scenarios, test_tabs {
  play(() => {
    (ann, (mo, _)) = (joined("ann"), invited("mo", :moderator))
    asked = [("Kiln stalls", "firing"), ("Glaze runs", "firing"), ("Kiln cracks", "repairs")]
    for (title, topic) in asked { _ = asks(ann, title, [topic]) }

    move_clock(two_weeks + 3h)
    tab = mo.open_tab(due_tab)
    tab.type("Search", "bees")
    expect becomes_true(5s, () => board_titles(tab).is_empty()) and not tab.is_visible("Close all")
    tab.type("Search", "kiln")
    expect becomes_true(5s, () => board_titles(tab).size == 2)
    tab.click("Close all")
    expect is_asked(tab, "2 questions", 0, 0)
    tab.click("Cancel")

    tab.visit("{due_tab}&search=kiln&topic=firing")
    tab.click("Close all")
    expect is_asked(tab, "1 question", 0, 0)
    tab.click("Close them")
    expect [1, 2, 3].map(id => sees(ann, id).reward.closed is not none) == [true, false, false]
  })
}

test "a question that falls due after the confirmation is shown waits" with scenarios, test_tabs {
  play(() => {
    (ann, (mo, _)) = (joined("ann"), invited("mo", :moderator))
    _ = asks(ann, "First")
    move_clock(30m)
    _ = asks(ann, "Second")
    move_clock(two_weeks - 1m)
    tab = mo.open_tab(due_tab)
    tab.click("Close all")
    wait(2m)
    expect board_titles(tab) == ["First", "Second"] and is_asked(tab, "1 question", 0, 0)
    tab.click("Close them")
    expect tab.is_visible(report("1 question", 0, 0)) and board_titles(tab) == ["Second"]
  })
}

// ## When things fail

// Accepts, and returns once about a third of 45 questions have been closed.
fn begin_closing(ann: TestClient, mo: TestClient) -> BrowserTab {
  tab = mo.open_tab(due_tab)
  tab.click("Close all")
  tab.set_network(:late_reply(1s), only: `"id":15`)
  tab.click("Close them")
  expect purse_of(ann) == 40 and tab.is_disabled("Close all")
  expect tab.is_visible("Closing, with 31 to go…")
  tab
}

test "it carries on through a short crash, and counts each closing once" with scenarios, test_tabs {
  play(() => {
    (ann, mo) = backlog(45)
    tab = begin_closing(ann, mo)
    kill()
    wait(5s)
    start([])
    expect becomes_true(30s, () => tab.is_visible(report("45 questions", 0, 90)))
    check_cleared(ann, 45)
  })
}

test "after a long crash it says how far it got, and a second press does the rest"
    with scenarios, test_tabs {
  play(() => {
    (ann, mo) = backlog(45)
    tab = begin_closing(ann, mo)
    kill()
    wait(5m)
    start([])
    wait(1m)
    expect tab.is_visible("{report("15 questions", 0, 30)} It stopped there.")

    tab.click("Close all")
    expect is_asked(tab, "30 questions", 0, 60)
    tab.click("Close them")
    expect becomes_true(10s, () => tab.is_visible(report("30 questions", 0, 60)))
    check_cleared(ann, 45)
  })
}

test "it carries on when the moderator moves to another screen" with scenarios, test_tabs {
  play(() => {
    (ann, mo) = backlog(45)
    tab = begin_closing(ann, mo)
    tab.click("Members")
    expect becomes_true(10s, () => tab.is_visible(report("45 questions", 0, 90)))
    expect tab.address() == "/members"
    check_cleared(ann, 45)
  })
}

test "it stops when its moderator is demoted" with scenarios, test_tabs {
  play(() => {
    ((ann, mo), admin) = (backlog(45), signed_in("admin"))
    tab = begin_closing(ann, mo)
    admin.send(Server.people.set_role(id_of(admin, "mo"), :member))
    wait(10s)
    expect tab.is_visible("{report("15 questions", 0, 30)} It stopped there.")
    expect purse_of(ann) == 40 and not tab.is_visible("Close all")
  })
}

test "lost, late and repeated calls change no figure" with scenarios, test_tabs {
  fault: NetworkMode = each(:lost_request(2), :lost_reply(2), :late_request(5s), :repeat(5s))
  play(() => {
    cast = four_questions()
    tab = mo_presses(cast)
    tab.set_network(fault)
    tab.click("Close them")
    wait(30s)
    expect tab.is_visible(report("3 questions", 25, 40))
    check_paid_once(cast)
  })
}

test "whatever fails, each question is closed whole or not at all, and paid once" with scenarios {
  set_time_limit(5m)
  play(() => {
    cast = four_questions()
    move_clock(24h)
    attempts = due_for(cast.mo).questions.map(question => Server.closing.close_confirmed(question))
    simulate(() => {
      for call in attempts { _ = cast.mo.post_call(call) }
    })

    closed = closers(cast).map(name => if name == "mo" { 1 } else { 0 })
    expect cast.purses() == [65, 105 + 9 * closed[0], 70 + 16 * closed[0] + 40 * closed[1], 85, 100]
    expect cast.members().map(member => closings_told(member).size)
      == [closed[0], closed[0] + closed[2], closed[0] + closed[1], closed[0], 0]
    _ = accept(cast.mo, due_for(cast.mo))
    check_paid_once(cast)
  })
}
