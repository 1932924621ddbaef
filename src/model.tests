// Plays long runs of moves, legal or not, against the real server and against a plain model that's
// written from the brief and NOTES.md. They have to agree on each refusal, and on what members see.
import calls { Edit }
import random
import test_tabs { BrowserTab, css }
import server/scenarios { Call, TestClient, move_clock, wait }
import ../share/terms { in_points }
import ./account { joined, signed_in }
import ./answers
import ./board { Filter, Shelf }
import ./comments
import ./hiding
import ./ledger { Reason }
import ./main { play }
import ./people { id_of, invited }
import ./posts { AnswerText, Wording }
import ./purse { Statement }
import ./questions
import ./scenes { asks, awarding, backing, notices_of, purse_of, sees, settling, unread }
import ./standings
import ./thread { Thread }
import ./notices

// ## The model

// Members, questions and answers are all positions here.
const names: List<Text> = ["Admin", "ann", "bo", "mo"]
const member_count = names.size

// Mo is a moderator too, but never hides a post, so that hidings always leave someone who can
// close.
const admin = 0
const mo = 3

fn is_moderator(member: Int) -> Bool { member == admin or member == mo }

// Where `answer` is none, the move is on the question itself.
type Move =
  | answer(words: Text)
  | pledge(points: Int)
  | award(answer: Int)
  | close
  | reword(answer: Int?, words: Text)
  | set_hidden(answer: Int?, is_hidden: Bool)
  | comment(answer: Int?)

data Post { author: Int, words: Text, is_hidden: Bool = false }

fn Post.is_shown_to(self, member: Int) -> Bool {
  not @is_hidden or member == @author or is_moderator(member)
}

fn Post.words_for(self, member: Int, stand_in: Str) -> Text {
  if @is_shown_to(member) { @words } else { stand_in }
}

data ModelQuestion {
  asked_on: Int,
  post: Post,
  is_open: Bool = true,
  involves_others: Bool = false,
  undecided: List<Int> = List.filled(member_count, 0),
  answers: List<Post> = [],
  awarded: List<Int> = [],
  won: List<Int> = [],                  // by answer, with its share at closing
  ever_hidden: List<(Int, Int?)> = [],  // who hid what
  restored_own: List<Int> = [],         // who has undone another's hiding of their answer
  locked_out_by: List<Int> = [],        // who has disabled a member with an undecided pledge
  backers: List<Int> = [],
  comments: List<(Int, Int?)> = [],  // who commented on what
}

fn ModelQuestion.bars(self, member: Int) -> Bool {
  if @restored_own.has(member) { return true }
  has_stake = @undecided[member] > 0 or @answers.any(post => post.author == member)
  if has_stake and @locked_out_by.has(member) { return true }
  has_stake and @ever_hidden.any(((hider, answer)) => {
    hider == member and (answer is none or @post_at(answer).author != member)
  })
}

fn ModelQuestion.reward(self) -> Int {
  if @is_open { @undecided.sum() } else { @won.sum() }
}

fn ModelQuestion.post_at(self, answer: Int?) -> edit Post {
  if answer is some(position) { @answers[position] } else { @post }
}

data Movement { member: Int, reason: Reason, position: Int, points: Int }

type News = answered | commented | awarded | hidden | reminder | closed

// `by` is who did it, and `points` has the figures that the notice gives, in order.
data Told {
  member: Int,
  position: Int,
  news: News,
  answer: Int? = none,
  by: Int? = none,
  points: List<Int> = [],
  is_read: Bool = false,
}

data Model {
  today: Int = 0,
  purses: List<Int> = List.filled(member_count, 100),
  given: List<Int> = List.filled(member_count, 0),
  movements: List<Movement> = [],
  questions: List<ModelQuestion> = [],
  notices: List<Told> = [],
  disabled: List<Bool> = List.filled(member_count, false),

  // These show that a run wasn't too quiet to test anything.
  remainders_seen: Int = 0,
  hidden_winners_seen: Int = 0,
  accepted: List<Move> = [],
}

fn Model.allows(self, member: Int, position: Int, move: Move) -> Bool {
  question = @questions[position]
  is_live = question.is_open and not question.post.is_hidden
  match move {
    :answer(_) => is_live
    :pledge(points) => is_live and points <= @purses[member]
    :award(answer) => {
      post = question.answers[answer]
      question.is_open
        and question.undecided[member] > 0
        and post.author != member
        and not post.is_hidden
    }
    :close => question.is_open
      and is_moderator(member)
      and @today >= question.asked_on + 14
      and not question.bars(member)
    :reword(answer, _) => {
      post = question.post_at(answer)
      is_relied_on = answer.map(it => question.awarded[it] > 0) else question.involves_others
      question.is_open and post.author == member and not post.is_hidden and not is_relied_on
    }
    :set_hidden(_, _) => is_moderator(member)
    :comment(answer) => not question.post.is_hidden and not question.post_at(answer).is_hidden
  }
}

fn Model.apply(edit self, member: Int, position: Int, move: Move) {
  for other in 0..member_count {
    if other != member and @news_for(other, member, position, move) is some(told) {
      @notices.push(told)
    }
  }

  var question = copy @questions[position]
  if move is :answer(_) | :pledge(_) and member != question.post.author {
    question.involves_others = true
  }

  match move {
    :answer(words) => {
      question.answers.push(Post { author: member, words })
      question.awarded.push(0)
      question.won.push(0)
    }
    :pledge(points) => {
      @pay(member, :pledged, position, -points)
      question.undecided[member] += points
      question.backers.push(member)
    }
    :award(answer) => {
      points = replace(edit question.undecided[member], 0)
      @pay(question.answers[answer].author, :awarded, position, points)
      @given[member] += points
      question.awarded[answer] += points
      question.won[answer] += points
    }
    :close => {
      purses_before = copy @purses
      @settle(edit question, position)
      @tell_of_closing(question, position, member, purses_before)
      question.is_open = false
    }
    :reword(answer, words) => question.post_at(answer).words = words
    :set_hidden(answer, is_hidden) => {
      if is_hidden and not question.post_at(answer).is_hidden {
        question.ever_hidden.push((member, answer))
      }

      post = copy question.post_at(answer)
      if not is_hidden and post.is_hidden and answer is not none and post.author == member {
        last_hider = question.ever_hidden.last_where(hiding => hiding.1 == answer)?.0
        if last_hider != member { question.restored_own.push(member) }
      }

      question.post_at(answer).is_hidden = is_hidden
    }
    :comment(answer) => question.comments.push((member, answer))
  }

  @questions[position] = question
  @accepted.push(move)
}

fn Model.set_disabled(edit self, moderator: Int, member: Int, is_disabled: Bool) {
  was_disabled = replace(edit @disabled[member], is_disabled)
  if was_disabled or not is_disabled { return }
  for edit question in @questions {
    if question.is_open and question.undecided[member] > 0 {
      question.locked_out_by.push(moderator)
    }
  }
}

fn Model.settle(edit self, edit question: ModelQuestion, position: Int) {
  var counted = copy question.awarded
  for answer, post in question.answers {
    if post.is_hidden { counted[answer] = 0 }
  }

  if counted != question.awarded { @hidden_winners_seen += 1 }
  earliest = counted.find_where(points => points > 0) else {
    for member, points in question.undecided { @pay(member, :returned, position, points) }
    return
  }

  pot = question.undecided.sum()
  var shares = counted.map(points => pot * points / counted.sum())
  left = pot - shares.sum()
  shares[earliest] += left
  if left > 0 { @remainders_seen += 1 }

  for member, points in question.undecided { @given[member] += points }
  for answer, share in shares {
    @pay(question.answers[answer].author, :shared, position, share)
    question.won[answer] += share
  }
}

fn Model.pay(edit self, member: Int, reason: Reason, position: Int, points: Int) {
  @purses[member] += points
  if points != 0 {
    @movements.push(Movement { member, reason, position, points })
  }
}

// What `member` is told of a move by someone else, which is about to be made.
fn Model.news_for(self, member: Int, by: Int, position: Int, move: Move) -> Told? {
  question = @questions[position]
  match move {
    :answer(_) if member == question.post.author or question.backers.has(member) => Told {
      member,
      position,
      by,
      news: :answered,
      answer: question.answers.size,
    }
    :comment(answer)
      if member == question.post_at(answer).author
        or question.comments.has((member, answer)) => Told {
          member,
          position,
          by,
          news: :commented,
          answer,
        }
    :award(answer) if member == question.answers[answer].author => Told {
      member,
      position,
      by,
      news: :awarded,
      answer,
      points: [question.undecided[by]],
    }
    :set_hidden(answer, true)
      if member == question.post_at(answer).author
        and not question.post_at(answer).is_hidden => Told {
          member,
          position,
          by,
          news: :hidden,
          answer,
        }
    else => none
  }
}

fn Model.tell_of_closing(
  edit self,
  question: ModelQuestion,
  position: Int,
  closer: Int,
  purses_before: [Int],
) {
  was_divided = question.won != question.awarded
  for member in 0..member_count {
    is_named = member == question.post.author
      or question.backers.has(member)
      or question.answers.any(post => post.author == member)
    if member == closer or not is_named { continue }
    share = if was_divided { @purses[member] - purses_before[member] } else { 0 }
    points = [share, question.undecided[member]].filter(it => it > 0)
    @notices.push(Told { member, position, news: :closed, points })
  }
}

fn Model.begin_day(edit self, today: Int) {
  @today = today
  for position, question in copy @questions {
    if today != question.asked_on + 12 { continue }
    for member, points in question.undecided {
      if points > 0 {
        @notices.push(Told { member, position, news: :reminder, points: [points] })
      }
    }
  }
}

fn Model.lists(self, member: Int, told: Told) -> Bool {
  question = @questions[told.position]
  told.member == member and match told.news {
    :answered => not question.post_at(told.answer).is_hidden
    :reminder => question.is_open and question.undecided[member] > 0
    else => true
  }
}

// The id and the reward of each question on a shelf. In a tie, the older question comes first.
fn Model.board(self, viewer: Int, shelf: Shelf) -> List<(Int, Int)> {
  var rows = List<(Int, Int)>()
  for position, question in @questions {
    is_on_shelf = match shelf {
      :open => question.is_open
      :unanswered => question.is_open and question.answers.is_empty()
      :due => question.is_open and @today >= question.asked_on + 14
      :closed => not question.is_open
    }

    if is_on_shelf and question.post.is_shown_to(viewer) {
      rows.push((position + 1, question.reward()))
    }
  }

  rows.sorted_by(((id, reward)) => (-reward, id))
}

// The questions that "Close all" is for.
fn Model.closable(self, member: Int) -> List<Int> {
  List.filled_by(@questions.size, i => i).filter(position => @allows(member, position, :close))
}

// What each of a member's answers has won.
fn Model.winnings(self, member: Int) -> List<Int> {
  var winnings = List<Int>()
  for question in @questions {
    for answer, post in question.answers {
      if post.author == member { winnings.push(question.won[answer]) }
    }
  }

  winnings
}

// ## Comparing it with the server

fn call_for(member: TestClient, id: Int, move: Move) -> Call {
  match move {
    :answer(words) => member.new_call(Server.answers.add(id, words))
    :pledge(points) => member.new_call(backing(member, id, points))
    :award(answer) => member.new_call(awarding(member, id, answer + 1))
    :close => member.new_call(settling(member, id))
    :reword(none, title) => {
      change = Edit.of(sees(member, id).wording, Wording { title, details: "" })
      member.new_call(Server.questions.reword(id, change))
    }
    :reword(some(answer), words) => {
      change = Edit.of(sees(member, id).answers[answer].text, AnswerText(words))
      member.new_call(Server.answers.reword(id, answer + 1, change))
    }
    :set_hidden(none, is_hidden) => member.new_call(Server.hiding.set_question(id, is_hidden))
    :set_hidden(some(answer), is_hidden) =>
      member.new_call(Server.hiding.set_answer(id, answer + 1, is_hidden))
    :comment(answer) => member.new_call(Server.comments.add(id, answer.map(it => it + 1), "Hm."))
  }
}

fn check_move(edit model: Model, members: [TestClient], who: Int, position: Int, move: Move) {
  status = call_for(members[who], position + 1, move).send().status()
  is_allowed = model.allows(who, position, move)
  expect if is_allowed { status == 200 } else { status is 400..=499 }
  if is_allowed { model.apply(who, position, move) }

  expect members.map(other => purse_of(other)) == model.purses
  for viewer, client in members {
    shown = sees(client, position + 1)
    check_thread(model.questions[position], viewer, shown)
    check_offers(model, viewer, position, shown)
  }
}

// The model closes the same questions one at a time.
fn check_close_all(edit model: Model, members: [TestClient], who: Int) {
  (positions, earlier) = (model.closable(who), model.movements.size)
  if positions.is_empty() { return }
  for position in positions { model.apply(who, position, :close) }
  paid = model.movements[earlier..]
  divided = paid.sum(it => if it.reason is :shared { it.points } else { 0 })
  returned = paid.sum(it => if it.reason is :returned { it.points } else { 0 })
  count = positions.size.with_noun("question", "questions")

  tab = members[who].open_tab("/?show=due")
  tab.click("Close all")
  expect tab.is_visible("Close {count}?")
  expect points_in(tab.texts(css("dialog p"))[0]) == [divided, returned]
  tab.click("Close them")
  totals = "{in_points(divided)} divided and {in_points(returned)} returned"
  expect tab.is_visible("You closed {count}, with {totals}.")
  tab.close()
  check_overviews(model, members)
}

fn check_thread(question: ModelQuestion, viewer: Int, shown: Thread) {
  expect shown.reward.undecided == question.undecided.sum()
  expect shown.reward.my_pledge == question.undecided[viewer]
  expect shown.answers.map(answer => answer.won) == question.won
  expect shown.reward.won == question.won.sum()
  expect shown.wording.title == question.post.words_for(viewer, "A hidden question")
  expect shown.answers.map(answer => Text(answer.text))
    == question.answers.map(post => post.words_for(viewer, "A hidden answer."))
}

// The screen offers just the moves that would be accepted.
fn check_offers(model: Model, viewer: Int, position: Int, shown: Thread) {
  expect shown.may_close == model.allows(viewer, position, :close)
  question = model.questions[position]
  expect (shown.closing_bar is not none) == (question.is_open and question.bars(viewer))
  expect shown.may.has(:answer) == model.allows(viewer, position, :answer(""))
  expect shown.may.has(:pledge) == model.allows(viewer, position, :pledge(0))
  expect shown.may.has(:reword) == model.allows(viewer, position, :reword(none, ""))
  for i, answer in shown.answers {
    expect answer.may.has(:award) == model.allows(viewer, position, :award(i))
    expect answer.may.has(:reword) == model.allows(viewer, position, :reword(i, ""))
  }
}

fn check_overviews(model: Model, members: [TestClient]) {
  for member, client in members {
    check_board(model, member, client)
    check_notices(model, member, client)
    check_statement(model, member, client.send(Server.purse.statement()))
  }

  standings = members[admin].send(Server.standings.list())
  expect standings.map(standing => standing.name) == names
  for member, standing in standings {
    winnings = model.winnings(member)
    expect standing.won == winnings.sum() and standing.answers == winnings.size
    expect standing.rewarded_answers == winnings.count(points => points > 0)
  }
}

fn check_board(model: Model, viewer: Int, client: TestClient) {
  for shelf in Shelf.all {
    (shown, rows) = (client.send(Server.board.list(Filter { shelf })), model.board(viewer, shelf))
    expect shown.cards.map(card => (card.id, card.points)) == rows
    expect shown.counts[Int(shelf)] == rows.size
    expect shown.may_close_all == (shelf is :due and not model.closable(viewer).is_empty())
  }
}

fn check_statement(model: Model, member: Int, shown: Statement) {
  still_open = model.questions.filter(question => question.is_open)
  expect shown.undecided == still_open.sum(question => question.undecided[member])
  expect shown.won == model.winnings(member).sum() and shown.given == model.given[member]
  expect shown.purse == model.purses[member] and shown.lines.last()?.balance == shown.purse

  own = model.movements.filter(movement => movement.member == member)
  expect shown.lines[1..].map(line => (line.reason, line.question_id, line.points))
    == own.map(movement => (movement.reason, some(movement.position + 1), movement.points))
}

fn check_notices(model: Model, member: Int, client: TestClient) {
  expected = model.notices.filter(told => model.lists(member, told)).reversed()
  pages = List.filled_by(notices_of(client).page_count, i => notices_of(client, i + 1))
  shown = pages.flat_map(page => page.notices)
  expect shown.size == expected.size and unread(client) == expected.count(told => not told.is_read)
  for i, told in expected {
    (notice, question) = (shown[i], model.questions[told.position])
    expect notice.question_id == told.position + 1 and notice.is_read == told.is_read
    expect notice.answer == told.answer.map(it => it + 1)
    expect notice.title == question.post.words_for(member, "A hidden question")
    expect notice.text.contains(telltale(told.news))
    if told.by is some(by) { expect notice.text.starts_with("{names[by]} ") }
    expect points_in(notice.text) == told.points
  }
}

table telltale(news: News) -> Str {
  :answered  => "wrote"
  :commented => "commented"
  :awarded   => "awarded"
  :hidden    => "hid"
  :reminder  => "can be closed"
  :closed    => "was closed"
}

fn points_in(text: Str) -> List<Int> {
  words = text.words().list()
  var points = List<Int>()
  for i in 1..words.size {
    if words[i].starts_with("point") or words[i] == "undecided" {
      if words[i - 1].to_int() is some(number) { points.push(number) }
    }
  }

  points
}

fn mark_all_read(edit model: Model, member: Int, client: TestClient) {
  client.send(Server.notices.mark_all_read(notices_of(client).drawn))
  for i in 0..model.notices.size {
    if model.lists(member, model.notices[i]) { model.notices[i].is_read = true }
  }
}

// It's the page that puts the members in order.
fn check_ranking(model: Model, tab: BrowserTab) {
  ranking = List.filled_by(member_count, member => (-model.winnings(member).sum(), names[member]))
  expect tab.texts(css(".full-name")) == ranking.sorted().map(((_, name)) => name)
}

// ## Choosing the moves

// One question is asked each day. Nobody awards anything on the last, so that its pledges go back.
const question_count = 6

fn points_move(edit rng: random.Rng, question: ModelQuestion, words: Str) -> Move {
  answer_count = question.answers.size
  takes_awards = answer_count > 0 and question.asked_on < question_count - 1
  match rng.below(10) {
    0 => :pledge(1 + rng.below(110))
    1..=3 => :pledge(1 + rng.below(9))
    4..=5 if takes_awards => :award(rng.below(answer_count))
    4..=6 => :answer(words)
    else => :close
  }
}

// Also returns who makes the move, which is usually someone who might be allowed to.
fn post_move(edit rng: random.Rng, question: ModelQuestion, words: Str) -> (Int, Move) {
  is_on_question = question.answers.is_empty() or rng.below(2) == 0
  answer: Int? = if is_on_question { none } else { rng.below(question.answers.size) }
  post = question.post_at(answer)
  move: Move = match rng.below(5) {
    0..=1 => :reword(answer, words)
    2..=3 => :set_hidden(answer, rng.below(6) == 0)  // Points can't move if too much is hidden.
    else => :comment(answer)
  }

  likeliest = if move is :set_hidden(_, _) { admin } else { post.author }
  who = if rng.below(4) == 0 { rng.below(member_count) } else { likeliest }
  (if who == mo and move is :set_hidden(_, true) { admin } else { who }, move)
}

test "three weeks on the board go as the model says" with scenarios, test_tabs {
  set_time_limit(5m)
  seed = each(0..8)
  waits_to_close_all = seed >= 6
  play(() => {
    members = [signed_in("admin"), joined("ann"), joined("bo"), invited("mo", :moderator).0]
    var model = Model {}, rng = random.new(u64(seed))
    for today in 0..21 {
      model.begin_day(today)
      if today < question_count {
        post = Post { author: rng.below(member_count), words: "Asked on day {today}" }
        _ = asks(members[post.author], post.words)
        model.questions.push(ModelQuestion { asked_on: today, post })
      }

      for turn in 0..15 {
        (position, words) = (rng.below(model.questions.size), "Day {today}, turn {turn}")
        (who, on_post) = post_move(edit rng, model.questions[position], "{words}, reworded")
        check_move(edit model, members, who, position, on_post)
        move = points_move(edit rng, model.questions[position], words)
        if waits_to_close_all and move is :close { continue }
        check_move(edit model, members, rng.below(member_count), position, move)
      }

      // Few winners are hidden by chance, so this hides one just before its question is due.
      if today == 13 and model.questions[0].awarded.find_where(it => it > 0) is some(winner) {
        check_move(edit model, members, admin, 0, :set_hidden(winner, true))
      }

      check_overviews(model, members)
      mark_all_read(edit model, today % member_count, members[today % member_count])
      move_clock(24h)
      wait(3s)  // for the day's reminders
    }

    if waits_to_close_all {
      for closer in [admin, mo] { check_close_all(edit model, members, closer) }
    }

    for position in 0..question_count {
      for closer in [admin, mo] { check_move(edit model, members, closer, position, :close) }
    }

    check_overviews(model, members)
    check_ranking(model, members[1].open_tab("/members"))

    expect model.purses.sum() == 400 and model.remainders_seen > 0
    expect model.hidden_winners_seen > 0 and model.questions.any(question => question.bars(admin))
    expect model.movements.any(movement => movement.reason is :returned)
    expect News.all.all(news => model.notices.any(told => told.news == news))
    expect model.accepted.any(move => move is :reword(none, _))
    expect model.accepted.any(move => move is :reword(some(_), _))
  })
}

// One moderator disables a member, and then either of them does so again and enables the member.
fn lock_out(edit model: Model, edit members: List<TestClient>, edit rng: random.Rng) {
  member = 1 + rng.below(member_count - 1)
  id = id_of(members[admin], names[member])
  for is_disabled in [true, true, false] {
    who = if member == mo or rng.below(2) == 0 { admin } else { mo }
    members[who].send(Server.people.set_disabled(id, is_disabled))
    model.set_disabled(who, member, is_disabled)
  }

  members[member] = signed_in(names[member])
}

test "disablings among pledges, answers and awards bar those whom the model says"
    with scenarios, test_tabs {
  set_time_limit(5m)
  seed = each(0..4)
  play(() => {
    var members: List<TestClient> = [
      signed_in("admin"),
      joined("ann"),
      joined("bo"),
      invited("mo", :moderator).0,
    ]
    var model = Model { today: 14 }, rng = random.new(u64(seed))
    for position in 0..10 {
      post = Post { author: rng.below(member_count), words: "Question {position}" }
      _ = asks(members[post.author], post.words)
      model.questions.push(ModelQuestion { asked_on: 0, post })
    }

    move_clock(24h * 14)
    wait(3s)  // for the reminders, which have no backers to go to
    for turn in 0..120 {
      if turn % 20 == 19 { lock_out(edit model, edit members, edit rng) }
      position = rng.below(model.questions.size)
      move = points_move(edit rng, model.questions[position], "Turn {turn}")
      if move is :close and turn < 90 { continue }
      check_move(edit model, members, rng.below(member_count), position, move)
    }

    for closer in [mo, admin] {
      expect model.questions.any(question => question.bars(closer))
      check_close_all(edit model, members, closer)
      for position in 0..model.questions.size {
        check_move(edit model, members, closer, position, :close)
      }
    }

    check_overviews(model, members)
  })
}
