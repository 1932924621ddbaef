// What the tests in this folder share. They break each rule on purpose, since the mutations never
// do, and so nothing else would notice if a rule were weakened or removed.
import server/account
import server/members
import server/saved_state { Tx }
import ../bank
import ../ledger { Entry, Reason }
import ../notify
import ../posts { Answer, AnswerText, Comment, Question, Wording }
import ../reward { Award, Reward }
import ../roles { Role }
import ../state { State, database, store_options }
import ./pledging { added_awards }

// ## The board

pub const start = Moment.epoch()

// Two weeks later. It's written out, so that these tests would notice a slip in share/terms.stet.
pub const due = start + 336h

pub fn question_by(author_id: Str, asked_at: Moment = start) -> Question {
  Question { author_id, asked_at, wording: Wording { title: "Why?", details: "" } }
}

pub fn answer_by(author_id: Str) -> Answer {
  Answer { author_id, written_at: start, text: "Because." }
}

pub fn comment_by(author_id: Str) -> Comment {
  Comment { answer: none, author_id, written_at: start, text: "Hm." }
}

// Ann has asked question 1, and each backer has pledged 10 to it.
pub fn board_with(answerers: [Str] = [], backers: [Str] = []) -> State {
  var db = State {}
  for id in ["ann", "bo", "cy"] { bank.open_purse(edit db, id, start) }
  db.questions.insert(1, question_by("ann"))
  for i, id in answerers { db.answers.insert((1, i + 1), answer_by(id)) }
  for id in backers { set_pledge(edit db, id, 10, paid_by: id) }
  db
}

// Bo has answered and commented. Ann and Bo have each pledged 10, and Cy has awarded 10.
pub fn sample() -> State {
  var db = board_with(answerers: ["bo"], backers: ["ann", "bo", "cy"])
  db.comments.insert((1, "a"), comment_by("bo"))
  force_award(edit db, "cy")
  db
}

// The same board, once Cy has closed its question.
pub fn closed(take board: State) -> State {
  bank.close(edit board, 1, "cy", start)
  board
}

// ## Edits

// Changes a purse and its statement, with none of the bank's care.
pub fn adjust(edit db: State, member_id: Str, points: Int) {
  reason: Reason = if not db.purses.has(member_id) {
    :joined
  } else if points < 0 {
    :pledged
  } else {
    :awarded
  }

  question_id: Int? = if reason is :joined { none } else { 1 }
  db.purses.put(member_id, db.purse(member_id) + points)
  entry = Entry { member_id, reason, question_id, points, at: start }
  db.ledger.insert(db.ledger.size() + 1, entry)
}

pub fn set_pledge(edit db: State, backer_id: Str, points: Int, paid_by: Str) {
  reward = db.reward(1)
  adjust(edit db, paid_by, reward.pledge_of(backer_id) - points)
  var undecided = copy reward.undecided
  if points > 0 { undecided[backer_id] = points } else { _ = undecided.swap_remove(backer_id) }
  db.rewards.put(1, Reward { ..reward, pot: undecided.values().sum(), undecided })
}

// Pays `points` of a pledge to Bo, unless another winner is named, for the first answer.
pub fn force_award(
  edit db: State,
  backer_id: Str,
  points: Int = 10,
  winner_id: Str = "bo",
  answer: Int = 1,
) {
  left = db.reward(1).pledge_of(backer_id) - points
  set_pledge(edit db, backer_id, left, paid_by: winner_id)
  _ = db.rewards.update(1, it => it.awards.push(Award { backer_id, answer, winner_id, points }))
}

pub fn reword_question(edit db: State, edited_at: Moment? = start) {
  _ = db.questions.update(1, question => {
    question.wording.title = "How?"
    question.edited_at = edited_at
  })
}

pub fn reword_answer(edit db: State, number: Int = 1, edited_at: Moment? = start) {
  _ = db.answers.update((1, number), answer => {
    answer.text = "No."
    answer.edited_at = edited_at
  })
}

// It's Cy who hides posts in these tests.
pub fn hide_answer(edit db: State, kept: AnswerText) {
  db.hidden_answers.put((1, 1), posts.hidden("bo", kept))
  db.answers.put((1, 1), Answer { ..answer_by("bo"), text: posts.answer_stand_in, hidden_by: "cy" })
  db.hiders.put((1, "cy"), ())
}

pub fn hide_question(edit db: State) {
  db.hidden_questions.put(1, posts.hidden("ann", question_by("ann").wording))
  db.questions.put(1, Question {
    ..question_by("ann"),
    wording: posts.question_stand_in,
    hidden_by: "cy",
  })

  db.hiders.put((1, "cy"), ())
}

// ## Verdicts

// Who makes a change and when, and whether the notices of its events are added for it.
pub data Change { tx: Tx, adds_notices: Bool = true }

pub fn change_by(user_id: Str, role: Role = :member, now: Moment = start) -> Change {
  Change { tx: saved_state.fake_tx(user_id, now, role.rank()) }
}

// The change that adds Di's account, which is made as her. `other_address` is that of an account
// that's there already.
pub fn change_adding_di(
  is_only_invited: Bool = false,
  other_address: Str = "ed@example.com",
) -> Change {
  var tx = saved_state.fake_tx("", start)
  with account.Logins = account.new_logins(account.AttemptLimits {}),
      saved_state.Store = database.open(store_options) {
    password = if is_only_invited {
      members.no_password()
    } else {
      members.hash_password("a-password", database)
    }

    _ = members.add_account(edit tx, other_address, members.no_password(), database)
    id = copy members.add_account(edit tx, "di@example.com", password, database).id
    saved_state.act_as(edit tx, id)
  }

  Change { tx }
}

// Returns the name of the first rule that this edit of the board breaks, or else "allowed".
pub fn verdict(change: Change, board: State = sample(), make_edit: fn(edit State)) -> Text {
  var after = copy board, tx = copy change.tx
  make_edit(edit after)
  if change.adds_notices { give_notices(board, edit after, edit tx) }
  saved_state.run_rules(board, after, edit tx)
  if tx.broken_rule is some(rule) { "{rule.text()}" } else { "allowed" }
}

// Every event in these tests is on question 1, unless it breaks an earlier rule.
fn give_notices(before: State, edit after: State, edit tx: Tx) {
  if not after.questions.has(1) { return }
  for (_, number) in after.answers.all().under(1).keys() {
    if not before.answers.has((1, number)) { notify.of_answer(edit after, edit tx, 1, number) }
    if after.hidden_answers.has((1, number)) and not before.hidden_answers.has((1, number)) {
      notify.of_hiding(edit after, edit tx, 1, number)
    }
  }

  for (key, comment) in after.comments.all().under(1).to_list() {
    has_post = comment.answer.map(number => after.answers.has((1, number))) else true
    if has_post and not before.comments.has(key) {
      notify.of_comment(edit after, edit tx, 1, comment.answer, key.1)
    }
  }

  if after.hidden_questions.has(1) and not before.hidden_questions.has(1) {
    notify.of_hiding(edit after, edit tx, 1, none)
  }

  (was, now) = (before.reward(1), after.reward(1))
  for award in added_awards(was, now) { notify.of_award(edit after, edit tx, 1, award) }
  if was.is_open() and not now.is_open() { notify.of_closing(edit after, edit tx, 1) }
}
