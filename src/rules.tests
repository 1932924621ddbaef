import system
import ./bank
import ./ledger { Entry, Reason }
import ./posts { Answer, Comment, Question }
import ./reward { Award }
import ./rules/sample {
  adjust, answer_by, change_adding_di, change_by, comment_by, due, force_award, hide_answer,
  hide_question, question_by, reword_answer, reword_question, sample, set_pledge, start, verdict,
}
import ./state

with Fs, Disk, FileInfo, FileControl = system.FakeDisk.new()

test "only a moderator hides a post, and its words are kept" {
  rule = "only a moderator hides or restores a post"
  expect verdict(change_by("cy", :moderator), db => hide_answer(edit db, "Because.")) == "allowed"
  expect verdict(change_by("cy"), db => hide_answer(edit db, "Because.")) == rule
  expect verdict(
    change_by("cy"),
    db => db.hidden_questions.put(1, posts.hidden("ann", question_by("ann").wording)),
  ) == rule
  expect verdict(
    change_by("cy", :moderator),
    db => db.hidden_answers.put((1, 1), posts.hidden<AnswerText>("bo", "No.")),
  ) == rule
}

test "hiding can't leave a post's words in sight, and nobody can write in their place" {
  rule = "a hidden post shows only its stand-in"
  var hidden = sample()
  hide_question(edit hidden)
  hide_answer(edit hidden, "Because.")
  expect verdict(change_by("cy"), hidden, db => reword_question(edit db)) == rule
  expect verdict(change_by("cy"), hidden, db => reword_answer(edit db)) == rule
  expect verdict(change_by("cy", :moderator), db => hide_question(edit db)) == "allowed"
  expect verdict(change_by("cy", :moderator), db => {
    hide_question(edit db)
    db.questions.put(1, Question { ..question_by("ann"), hidden_by: "cy" })
  }) == rule

  expect verdict(change_by("cy", :moderator), db => {
    hide_answer(edit db, "Because.")
    db.answers.put((1, 1), Answer { ..answer_by("bo"), hidden_by: "cy" })
  }) == rule
}

const hider_rule = "a hiding is put down to whoever did it"

fn name_the_hider(edit db: State, is_question: Bool, hider_id: Text?) {
  _ = if is_question {
    db.questions.update(1, question => { question.hidden_by = hider_id })
  } else {
    db.answers.update((1, 1), answer => { answer.hidden_by = hider_id })
  }
}

test "a hiding can't be unsigned, blamed on another, or left off the question's record" {
  is_question = each(true, false)
  expect verdict(change_by("cy", :moderator), db => {
    if is_question { hide_question(edit db) } else { hide_answer(edit db, "Because.") }
    match each(0..3) {
      0 => name_the_hider(edit db, is_question, each(none, some("ann")))
      1 => db.hiders.remove((1, "cy"))
      else => db.hiders.put((1, "ann"), ())
    }
  }) == hider_rule
}

test "a moderator can't cover up a hiding later" {
  var board = sample()
  hide_question(edit board)
  hide_answer(edit board, "Because.")
  expect verdict(change_by("cy", :admin), board, db => db.hiders.remove((1, "cy"))) == hider_rule
  expect verdict(change_by("cy", :admin), board, db => {
    name_the_hider(edit db, each(true, false), each(none, some("ann")))
  }) == hider_rule
}

test "restoring one's own answer goes on record for good, unless the hiding was one's own" {
  rule = "a moderator who restores their own answer is on record, unless they hid it"
  (hider_id, is_recorded) = (each(some("bo"), some("cy"), none), each(true, false))
  var board = sample()
  hide_answer(edit board, "Because.")
  name_the_hider(edit board, false, hider_id)
  expect verdict(change_by("bo", :moderator), board, db => {
    db.hidden_answers.remove((1, 1))
    db.answers.put((1, 1), answer_by("bo"))
    if is_recorded { db.restorers.put((1, "bo"), ()) }
  }) == if is_recorded == (hider_id != "bo") { "allowed" } else { rule }

  board.restorers.put((1, "bo"), ())
  expect verdict(change_by("bo", :admin), board, db => db.restorers.remove((1, "bo"))) == rule
  expect verdict(change_by("bo", :admin), board, db => db.restorers.put((1, "cy"), ())) == rule
}

test "a moderator can't cover up a disabling, or blame it on another" {
  rule = "a disabling stays on record, under whoever did it"
  var board = sample()
  board.disablers.put((1, "cy"), ())
  expect verdict(change_by("bo", :admin), board, db => db.disablers.put((1, "bo"), ())) == "allowed"
  expect verdict(change_by("bo", :admin), board, db => db.disablers.put((1, "ann"), ())) == rule
  expect verdict(change_by("cy", :admin), board, db => db.disablers.remove((1, "cy"))) == rule
}

const additions_rule = "a hidden or missing post takes nothing new"

fn comment_on(answer: Int?) -> Comment { Comment { ..comment_by("ann"), answer } }

test "a hidden question takes no pledge, answer or comment, but its pledges can be awarded" {
  var board = sample()
  hide_question(edit board)
  expect verdict(change_by("ann"), board, db => force_award(edit db, "ann")) == "allowed"
  expect verdict(change_by("ann"), board, db => match each(0..3) {
    0 => bank.pledge(edit db, "ann", 1, 5, start)
    1 => db.answers.put((1, 2), answer_by("ann"))
    else => db.comments.put((1, "b"), comment_on(each(none, some(1))))
  }) == additions_rule
}

test "a hidden answer takes no award or comment" {
  var board = sample()
  hide_answer(edit board, "Because.")
  expect verdict(change_by("ann"), board, db => db.comments.put((1, "b"), comment_on(none)))
    == "allowed"
  expect verdict(change_by("ann"), board, db => db.comments.put((1, "b"), comment_on(1)))
    == additions_rule
  expect verdict(change_by("ann"), board, db => force_award(edit db, "ann")) == additions_rule
}

test "a post that doesn't exist takes no pledge, answer or comment" {
  expect verdict(change_by("ann"), db => match each(0..4) {
    0 => bank.pledge(edit db, "ann", 2, 5, start)
    1 => db.answers.put((2, 1), answer_by("ann"))
    2 => db.comments.put((2, "b"), comment_on(none))
    else => db.comments.put((1, "b"), comment_on(2))
  }) == additions_rule
}

test "nobody spends someone else's points" {
  rule = "nobody spends someone else's points"
  expect verdict(change_by("bo", :admin), db => {
    adjust(edit db, "ann", -5)
    adjust(edit db, "bo", 5)
  }) == rule

  expect verdict(change_by("bo"), db => db.purses.remove("bo")) == rule
}

test "a moderator who has hidden a post or disabled a backer closes only if they have no stake" {
  (has_hidden, has_disabled) = (each(true, false), each(true, false))
  stake = each("none", "answer", "pledge")
  var board = sample()
  board.hiders.put((if has_hidden { 1 } else { 2 }, "cy"), ())
  board.disablers.put((if has_disabled { 1 } else { 2 }, "cy"), ())
  if stake == "answer" { board.answers.insert((1, 2), answer_by("cy")) }
  if stake == "pledge" { set_pledge(edit board, "cy", 1, paid_by: "cy") }
  expect verdict(change_by("cy", :moderator, due), board, db => bank.close(edit db, 1, "cy", due))
    == if (has_hidden or has_disabled) and stake != "none" {
      "no moderator closes a question in which they have a stake and have hidden a post or disabled a backer"
    } else {
      "allowed"
    }
}

test "a moderator who has restored their own answer closes only other questions" {
  id = each(1, 2)
  var board = sample()
  board.restorers.put((id, "bo"), ())
  expect verdict(change_by("bo", :moderator, due), board, db => bank.close(edit db, 1, "bo", due))
    == if id == 1 {
      "no moderator closes a question in which they have restored their own answer"
    } else {
      "allowed"
    }
}

const payee_rule = "a purse moves by what the board records for its owner"

fn transfer(edit db: State, from: Str, to: Str, points: Int) {
  adjust(edit db, from, -points)
  adjust(edit db, to, points)
}

test "an award that's recorded for Bo can't be paid to anyone else, in whole or in part" {
  expect verdict(change_by("ann"), db => {
    force_award(edit db, "ann")
    transfer(edit db, "bo", each("ann", "cy"), each(1, 10))
  }) == payee_rule
}

test "a closing can't record the right payouts and pay others" {
  expect verdict(change_by("cy", :moderator, due), db => {
    bank.close(edit db, 1, "cy", due)
    transfer(edit db, "bo", each("ann", "cy"), each(1, 20))
  }) == payee_rule
}

test "a pledge, an award or a closing can't leave every purse as it was" {
  expect verdict(change_by("ann", :moderator, due), db => {
    var paid = copy db
    match each(0..3) {
      0 => set_pledge(edit paid, "ann", 11, paid_by: "ann")
      1 => force_award(edit paid, "ann")
      else => bank.close(edit paid, 1, "ann", due)
    }

    db.rewards.put(1, paid.reward(1))
  }) == payee_rule
}

test "points can't change hands off the board, even beside a proper award" {
  expect verdict(change_by("ann"), db => transfer(edit db, "ann", "cy", 5)) == payee_rule
  expect verdict(change_by("ann"), db => adjust(edit db, "ann", each(-1, 1, 100))) == payee_rule
  expect verdict(change_by("ann"), db => {
    force_award(edit db, "ann")
    adjust(edit db, "cy", 1)
  }) == payee_rule
}

test "no point is created or lost" {
  rule = "no point is created or lost"
  di = change_adding_di()
  expect verdict(di, db => adjust(edit db, di.tx.user_id, 100)) == "allowed"
  expect verdict(di, db => adjust(edit db, di.tx.user_id, each(99, 101))) == rule

  // An earlier rule stops a change like these, but only this one looks at a restored backup.
  expect not conserves_points(db => adjust(edit db, "ann", each(-1, 1, 100)))
  expect not conserves_points(db => {
    set_pledge(edit db, "ann", 11, paid_by: "ann")
    adjust(edit db, "ann", 1)
  })
}

fn conserves_points(make_edit: fn(edit State)) -> Bool {
  before = sample()
  var after = copy before
  make_edit(edit after)
  points_are_conserved(before, after)
}

test "a statement adds up, and its lines never change" {
  di = change_adding_di()
  expect verdict(di, db => db.purses.put(di.tx.user_id, 100)) == "a statement adds up to its purse"
  expect verdict(change_by("ann"), db => {
    _ = db.ledger.update(1, entry => { entry.at = start + 1h })
  }) == "a statement's lines never change"
}

fn edit_last_line(edit db: State, make_edit: fn(edit Entry)) {
  _ = db.ledger.update(db.ledger.size(), make_edit)
}

test "a line can't give the wrong reason for a pledge, an award or a share" {
  reason = Reason.all[each(0..Reason.all.size)]
  truth: Reason = each(:pledged, :awarded, :shared)
  award = Award { backer_id: "ann", answer: 1, winner_id: "bo", points: 10 }
  expect verdict(change_by("ann", :moderator, due), db => {
    match truth {
      :pledged => bank.pledge(edit db, "ann", 1, 5, due)
      :awarded => bank.pay_award(edit db, 1, award, due)
      else => bank.close(edit db, 1, "ann", due)
    }

    edit_last_line(edit db, line => { line.reason = reason })
  }) == if reason == truth { "allowed" } else { "each line of a statement says what happened" }
}

test "a line can't name the wrong question or time" {
  expect verdict(change_by("ann"), db => {
    force_award(edit db, "ann")
    edit_last_line(edit db, line => {
      if each(true, false) { line.question_id = each(none, some(2)) } else { line.at = start - 1h }
    })
  }) == "each line of a statement says what happened"
}
