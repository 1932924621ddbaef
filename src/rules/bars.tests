import system
import ../bank
import ./sample {
  answer_by, change_by, due, hide_answer, hide_question, sample, set_pledge, verdict,
}

with Fs, Disk, FileInfo, FileControl = system.FakeDisk.new()

const hider_rule = "a hiding is put down to whoever did it"

fn name_the_hider(edit db: State, is_question: Bool, hider_id: Text?) {
  _ = if is_question {
    db.questions.update(1, question => { question.hidden_by = hider_id })
  } else {
    db.answers.update((1, 1), answer => { answer.hidden_by = hider_id })
  }
}

test "a hiding can't be unsigned, blamed on another, or left off the question's record" {
  is_question = each(true, false)
  expect verdict(change_by("cy", :moderator), db => {
    if is_question { hide_question(edit db) } else { hide_answer(edit db, "Because.") }
    match each(0..3) {
      0 => name_the_hider(edit db, is_question, each(none, some("ann")))
      1 => db.hiders.remove((1, "cy"))
      else => db.hiders.put((1, "ann"), ())
    }
  }) == hider_rule
}

test "a moderator can't cover up a hiding later" {
  var board = sample()
  hide_question(edit board)
  hide_answer(edit board, "Because.")
  expect verdict(change_by("cy", :admin), board, db => db.hiders.remove((1, "cy"))) == hider_rule
  expect verdict(change_by("cy", :admin), board, db => {
    name_the_hider(edit db, each(true, false), each(none, some("ann")))
  }) == hider_rule
}

test "restoring one's own answer goes on record for good, unless the hiding was one's own" {
  rule = "a moderator who restores their own answer is on record, unless they hid it"
  (hider_id, is_recorded) = (each(some("bo"), some("cy"), none), each(true, false))
  var board = sample()
  hide_answer(edit board, "Because.")
  name_the_hider(edit board, false, hider_id)
  expect verdict(change_by("bo", :moderator), board, db => {
    db.hidden_answers.remove((1, 1))
    db.answers.put((1, 1), answer_by("bo"))
    if is_recorded { db.restorers.put((1, "bo"), ()) }
  }) == if is_recorded == (hider_id != "bo") { "allowed" } else { rule }

  board.restorers.put((1, "bo"), ())
  expect verdict(change_by("bo", :admin), board, db => db.restorers.remove((1, "bo"))) == rule
  expect verdict(change_by("bo", :admin), board, db => db.restorers.put((1, "cy"), ())) == rule
}

test "a moderator can't cover up a disabling, or blame it on another" {
  rule = "a disabling stays on record, under whoever did it"
  var board = sample()
  board.disablers.put((1, "cy"), ())
  expect verdict(change_by("bo", :admin), board, db => db.disablers.put((1, "bo"), ())) == "allowed"
  expect verdict(change_by("bo", :admin), board, db => db.disablers.put((1, "ann"), ())) == rule
  expect verdict(change_by("cy", :admin), board, db => db.disablers.remove((1, "cy"))) == rule
}

test "a moderator who has hidden a post or disabled a backer closes only if they have no stake" {
  (has_hidden, has_disabled) = (each(true, false), each(true, false))
  stake = each("none", "answer", "pledge")
  var board = sample()
  board.hiders.put((if has_hidden { 1 } else { 2 }, "cy"), ())
  board.disablers.put((if has_disabled { 1 } else { 2 }, "cy"), ())
  if stake == "answer" { board.answers.insert((1, 2), answer_by("cy")) }
  if stake == "pledge" { set_pledge(edit board, "cy", 1, paid_by: "cy") }
  expect verdict(change_by("cy", :moderator, due), board, db => bank.close(edit db, 1, "cy", due))
    == if (has_hidden or has_disabled) and stake != "none" {
      "no moderator closes a question in which they have a stake and have hidden a post or disabled a backer"
    } else {
      "allowed"
    }
}

test "a moderator who has restored their own answer closes only other questions" {
  id = each(1, 2)
  var board = sample()
  board.restorers.put((id, "bo"), ())
  expect verdict(change_by("bo", :moderator, due), board, db => bank.close(edit db, 1, "bo", due))
    == if id == 1 {
      "no moderator closes a question in which they have restored their own answer"
    } else {
      "allowed"
    }
}
