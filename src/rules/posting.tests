import system
import ../posts { Answer, Comment }
import ./sample {
  answer_by, board_with, change_by, closed, comment_by, force_award, hide_answer, question_by,
  reword_answer, reword_question, sample, start, verdict,
}

with Fs, Disk, FileInfo, FileControl = system.FakeDisk.new()

test "a question can't be forged, backdated or removed" {
  rule = "a question stays, with who asked it and when"
  expect verdict(change_by("bo"), db => db.questions.put(2, question_by("bo"))) == "allowed"
  expect verdict(change_by("bo"), db => db.questions.put(2, question_by("ann"))) == rule
  expect verdict(change_by("bo"), db => db.questions.put(1, question_by("bo"))) == rule
  expect verdict(
    change_by("ann"),
    db => db.questions.put(each(1, 2), question_by("ann", start - 1h)),
  ) == rule
  expect verdict(change_by("ann"), db => db.questions.remove(1)) == rule
}

test "an answer can't be forged, backdated, taken over or removed" {
  rule = "an answer stays, with who wrote it and when"
  expect verdict(change_by("cy"), db => db.answers.put((1, 2), answer_by("cy"))) == "allowed"
  expect verdict(change_by("cy"), db => db.answers.put((1, 2), answer_by("bo"))) == rule
  expect verdict(change_by("cy"), db => db.answers.put((1, 1), answer_by("cy"))) == rule
  expect verdict(change_by("bo"), db => db.answers.remove((1, 1))) == rule

  backdated = Answer { ..answer_by("bo"), written_at: start - 1h }
  expect verdict(change_by("bo"), db => db.answers.put((1, each(1, 2)), backdated)) == rule
}

test "a comment can't be forged or backdated, or deleted by another member" {
  rule = "a comment is its author's, though a moderator can delete it"
  expect verdict(change_by("cy", :moderator), db => db.comments.remove((1, "a"))) == "allowed"
  expect verdict(change_by("cy"), db => db.comments.remove((1, "a"))) == rule
  expect verdict(change_by("cy"), db => db.comments.put((1, "a"), comment_by("cy"))) == rule
  expect verdict(change_by("cy"), db => db.comments.put((1, "b"), comment_by("bo"))) == rule

  backdated = Comment { ..comment_by("bo"), written_at: start - 1h }
  expect verdict(change_by("bo"), db => db.comments.put((1, "b"), backdated)) == rule
}

test "a new answer can't go ahead of the others, or leave a place for a later one" {
  expect verdict(change_by("cy"), db => db.answers.put((1, each(-1, 0, 3)), answer_by("cy")))
    == "a question's answers are numbered from 1, with no gaps"
}

test "only its author can reword a post, and not even an admin" {
  rule = "only its author can reword a post"
  (asked, answered) = (board_with(), board_with(answerers: ["bo"]))
  expect verdict(change_by("ann"), asked, db => reword_question(edit db)) == "allowed"
  expect verdict(change_by("bo"), answered, db => reword_answer(edit db)) == "allowed"
  expect verdict(change_by("cy", :admin), asked, db => reword_question(edit db)) == rule
  expect verdict(change_by("cy", :admin), answered, db => reword_answer(edit db)) == rule
}

const reliance_rule = "a post isn't reworded once others rely on it"

test "a question is fixed once someone else backs or answers it, or it's closed" {
  own = board_with(answerers: ["ann"], backers: ["ann"])
  expect verdict(change_by("ann"), own, db => reword_question(edit db)) == "allowed"
  expect verdict(change_by("ann"), closed(own), db => reword_question(edit db)) == reliance_rule

  // Bo's pledge is no longer undecided, and the only answer is Ann's.
  var awarded = board_with(answerers: ["ann"], backers: ["bo"])
  force_award(edit awarded, "bo", winner_id: "ann")
  for board in [board_with(answerers: ["ann", "bo"]), board_with(backers: ["ann", "bo"]), awarded] {
    expect verdict(change_by("ann"), board, db => reword_question(edit db)) == reliance_rule
  }
}

test "an answer is fixed once it's rewarded, or its question is closed" {
  var board = sample()
  board.answers.insert((1, 2), answer_by("bo"))
  expect verdict(change_by("bo"), board, db => reword_answer(edit db, 2)) == "allowed"
  expect verdict(change_by("bo"), board, db => reword_answer(edit db, 1)) == reliance_rule
  expect verdict(change_by("bo"), closed(board), db => reword_answer(edit db, 2)) == reliance_rule
}

test "a rewording can't be unmarked or backdated" {
  rule = "a reworded post says when it was edited"
  (board, edited_at) = (board_with(answerers: ["ann"]), each(none, some(start - 1h)))
  expect verdict(change_by("ann"), board, db => reword_question(edit db, edited_at)) == rule
  expect verdict(change_by("ann"), board, db => reword_answer(edit db, 1, edited_at)) == rule
}

test "a member's answers and comments on one question are limited, and leave room for others" {
  rule = "nobody floods a question"
  var board = sample()
  for number in 2..=10 { board.answers.insert((1, number), answer_by("bo")) }
  for number in 2..=100 { board.comments.insert((1, "{number}"), comment_by("bo")) }
  expect verdict(change_by("bo"), board, db => db.answers.put((1, 11), answer_by("bo"))) == rule
  expect verdict(change_by("bo"), board, db => db.comments.put((1, "b"), comment_by("bo"))) == rule
  expect verdict(change_by("cy"), board, db => db.answers.put((1, 11), answer_by("cy")))
    == "allowed"
  expect verdict(change_by("cy"), board, db => db.comments.put((1, "b"), comment_by("cy")))
    == "allowed"

  board.answers.insert((1, 11), answer_by("bo"))
  expect verdict(change_by("cy", :moderator), board, db => hide_answer(edit db, "Because."))
    == "allowed"
}

test "a member's 200th post of the day is their last, whichever kind it is" {
  (kind, so_far) = (each(0..3), each(199, 200))
  var board = sample()
  for id in 3..=so_far { board.questions.insert(id, question_by("bo")) }
  expect verdict(change_by("bo"), board, db => match kind {
    0 => db.questions.put(2, question_by("bo"))
    1 => db.answers.put((1, 2), answer_by("bo"))
    else => db.comments.put((1, "b"), comment_by("bo"))
  }) == if so_far == 199 { "allowed" } else { "nobody goes over the day's limit on posts" }
}
