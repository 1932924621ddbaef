import system
import ../bank
import ../posts { Answer, AnswerText, Comment, Question }
import ./sample {
  answer_by, change_by, comment_by, force_award, hide_answer, hide_question, question_by,
  reword_answer, reword_question, sample, start, verdict,
}

with Fs, Disk, FileInfo, FileControl = system.FakeDisk.new()

test "only a moderator hides a post, and its words are kept" {
  rule = "only a moderator hides or restores a post"
  expect verdict(change_by("cy", :moderator), db => hide_answer(edit db, "Because.")) == "allowed"
  expect verdict(change_by("cy"), db => hide_answer(edit db, "Because.")) == rule
  expect verdict(
    change_by("cy"),
    db => db.hidden_questions.put(1, posts.hidden("ann", question_by("ann").wording)),
  ) == rule
  expect verdict(
    change_by("cy", :moderator),
    db => db.hidden_answers.put((1, 1), posts.hidden<AnswerText>("bo", "No.")),
  ) == rule
}

test "hiding can't leave a post's words in sight, and nobody can write in their place" {
  rule = "a hidden post shows only its stand-in"
  var hidden = sample()
  hide_question(edit hidden)
  hide_answer(edit hidden, "Because.")
  expect verdict(change_by("cy"), hidden, db => reword_question(edit db)) == rule
  expect verdict(change_by("cy"), hidden, db => reword_answer(edit db)) == rule
  expect verdict(change_by("cy", :moderator), db => hide_question(edit db)) == "allowed"
  expect verdict(change_by("cy", :moderator), db => {
    hide_question(edit db)
    db.questions.put(1, Question { ..question_by("ann"), hidden_by: "cy" })
  }) == rule

  expect verdict(change_by("cy", :moderator), db => {
    hide_answer(edit db, "Because.")
    db.answers.put((1, 1), Answer { ..answer_by("bo"), hidden_by: "cy" })
  }) == rule
}

const additions_rule = "a hidden or missing post takes nothing new"

fn comment_on(answer: Int?) -> Comment { Comment { ..comment_by("ann"), answer } }

test "a hidden question takes no pledge, answer or comment, but its pledges can be awarded" {
  var board = sample()
  hide_question(edit board)
  expect verdict(change_by("ann"), board, db => force_award(edit db, "ann")) == "allowed"
  expect verdict(change_by("ann"), board, db => match each(0..3) {
    0 => bank.pledge(edit db, "ann", 1, 5, start)
    1 => db.answers.put((1, 2), answer_by("ann"))
    else => db.comments.put((1, "b"), comment_on(each(none, some(1))))
  }) == additions_rule
}

test "a hidden answer takes no award or comment" {
  var board = sample()
  hide_answer(edit board, "Because.")
  expect verdict(change_by("ann"), board, db => db.comments.put((1, "b"), comment_on(none)))
    == "allowed"
  expect verdict(change_by("ann"), board, db => db.comments.put((1, "b"), comment_on(1)))
    == additions_rule
  expect verdict(change_by("ann"), board, db => force_award(edit db, "ann")) == additions_rule
}

test "a post that doesn't exist takes no pledge, answer or comment" {
  expect verdict(change_by("ann"), db => match each(0..4) {
    0 => bank.pledge(edit db, "ann", 2, 5, start)
    1 => db.answers.put((2, 1), answer_by("ann"))
    2 => db.comments.put((2, "b"), comment_on(none))
    else => db.comments.put((1, "b"), comment_on(2))
  }) == additions_rule
}
