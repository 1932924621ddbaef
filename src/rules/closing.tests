import system
import ../bank
import ../reward { Closing, Payout, Reward }
import ./sample { adjust, answer_by, change_by, closed, due, hide_answer, sample, start, verdict }

with Fs, Disk, FileInfo, FileControl = system.FakeDisk.new()

test "only a moderator closes a question, in their own name, and only after two weeks" {
  rule = "only a moderator closes a question, and only after two weeks"
  expect verdict(change_by("cy", :moderator, due), db => bank.close(edit db, 1, "cy", due))
    == "allowed"
  expect verdict(change_by("cy", :moderator, due - 1ms), db => bank.close(edit db, 1, "cy", due))
    == rule
  expect verdict(change_by("cy", :member, due), db => bank.close(edit db, 1, "cy", due)) == rule
  expect verdict(change_by("cy", :moderator, due), db => bank.close(edit db, 1, "bo", due)) == rule
  expect verdict(change_by("cy", :moderator, due), db => bank.close(edit db, 1, "cy", start))
    == rule
}

test "a moderator can't choose who is paid" {
  closing = Closing {
    moderator_id: "cy",
    at: due,
    payouts: [Payout { member_id: "cy", answer: 1, points: 20 }],
  }

  expect verdict(change_by("cy", :moderator, due), db => {
    adjust(edit db, "cy", 20)
    db.rewards.put(1, Reward { ..db.reward(1), closing })
  }) == "closing pays what the division says"
}

test "a closing can't say that it left out an answer that it didn't" {
  expect verdict(change_by("cy", :moderator, due), db => {
    bank.close(edit db, 1, "cy", due)
    _ = db.rewards.update(1, it => {
      it.closing = it.closing.map(was => Closing { ..was, left_out: [1] })
    })
  }) == "closing pays what the division says"
}

test "a closing can't pay a hidden answer, as it would have done before the hiding" {
  var board = sample()
  hide_answer(edit board, "Because.")
  expect verdict(change_by("cy", :moderator, due), board, db => bank.close(edit db, 1, "cy", due))
    == "allowed"
  expect verdict(change_by("cy", :moderator, due), board, db => {
    db.hidden_answers.remove((1, 1))
    bank.close(edit db, 1, "cy", due)
    hide_answer(edit db, "Because.")
  }) == "closing pays nothing to a hidden answer"
}

test "a closed question can't be reopened or answered" {
  rule = "a closed question takes no more pledges, awards or answers"
  expect verdict(
    change_by("cy", :admin),
    closed(sample()),
    db => db.rewards.put(1, sample().reward(1)),
  ) == rule
  expect verdict(change_by("cy"), closed(sample()), db => db.answers.put((1, 2), answer_by("cy")))
    == rule
}
