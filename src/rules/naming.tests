import system
import ../bank
import ../posts { Question, Wording }
import ./sample { board_with, change_by, question_by, sample, start, verdict }

with Fs, Disk, FileInfo, FileControl = system.FakeDisk.new()

test "only a moderator can set someone else's name" {
  expect verdict(change_by("ann"), db => db.names.put("ann", "Ann")) == "allowed"
  expect verdict(change_by("bo", :moderator), db => db.names.put("ann", "Ann")) == "allowed"
  expect verdict(change_by("bo"), db => db.names.put("ann", "Ann"))
    == "only a moderator can set someone else's name"
}

const namesake_rule = "nobody joins or is invited under another account's name"

fn named_board() -> State {
  var db = sample()
  for (id, name) in [("ann", "Ann"), ("bo", "Bo"), ("cy", "Admin")] { db.names.put(id, name) }
  db
}

test "nobody changes or removes a member's name, though an invited one's can be" {
  (user_id, is_removed) = (each("bo", "cy"), each(true, false))
  var board = named_board()
  board.names.put("di", "Dy")
  for (id, expected) in [("bo", "a member's name never changes"), ("di", "allowed")] {
    expect verdict(change_by(user_id, :admin), board, db => {
      if is_removed { db.names.remove(id) } else { db.names.put(id, "Di") }
    }) == expected
  }
}

test "not even an admin invites someone under a name that's in use, unless the settings add them" {
  board = named_board()
  expect verdict(change_by("cy", :admin), board, db => db.names.put("di", "Di")) == "allowed"
  expect verdict(change_by("cy", :admin), board, db => db.names.put("di", each("b O", "Admin")))
    == namesake_rule
  expect verdict(change_by("di"), board, db => db.names.put("di", "Admin")) == namesake_rule
  expect verdict(change_by("di", :admin), board, db => db.names.put("di", "Admin")) == "allowed"
}

test "an older invitation doesn't let someone join under a name that's in use" {
  var board = named_board()
  board.names.put("di", "Bo")
  expect verdict(change_by("di"), board, db => bank.open_purse(edit db, "di", start))
    == namesake_rule
  expect verdict(change_by("bo"), board, db => bank.pledge(edit db, "bo", 1, 5, start)) == "allowed"
}

test "a name or a title can't be invisible, unless it already was" {
  (rule, blank) = ("something shows in each new name and title", "\u{3164}")
  expect verdict(change_by("cy", :moderator), db => db.names.put("di", blank)) == rule

  question = Question { ..question_by("ann"), wording: Wording { title: blank, details: "" } }
  var board = board_with()
  expect verdict(change_by("ann"), board, db => db.questions.put(each(1, 2), question)) == rule
  board.questions.put(1, question)
  reworded = Question {
    ..question,
    wording: Wording { title: blank, details: "So." },
    edited_at: start,
  }

  expect verdict(change_by("ann"), board, db => db.questions.put(1, reworded)) == "allowed"
}
