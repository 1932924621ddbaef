import system
import ../bank
import ../notice { Event, Notice }
import ../posts { Answer, Comment }
import ../reward { Award }
import ./sample {
  Change, answer_by, change_by, comment_by, due, hide_answer, hide_question, sample, start, verdict,
}

with Fs, Disk, FileInfo, FileControl = system.FakeDisk.new()

const told_rule = "each event gives one true notice to each member that it names"

// A moderator's change, whose edit has to give its own notices.
fn bare_change_by(user_id: Str, now: Moment = due) -> Change {
  Change { ..change_by(user_id, :moderator, now), adds_notices: false }
}

// In the sample, Ann has asked and Bo has answered and commented. They each have 10 undecided, and
// Cy has awarded 10. Cy makes each of these events, apart from the award and the reminder.
type Happening = answer | comment | award | hidden_question | hidden_answer | reminder | closing

table Happening.actor(self) -> Str {
  :award    => "ann"
  :reminder => ""
  else      => "cy"
}

fn Happening.make(self, edit db: State) {
  match self {
    :answer => db.answers.put((1, 2), Answer { ..answer_by("cy"), written_at: due })
    :comment => db.comments.put((1, "b"), Comment { ..comment_by("cy"), written_at: due })
    :award => bank.pay_award(
      edit db,
      1,
      Award { backer_id: "ann", answer: 1, winner_id: "bo", points: 10 },
      due,
    )
    :hidden_question => hide_question(edit db)
    :hidden_answer => hide_answer(edit db, "Because.")
    :reminder => set_reminded(edit db, true)
    :closing => bank.close(edit db, 1, "cy", due)
  }
}

fn Happening.notices(self) -> List<(Text, Event)> {
  match self {
    :answer => [("ann", :answered(2, "cy")), ("bo", :answered(2, "cy"))]
    :comment => [("ann", :commented(none, "cy", "b")), ("bo", :commented(none, "cy", "b"))]
    :award => [("bo", :awarded(1, "ann", 10))]
    :hidden_question => [("ann", :hidden(none, "cy"))]
    :hidden_answer => [("bo", :hidden(1, "cy"))]
    :reminder => [("ann", :reminder(10)), ("bo", :reminder(10))]
    :closing => [("ann", :closed(0, 10, 0)), ("bo", :closed(20, 10, 0))]
  }
}

fn set_reminded(edit db: State, is_reminded: Bool) {
  _ = db.questions.update(1, question => { question.is_reminded = is_reminded })
}

fn notice_of(event: Event) -> Notice { Notice { question_id: 1, at: due, event } }

// The verdict on an event with its right notices, once `spoil` has edited them.
fn verdict_on(happening: Happening, spoil: fn(edit State)) -> Text {
  verdict(bare_change_by(happening.actor()), db => {
    happening.make(edit db)
    for (member_id, event) in happening.notices() {
      db.notices.put((member_id, "n"), notice_of(event))
    }

    spoil(edit db)
  })
}

test "an event's notice can't be missing, doubled, misdated, already read or someone else's" {
  happening = Happening.all[each(0..Happening.all.size)]
  expect verdict_on(happening, _ => {}) == "allowed"

  for (member_id, event) in happening.notices() {
    key = (member_id, Text("n"))
    right = notice_of(event)
    expect verdict_on(happening, db => db.notices.remove(key)) == told_rule
    for other_id in [member_id, "cy", "di", happening.actor()] {
      expect verdict_on(happening, db => db.notices.put((other_id, "o"), right)) == told_rule
    }

    for wrong in [
      Notice { ..right, at: start },
      Notice { ..right, question_id: 2 },
      Notice { ..right, is_read: true },
      Notice { ..right, is_mailed: true },
    ] {
      expect verdict_on(happening, db => db.notices.put(key, wrong)) == told_rule
    }
  }
}

test "a notice can't give the wrong points, member or answer" {
  untrue: List<(Happening, Event)> = [
    (:answer, :answered(1, "cy")),
    (:answer, :answered(2, "ann")),
    (:comment, :commented(1, "cy", "b")),
    (:comment, :commented(none, "ann", "b")),
    (:award, :awarded(1, "ann", 11)),
    (:award, :awarded(1, "cy", 10)),
    (:hidden_answer, :hidden(1, "ann")),
    (:reminder, :reminder(20)),
    (:closing, :closed(30, 10, 0)),
    (:closing, :closed(20, 0, 0)),
    (:closing, :closed(20, 0, 10)),
    (:closing, :closed(10, 0, 10)),
  ]

  for (happening, event) in untrue {
    expect verdict_on(happening, db => db.notices.put(("bo", "n"), notice_of(event))) == told_rule
  }
}

test "no notice is given of what hasn't happened, or happened earlier" {
  (happening, has_happened) = (Happening.all[each(0..Happening.all.size)], each(false, true))
  var board = sample()
  if has_happened { happening.make(edit board) }
  (member_id, event) = copy happening.notices()[0]
  expect verdict(bare_change_by(happening.actor()), board, db => {
    db.notices.put((member_id, "n"), notice_of(event))
  }) == "nothing but an event gives a notice"
}

test "a reminder can't come early, or be set to come again" {
  rule = "a question's reminder comes once, and not early"
  var board = sample()
  board.rewards.remove(1)
  expect verdict(bare_change_by("", due - 48h), board, db => set_reminded(edit db, true))
    == "allowed"
  expect verdict(bare_change_by("", due - 48h - 1ms), board, db => set_reminded(edit db, true))
    == rule
  set_reminded(edit board, true)
  expect verdict(bare_change_by(""), board, db => set_reminded(edit db, false)) == rule
}

// Ann has a notice "a" of Bo's comment, and a notice "b" of his answer.
fn notified_board() -> State {
  var db = sample()
  db.notices.put(("ann", "a"), notice_of(:commented(none, "bo", "a")))
  db.notices.put(("ann", "b"), notice_of(:answered(1, "bo")))
  db
}

fn verdict_on_edit(user_id: Str, make_edit: fn(edit Notice)) -> Text {
  verdict(bare_change_by(user_id), notified_board(), db => {
    _ = db.notices.update(("ann", "b"), make_edit)
  })
}

test "only its member marks a notice read, and nobody rewrites it" {
  rule = "only its member marks a notice read, and what it says never changes"
  expect verdict_on_edit("ann", it => { it.is_read = true }) == "allowed"
  expect verdict_on_edit("", it => { it.is_mailed = true }) == "allowed"
  expect verdict_on_edit("", it => { (it.is_mailed, it.is_read) = (true, true) }) == rule
  expect verdict_on_edit(each("bo", ""), it => { it.is_read = true }) == rule
  expect verdict_on_edit("ann", it => { it.event = :answered(1, "cy") }) == rule
}

test "a notice is removed when its comment is deleted, and only then" {
  rule = "a notice is removed with its comment, and only then"
  (deletes, removed) = (each(true, false), each("a", "b"))
  expect verdict(bare_change_by("bo"), notified_board(), db => {
    if deletes { db.comments.remove((1, "a")) }
    db.notices.remove(("ann", removed))
  }) == if deletes and removed == "a" { "allowed" } else { rule }

  expect verdict(bare_change_by("bo"), notified_board(), db => db.comments.remove((1, "a"))) == rule
}

test "nobody turns someone else's mail off or on" {
  var board = sample()
  board.mail_off.put("bo", ())
  expect verdict(bare_change_by("ann"), board, db => db.mail_off.put("ann", ())) == "allowed"
  expect verdict(bare_change_by(each("ann", "")), board, db => {
    if each(true, false) { db.mail_off.put("cy", ()) } else { db.mail_off.remove("bo") }
  }) == "only its member turns mail on or off"
}
