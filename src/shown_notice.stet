// A notice, as its member reads it.
import zone
import ../share/terms { in_points }
import ./account { name_of }
import ./notice { Notice }
import ./state { State }

pub data ShownNotice {
  key id: Text,
  at: Moment,
  question_id: Int,
  answer: Int?,
  title: Text,
  text: Text,
  is_read: Bool,
}

// `title` is the question's, as this member may see it now.
pub fn of(db: State, member_id: Str, id: Str, notice: Notice, title: Str) -> ShownNotice {
  ShownNotice {
    id,
    at: notice.at,
    question_id: notice.question_id,
    answer: notice.event.answer(),
    title,
    text: what_happened(db, member_id, notice),
    is_read: notice.is_read,
  }
}

fn what_happened(db: State, member_id: Str, notice: Notice) -> Text {
  match notice.event {
    :answered(number, author_id) => "{name_of(db, author_id)} wrote answer {number}."
    :commented(none, author_id, _) => "{name_of(db, author_id)} commented on the question."
    :commented(some(number), author_id, _) =>
      "{name_of(db, author_id)} commented on answer {number}."
    :awarded(number, backer_id, points) =>
      "{name_of(db, backer_id)} awarded you {in_points(points)} for answer {number}."
    :hidden(none, moderator_id) => "{name_of(db, moderator_id)} hid your question."
    :hidden(some(number), moderator_id) => "{name_of(db, moderator_id)} hid your answer {number}."
    :reminder(undecided) => reminder_text(db, member_id, notice.question_id, undecided)
    :closed(share, divided, returned) => closing_text(share, divided, returned)
  }
}

fn reminder_text(db: State, member_id: Str, question_id: Int, undecided: Int) -> Text {
  closes_from = db.questions.read(question_id, question => question.closes_from())
    else panic("a question is never removed")
  by_now = db.open_pledge(question_id, member_id)
  pledge = if by_now == undecided {
    "You have {in_points(undecided)} undecided."
  } else {
    "You had {in_points(undecided)} undecided, and now have {by_now.with_commas()}."
  }

  "{pledge} The question can be closed from {in_utc(closes_from)}."
}

// The server doesn't know its readers' time zones.
pub fn in_utc(at: Moment) -> Text { zone.Zone.new_utc().format("%H:%M UTC on %-d %B", at) }

fn closing_text(share: Int, divided: Int, returned: Int) -> Text {
  var text = "The question was closed."
  if share > 0 { text.add(" Your answers' share was {in_points(share)}.") }
  if divided > 0 { text.add(" Your {undecided_were(divided)} divided.") }
  if returned > 0 { text.add(" Your {undecided_were(returned)} returned.") }
  text
}

fn undecided_were(points: Int) -> Text {
  points.with_noun("undecided point was", "undecided points were")
}
