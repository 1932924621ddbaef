// A notice, as its member reads it.
import ../share/terms { in_points }
import ./account { name_of }
import ./notice { Notice }
import ./state { State }

pub data ShownNotice {
  key id: Text,
  at: Moment,
  question_id: Int,
  answer: Int?,
  title: Text,
  text: Text,
  is_read: Bool,
}

// `title` is the question's, as this member may see it now.
pub fn of(db: State, id: Str, notice: Notice, title: Str) -> ShownNotice {
  ShownNotice {
    id,
    at: notice.at,
    question_id: notice.question_id,
    answer: notice.event.answer(),
    title,
    text: what_happened(db, notice),
    is_read: notice.is_read,
  }
}

fn what_happened(db: State, notice: Notice) -> Text {
  match notice.event {
    :answered(number, author_id) => "{name_of(db, author_id)} wrote answer {number}."
    :commented(none, author_id, _) => "{name_of(db, author_id)} commented on the question."
    :commented(some(number), author_id, _) =>
      "{name_of(db, author_id)} commented on answer {number}."
    :awarded(number, backer_id, points) =>
      "{name_of(db, backer_id)} awarded you {in_points(points)} for answer {number}."
    :hidden(none, moderator_id) => "{name_of(db, moderator_id)} hid your question."
    :hidden(some(number), moderator_id) => "{name_of(db, moderator_id)} hid your answer {number}."
    :closed(share, divided, returned) => closing_text(share, divided, returned)
  }
}

fn closing_text(share: Int, divided: Int, returned: Int) -> Text {
  var text = "The question was closed."
  if share > 0 { text.add(" Your answers' share was {in_points(share)}.") }
  if divided > 0 { text.add(" Your {undecided_were(divided)} divided.") }
  if returned > 0 { text.add(" Your {undecided_were(returned)} returned.") }
  text
}

fn undecided_were(points: Int) -> Text {
  points.with_noun("undecided point was", "undecided points were")
}
