// A notice, as its member reads it.
import ./account { name_of }
import ./notice { Notice }
import ./state { State }

pub data ShownNotice {
  key id: Text,
  at: Moment,
  question_id: Int,
  answer: Int?,
  title: Text,
  text: Text,
  is_read: Bool,
}

// `title` is the question's, as this member may see it now.
pub fn of(db: State, id: Str, notice: Notice, title: Str) -> ShownNotice {
  ShownNotice {
    id,
    at: notice.at,
    question_id: notice.question_id,
    answer: notice.event.answer(),
    title,
    text: what_happened(db, notice),
    is_read: notice.is_read,
  }
}

fn what_happened(db: State, notice: Notice) -> Text {
  match notice.event {
    :answered(number, author_id) => "{name_of(db, author_id)} wrote answer {number}."
  }
}
