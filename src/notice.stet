// What a member is told, as it's saved. A notice holds no words, since they may be hidden later.
import server/store

// Where `answer` is none, it happened to the question itself.
pub type Event =
  | answered(answer: Int, author_id: Text)
  | commented(answer: Int?, author_id: Text, comment_id: Text)
  | awarded(answer: Int, backer_id: Text, points: Int)
  | hidden(answer: Int?, moderator_id: Text)
  | reminder(undecided: Int)
  | closed(share: Int, divided: Int, returned: Int)

pub fn Event.answer(self) -> Int? {
  match self {
    :answered(number, _) | :awarded(number, _, _) => number
    :commented(answer, _, _) | :hidden(answer, _) => answer
    :reminder(_) | :closed(_, _, _) => none
  }
}

pub data Notice {
  question_id: Int,
  at: Moment,
  event: Event,
  is_read: Bool = false,
  is_mailed: Bool = false,
}

pub data NoticeIndexes {
  unread: store.Index<Text>,
  unmailed: store.Index<Text>,
  comment: store.Index<(Int, Text)>,
}

pub NoticeIndexes is store.Indexes<(Text, Text), Notice> {
  fn add_keys(edit self, key: (Text, Text), notice: Notice) {
    if not notice.is_read { @unread.add(key.0) }
    if not notice.is_read and not notice.is_mailed { @unmailed.add(key.0) }
    if notice.event is :commented(_, _, id) { @comment.add((notice.question_id, id)) }
  }
}
