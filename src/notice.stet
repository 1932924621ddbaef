// What a member is told, as it's saved. A notice holds no words, so what's hidden later isn't in
// it.
import server/store

pub type Event = | answered(answer: Int, author_id: Text)

pub fn Event.answer(self) -> Int? {
  match self {
    :answered(number, _) => number
  }
}

pub data Notice { question_id: Int, at: Moment, event: Event, is_read: Bool = false }

pub data NoticeIndexes { unread: store.Index<Text> }

pub NoticeIndexes is store.Indexes<(Text, Text), Notice> {
  fn add_keys(edit self, key: (Text, Text), notice: Notice) {
    if not notice.is_read { @unread.add(key.0) }
  }
}
