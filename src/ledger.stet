// The record of each change to a purse, from which a member's statement is drawn.
import server/store

pub type Reason = joined | pledged | awarded | shared | returned

// `points` is negative for a pledge.
pub data Entry { member_id: Text, reason: Reason, question_id: Int?, points: Int, at: Moment }

pub data EntryIndexes { member: store.Index<Text> }

pub EntryIndexes is store.Indexes<Int, Entry> {
  fn add_keys(edit self, _number: Int, entry: Entry) { @member.add(entry.member_id) }
}
