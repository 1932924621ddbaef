// What bars a moderator from closing a question, and why. A moderator can steer what a closing
// pays, so one who has done that, and who stands to gain, has to leave it to another.
//
// They stand to gain if they have a stake, which is an answer or an undecided pledge. Each deed
// below goes on record for good, whether or not they have one yet, since it could come later.
// The rules that check this are in rules/bars.stet, and share none of its code.
import ./posts { Answer }
import ./state { State }

pub type Bar = restored | hid | disabled

pub table Bar.reason(self) -> Literal {
  :restored => "You have restored your own answer to this question after someone else hid it, so another moderator must close it."
  :hid      => "You have a stake in this question and have hidden a post in it, so another moderator must close it."
  :disabled => "You have a stake in this question and have disabled one of its backers, so another moderator must close it."
}

// If several bar them, this is the first in the order of `Bar`.
pub fn against(db: State, question_id: Int, moderator_id: Str) -> Bar? {
  key = (question_id, moderator_id)

  // The answer that they restored is their stake.
  if db.restorers.has(key) { return :restored }

  // The stake comes last, since finding it reads every answer and few moderators are on record.
  bar: Bar = if db.hiders.has(key) {
    :hid
  } else if db.disablers.has(key) {
    :disabled
  } else {
    return none
  }

  if has_stake(db, question_id, moderator_id) { bar } else { none }
}

fn has_stake(db: State, question_id: Int, moderator_id: Str) -> Bool {
  db.reward(question_id).undecided.has(moderator_id) or db.answerers(question_id).has(moderator_id)
}

// ## Restoring

// This brings back an answer's share. It counts if the answer is their own, unless the hiding was
// too. `hidden` is the answer as it was until now.
pub fn record_restoring(edit db: State, moderator_id: Str, question_id: Int, hidden: Answer) {
  if hidden.author_id == moderator_id and hidden.hidden_by != moderator_id {
    db.restorers.put((question_id, moderator_id), ())
  }
}

// ## Hiding

// This keeps rival answers away, even if the question is their own.
pub fn record_hiding_question(edit db: State, moderator_id: Str, question_id: Int) {
  db.hiders.put((question_id, moderator_id), ())
}

// This stops an answer's awards and takes away its share, so it counts unless that's their own.
pub fn record_hiding_answer(edit db: State, moderator_id: Str, question_id: Int, answer: Answer) {
  if answer.author_id != moderator_id { db.hiders.put((question_id, moderator_id), ()) }
}

// ## Disabling

// This keeps a member from awarding their pledges, so it counts wherever they have one undecided.
pub fn record_disabling(edit db: State, moderator_id: Str, member_id: Str) {
  claim records_disabling(old db, db, moderator_id, member_id)

  backed = db.rewards.all().keys().filter(id => db.open_pledge(id, member_id) > 0)
  for done, question_id in backed {
    invariant every id: Int {
      (db.disablers.row((id, moderator_id)) is not none)
        == ((old db).disablers.row((id, moderator_id)) is not none or backed[..done].has(id))
    }

    db.disablers.put((question_id, moderator_id), ())
  }
}

// The moderator is added to just the open questions where the member has an undecided pledge.
pub spec fn records_disabling(was: State, db: State, moderator_id: Str, member_id: Str) -> Bool {
  every id: Int {
    (db.disablers.row((id, moderator_id)) is not none)
      == (was.disablers.row((id, moderator_id)) is not none
        or (was.rewards.row(id) is some(reward)
          and reward.closing is none
          and reward.undecided.has(member_id)))
  }
}
