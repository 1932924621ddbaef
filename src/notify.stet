// Who is told of each event. Call these in the change that makes the event, once it's made, so that
// the two are saved together or not at all.
import server/saved_state { Tx }
import ./notice { Event, Notice }
import ./reward { Award, Payout }
import ./state { State }

pub fn of_answer(edit db: State, edit tx: Tx, question_id: Int, number: Int) {
  named = [author(db, question_id, none)] + db.reward(question_id).backers()
  event = Event.answered(number, tx.user_id)
  tell(edit db, edit tx, question_id, named, _ => event)
}

pub fn of_comment(edit db: State, edit tx: Tx, question_id: Int, answer: Int?, id: Str) {
  named = [author(db, question_id, answer)] + db.commenters(question_id, answer)
  event = Event.commented(answer, tx.user_id, id)
  tell(edit db, edit tx, question_id, named, _ => event)
}

// These are removed, and not just left out, since a member can add and delete comments without end.
pub fn withdraw_comment(edit db: State, question_id: Int, id: Str) {
  for key in db.notices.all_with_key(it => it.comment, (question_id, id)).keys() {
    db.notices.remove(key)
  }
}

pub fn of_award(edit db: State, edit tx: Tx, question_id: Int, award: Award) {
  event = Event.awarded(award.answer, award.backer_id, award.points)
  tell(edit db, edit tx, question_id, [award.winner_id], _ => event)
}

pub fn of_hiding(edit db: State, edit tx: Tx, question_id: Int, answer: Int?) {
  named = [author(db, question_id, answer)]
  event = Event.hidden(answer, tx.user_id)
  tell(edit db, edit tx, question_id, named, _ => event)
}

pub fn of_reminder(edit db: State, edit tx: Tx, question_id: Int) {
  reward = db.reward(question_id)
  if not reward.is_open() { return }
  tell(
    edit db,
    edit tx,
    question_id,
    reward.undecided.keys(),
    id => :reminder(reward.pledge_of(id)),
  )
}

pub fn of_closing(edit db: State, edit tx: Tx, question_id: Int) {
  reward = db.reward(question_id)
  payouts = reward.closing?.payouts else panic("the question has just been closed")
  named = [author(db, question_id, none)] + reward.backers() + db.answerers(question_id)
  tell(edit db, edit tx, question_id, named, id => outcome_for(id, reward.pledge_of(id), payouts))
}

fn outcome_for(member_id: Str, undecided: Int, payouts: [Payout]) -> Event {
  var share = 0, returned = 0
  for payout in payouts {
    if payout.member_id != member_id { continue }
    if payout.answer is none { returned += payout.points } else { share += payout.points }
  }

  :closed(share, undecided - returned, returned)
}

fn author(db: State, question_id: Int, answer: Int?) -> Text {
  db.author_of(question_id, answer) else panic("a post is never removed")
}

// Someone who is named twice is told once, and nobody is told of their own action.
fn tell(edit db: State, edit tx: Tx, question_id: Int, named: [Text], event_for: fn(Str) -> Event) {
  id = tx.new_id()
  for member_id in Set.of(named) {
    if member_id == tx.user_id { continue }
    db.notices.insert((member_id, id), Notice {
      question_id,
      at: tx.now,
      event: event_for(member_id),
    })
  }
}
