// Who is told of each event. Call these in the change that makes the event, once it's made, so that
// the two are saved together or not at all.
import server/saved_state { Tx }
import ./notice { Event, Notice }
import ./reward { Award, Payout, paid_for_answers, paid_to }
import ./state { State }

pub fn of_answer(edit db: State, edit tx: Tx, question_id: Int, number: Int) {
  named = [author(db, question_id, none)] + db.reward(question_id).backers()
  event = Event.answered(number, tx.user_id)
  tell(edit db, edit tx, question_id, named, _ => event)
}

pub fn of_comment(edit db: State, edit tx: Tx, question_id: Int, answer: Int?, id: Str) {
  named = [author(db, question_id, answer)] + db.commenters(question_id, answer)
  event = Event.commented(answer, tx.user_id, id)
  tell(edit db, edit tx, question_id, named, _ => event)
}

// These are removed, and not just left out, since a member can add and delete comments without end.
pub fn withdraw_comment(edit db: State, question_id: Int, id: Str) {
  for key in db.notices.all_with_key(it => it.comment, (question_id, id)).keys() {
    db.notices.remove(key)
  }

  // The prover can't tell that the walk missed none.
  if db.notices.count_by(it => it.comment, (question_id, id)) > 0 { panic("each was just removed") }
}

pub fn of_award(edit db: State, edit tx: Tx, question_id: Int, award: Award) {
  event = Event.awarded(award.answer, award.backer_id, award.points)
  tell(edit db, edit tx, question_id, [award.winner_id], _ => event)
}

pub fn of_hiding(edit db: State, edit tx: Tx, question_id: Int, answer: Int?) {
  named = [author(db, question_id, answer)]
  event = Event.hidden(answer, tx.user_id)
  tell(edit db, edit tx, question_id, named, _ => event)
}

pub fn of_reminder(edit db: State, edit tx: Tx, question_id: Int) {
  spec was = (old db).reward(question_id)
  claim every id: Text {
    count_for(db, id)
      == count_for(old db, id)
        + if was.closing is none and was.undecided.has(id) and id != tx.user_id { 1 } else { 0 }
  }

  claim every key: (Text, Text) {
    db.notices.row(key) == (old db).notices.row(key)
      or ((old db).notices.row(key) is none
        and was.closing is none
        and was.undecided.get(key.0) is some(points)
        and key.0 != tx.user_id
        and db.notices.row(key) == Notice { question_id, at: tx.now, event: :reminder(points) })
  }

  reward = db.reward(question_id)
  if not reward.is_open() { return }
  tell(
    edit db,
    edit tx,
    question_id,
    reward.undecided.keys(),
    id => :reminder(reward.pledge_of(id)),
  )
}

pub fn of_closing(edit db: State, edit tx: Tx, question_id: Int) {
  claim every id: Text {
    count_for(db, id)
      == count_for(old db, id)
        + if took_part(db, question_id, id) and id != tx.user_id { 1 } else { 0 }
  }

  claim every key: (Text, Text) {
    db.notices.row(key) == (old db).notices.row(key)
      or ((old db).notices.row(key) is none
        and took_part(db, question_id, key.0)
        and key.0 != tx.user_id)
  }

  claim every key: (Text, Text) {
    db.notices.row(key) == (old db).notices.row(key)
      or (db.notices.row(key) is some(notice)
        and notice == Notice { question_id, at: tx.now, event: notice.event }
        and notice.event is :closed(share, divided, returned)
        and db.reward(question_id).closing is some(closing)
        and share == paid_for_answers(closing.payouts, key.0)
        and share + returned == paid_to(closing.payouts, key.0)
        and divided + returned == db.reward(question_id).pledge_of(key.0))
  }

  reward = db.reward(question_id)
  payouts = reward.closing?.payouts else panic("the question has just been closed")
  named = [author(db, question_id, none)] + reward.backers() + db.answerers(question_id)
  prove every id: Text { named.has(id) == took_part(db, question_id, id) }
  tell(edit db, edit tx, question_id, named, id => outcome_for(id, reward.pledge_of(id), payouts))
}

spec fn took_part(db: State, question_id: Int, id: Str) -> Bool {
  db.author_of(question_id, none) == id
    or db.reward(question_id).backers().has(id)
    or db.answerers(question_id).has(id)
}

fn outcome_for(member_id: Str, undecided: Int, payouts: [Payout]) -> Event {
  claim result is :closed(share, divided, returned)
    and share == paid_for_answers(payouts, member_id)
    and share + returned == paid_to(payouts, member_id)
    and divided + returned == undecided

  own = payouts.filter(payout => payout.member_id == member_id)
  share = own.sum(payout => if payout.answer is none { 0 } else { payout.points })
  returned = own.sum(payout => if payout.answer is none { payout.points } else { 0 })
  :closed(share, undecided - returned, returned)
}

fn author(db: State, question_id: Int, answer: Int?) -> Text {
  db.author_of(question_id, answer) else panic("a post is never removed")
}

// Someone who is named twice is told once, and nobody is told of their own action.
fn tell(
  edit db: State,
  edit tx: Tx,
  question_id: Int,
  named: [Text],
  event_for: pure fn(Str) -> Event,
) {
  claim every other: Text {
    count_for(db, other)
      == count_for(old db, other) + if named.has(other) and other != tx.user_id { 1 } else { 0 }
  }

  claim every key: (Text, Text) {
    db.notices.row(key) == (old db).notices.row(key)
      or ((old db).notices.row(key) is none
        and named.has(key.0)
        and key.0 != tx.user_id
        and db.notices.row(key) == Notice { question_id, at: tx.now, event: event_for(key.0) })
  }

  id = tx.new_id()
  members = Set.of(named)
  for member_id in members {
    invariant every other: Text {
      count_for(db, other)
        == count_for(old db, other)
          + if members.has(other) and not _rest.has(other) and other != tx.user_id { 1 } else { 0 }
    }

    invariant every key: (Text, Text) {
      db.notices.row(key) == (old db).notices.row(key)
        or ((old db).notices.row(key) is none
          and named.has(key.0)
          and key.0 != tx.user_id
          and db.notices.row(key) == Notice { question_id, at: tx.now, event: event_for(key.0) })
    }

    if member_id == tx.user_id { continue }
    db.notices.insert((member_id, id), Notice {
      question_id,
      at: tx.now,
      event: event_for(member_id),
    })
  }
}

spec fn count_for(db: State, member_id: Str) -> Int { db.notices.count_in(:under(member_id)) }
