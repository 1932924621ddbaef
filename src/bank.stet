// Every movement of points. access.stet says who may ask for one.
import ../share/terms { starting_purse }
import ./ledger { Entry }
import ./reward { Amount, Award, Closing, Payout, Reward, paid_to }
import ./rules/purses as purse_rules
import ./state { State }

// Gives a member their points, unless they've had them.
pub fn open_purse(edit db: State, member_id: Str, now: Moment) {
  if db.purses.has(member_id) { return }
  db.purses.insert(member_id, 0)
  record(edit db, Entry {
    member_id,
    reason: :joined,
    question_id: none,
    points: starting_purse,
    at: now,
  })
}

pub fn pledge(edit db: State, backer_id: Str, question_id: Int, points: Amount, now: Moment) {
  proved require points <= db.purse(backer_id) and db.reward(question_id).is_open()
  claim db.purse(backer_id) == (old db).purse(backer_id) - points
  claim db.reward(question_id).pledge_of(backer_id)
    == (old db).reward(question_id).pledge_of(backer_id) + points

  var reward = db.reward(question_id)
  reward.add_pledge(backer_id, points)
  db.rewards.put(question_id, reward)
  record(edit db, Entry {
    member_id: backer_id,
    reason: :pledged,
    question_id,
    points: -points,
    at: now,
  })
}

pub fn pay_award(edit db: State, question_id: Int, award: Award, now: Moment) {
  // The winner gets all of it, and no other purse changes.
  claim every id: Text {
    db.purse(id) == (old db).purse(id) + if id == award.winner_id { award.points } else { 0 }
  }

  var reward = db.reward(question_id)
  reward.add_award(award)
  db.rewards.put(question_id, reward)
  record(edit db, Entry {
    member_id: award.winner_id,
    reason: :awarded,
    question_id,
    points: award.points,
    at: now,
  })
}

pub fn close(edit db: State, question_id: Int, moderator_id: Str, now: Moment) {
  // Each purse gains just what the closing says that it paid to that member.
  claim db.reward(question_id).closing is some(closing) and every id: Text {
    db.purse(id) == (old db).purse(id) + paid_to(closing.payouts, id)
  }

  claim db.rewards.differs_only_at(old db.rewards, question_id)
  claim identical(db.reward(question_id), Reward {
    ..(old db).reward(question_id),
    closing: db.reward(question_id).closing,
  })

  var reward = db.reward(question_id)
  left_out = db.hidden_numbers(question_id)
  payouts = reward.payouts(db.answerers(question_id), left_out)
  pay_out(edit db, question_id, payouts, now)
  reward.closing = Closing { moderator_id, at: now, payouts, left_out }
  db.rewards.put(question_id, reward)
}

fn pay_out(edit db: State, question_id: Int, payouts: [Payout], now: Moment) {
  claim every id: Text { db.purse(id) == (old db).purse(id) + paid_to(payouts, id) }
  claim db.purses.sum_change(old db.purses, purse_rules.gain)
    == payouts.sum(payout => payout.points)
  claim new_lines_are_for(payouts, question_id, now, old db, db)

  for done, payout in payouts {
    invariant every id: Text {
      db.purse(id) == (old db).purse(id) + paid_to(payouts[..done], id)
    }

    invariant db.purses.sum_change(old db.purses, purse_rules.gain)
      == payouts[..done].sum(it => it.points)

    invariant new_lines_are_for(payouts, question_id, now, old db, db)

    if payout.points == 0 { continue }
    record(edit db, Entry {
      member_id: payout.member_id,
      reason: if payout.answer is none { :returned } else { :shared },
      question_id,
      points: payout.points,
      at: now,
    })
  }
}

spec fn new_lines_are_for(payouts: [Payout], id: Int, now: Moment, was: State, db: State) -> Bool {
  every number: Int {
    if db.ledger.row(number) != was.ledger.row(number) {
      db.ledger.row(number) is some(entry)
        and entry.question_id == id
        and entry.at == now
        and purse_rules.is_for_a_payout(entry, payouts)
    }
  }
}

fn record(edit db: State, take entry: Entry) {
  purse = db.purses.get(entry.member_id) else panic("every member has a purse")
  db.purses.put(entry.member_id, purse + entry.points)
  db.ledger.insert(db.ledger.size() + 1, entry)
}
