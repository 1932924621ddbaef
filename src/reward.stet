// The points that ride on one question, and what closing it pays out.
import ./division

pub type Amount = Int where it >= 1, "Pledge at least 1 point."

// Answers are numbered from 1, in the order that they were written.
pub data Award { backer_id: Text, answer: Int, winner_id: Text, points: Amount }

// Points that closing pays to a member: an answer's share, or with no answer, a returned pledge.
pub data Payout { member_id: Text, answer: Int?, points: Size }

pub data Closing { moderator_id: Text, at: Moment, payouts: List<Payout> }

pub data Reward {
  undecided: Map<Text, Amount> = Map(),  // by backer. Closing leaves it as a record.
  pot: Int = 0,
  awards: List<Award> = [],
  closing: Closing? = none,
} where pot == undecided.values().sum()

pub fn Reward.is_open(self) -> Bool { @closing is none }
pub fn Reward.pledge_of(self, backer_id: Str) -> Int { @undecided.get(backer_id) else 0 }
pub fn Reward.awarded_total(self) -> Int { @awards.sum(award => award.points) }

pub fn Reward.is_rewarded(self, answer: Int) -> Bool {
  @awards.any(award => award.answer == answer)
}

// Who made each pledge, whether it's undecided or awarded.
pub fn Reward.backers(self) -> List<Text> {
  @undecided.keys() + @awards.map(award => award.backer_id)
}

pub fn Reward.awarded_to(self, answer: Int) -> Int {
  @awards.sum(award => if award.answer == answer { award.points } else { 0 })
}

// An answer's awards, and its share at closing.
pub fn Reward.won_by(self, answer: Int) -> Int {
  share = @closing?.payouts.first_where(payout => payout.answer == answer)
  @awarded_to(answer) + (share?.points else 0)
}

// What all of the answers have won.
pub fn Reward.won(self) -> Int {
  if @is_open() or @awards.is_empty() { @awarded_total() } else { @awarded_total() + @pot }
}

// The points that are out of everyone's purse, and can still be won.
pub fn Reward.held(self) -> Int {
  if @is_open() { @pot } else { 0 }
}

pub fn Reward.add_pledge(edit self, backer_id: Str, points: Amount) {
  var undecided = copy @undecided
  undecided[backer_id] = @pledge_of(backer_id) + points
  self = Reward { ..self, undecided, pot: @pot + points }
}

pub fn Reward.add_award(edit self, award: Award) {
  require @undecided.get(award.backer_id) == award.points

  var undecided = copy @undecided
  _ = undecided.swap_remove(award.backer_id)
  self = Reward { ..self, undecided, pot: @pot - award.points }
  @awards.push(award)
}

// What closing the question now would pay. `authors` has who wrote each answer, in order.
pub fn Reward.payouts(self, authors: [Text]) -> List<Payout> {
  spec awarded = range_list(0, authors.size).map(i => @awarded_to(i + 1))

  claim result.sum(payout => payout.points) == @pot

  // With no awards, each backer gets back just what they pledged.
  claim if @awards.is_empty() {
    every id: Text { paid_to(result, id) == (@undecided.get(id) else 0) }
  }

  // Otherwise each answer's author gets its share.
  claim if not @awards.is_empty() {
    result.map(payout => payout.member_id) == authors
      and division.is_fair(@pot, awarded, result.map(payout => Int(payout.points)))
  }

  if @awards.is_empty() { @returned_pledges() } else { @shares(authors) }
}

fn Reward.returned_pledges(self) -> List<Payout> {
  var payouts = List<Payout>()
  for backer_id, points in @undecided {
    payouts.push(Payout { member_id: backer_id, answer: none, points })
  }

  payouts
}

fn Reward.shares(self, authors: [Text]) -> List<Payout> {
  awarded = List.filled_by(authors.size, i => Size(@awarded_to(i + 1)))
  var payouts = List<Payout>()
  for i, points in division.divide(@pot, awarded) {
    payouts.push(Payout { member_id: authors[i], answer: i + 1, points })
  }

  payouts
}

pub spec fn paid_to(payouts: [Payout], member_id: Str) -> Int {
  payouts.sum(payout => if payout.member_id == member_id { payout.points } else { 0 })
}
