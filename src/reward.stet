// The points that ride on one question, and what closing it pays out.
part proofs/reward

import ./division

pub type Amount = Int where it >= 1, "Pledge at least 1 point."

// Answers are numbered from 1, in the order that they were written.
pub data Award { backer_id: Text, answer: Int, winner_id: Text, points: Amount }

// Points that closing pays to a member: an answer's share, or with no answer, a returned pledge.
pub data Payout { member_id: Text, answer: Int?, points: Size }

// `left_out` has the numbers of the answers that the division left out, since they were hidden.
pub data Closing { moderator_id: Text, at: Moment, payouts: List<Payout>, left_out: List<Int> = [] }

pub data Reward {
  undecided: Map<Text, Amount> = Map(),  // by backer. Closing leaves it as a record.
  pot: Int = 0,
  awards: List<Award> = [],
  closing: Closing? = none,
} where pot == undecided.values().sum()

pub fn Reward.is_open(self) -> Bool { @closing is none }
pub fn Reward.pledge_of(self, backer_id: Str) -> Int { @undecided.get(backer_id) else 0 }

// What a member still has to award. A closing leaves `undecided` as it was, so that can't say.
pub fn Reward.open_pledge(self, backer_id: Str) -> Int {
  if @is_open() { @pledge_of(backer_id) } else { 0 }
}

// The notices and their rules both call that, so only this would notice a mistake in it.
pub proof fn backers_are_those_who_pledged(reward: Reward, id: Text) {
  claim reward.backers().has(id)
    == (reward.undecided.has(id) or any award in reward.awards { award.backer_id == id })
}

pub fn Reward.awarded_total(self) -> Int { @awards.sum(award => award.points) }

pub fn Reward.is_rewarded(self, answer: Int) -> Bool {
  @awards.any(award => award.answer == answer)
}

// Who made each pledge, whether it's undecided or awarded.
pub fn Reward.backers(self) -> List<Text> {
  @undecided.keys() + @awards.map(award => award.backer_id)
}

pub fn Reward.awarded_to(self, answer: Int) -> Int {
  claim result == points_for(@awards, answer)

  @awards.sum(award => if award.answer == answer { award.points } else { 0 })
}

// An answer's awards, and its share at closing.
pub fn Reward.won_by(self, answer: Int) -> Int {
  spec payouts = @closing?.payouts else []
  spec its_payouts = payouts.filter(payout => payout.answer == answer)

  // `Reward.payouts` never names an answer twice.
  claim if its_payouts.size <= 1 {
    result == points_for(@awards, answer) + its_payouts.sum(payout => payout.points)
  }

  share = @closing?.payouts.first_where(payout => payout.answer == answer)
  @awarded_to(answer) + (share?.points else 0)
}

// What all of the answers have won.
pub fn Reward.won(self) -> Int {
  shared = @closing?.payouts.sum(payout => if payout.answer is none { 0 } else { payout.points })
  @awarded_total() + (shared else 0)
}

// The points that are out of everyone's purse, and can still be won.
pub fn Reward.held(self) -> Int {
  if @is_open() { @pot } else { 0 }
}

pub fn Reward.add_pledge(edit self, backer_id: Str, points: Amount) {
  var undecided = copy @undecided
  undecided[backer_id] = @pledge_of(backer_id) + points
  self = Reward { ..self, undecided, pot: @pot + points }
}

pub fn Reward.add_award(edit self, award: Award) {
  require @undecided.get(award.backer_id) == award.points

  var undecided = copy @undecided
  _ = undecided.swap_remove(award.backer_id)
  self = Reward { ..self, undecided, pot: @pot - award.points }
  @awards.push(award)
}

// What closing the question now would pay. `authors` has who wrote each answer, in order, and
// `hidden` the numbers of those that are hidden, which count as unrewarded.
pub fn Reward.payouts(self, authors: [Text], hidden: [Int]) -> List<Payout> {
  spec counted = @awards.filter(award => not hidden.has(award.answer))

  claim result.sum(payout => payout.points) == @pot

  claim every payout in result {
    if payout.answer is some(number) and hidden.has(number) { payout.points == 0 }
  }

  // If no award counts, each backer gets back just what they pledged, and no answer wins anything.
  claim if counted.is_empty() {
    every id: Text { paid_to(result, id) == (@undecided.get(id) else 0) }
  }

  claim if counted.is_empty() {
    every payout in result { payout.answer is none }
  }

  // Otherwise each answer has one payout, which names it, and gives its author its share.
  claim if not counted.is_empty() {
    result.map(payout => payout.member_id) == authors
      and division.is_fair(
        @pot,
        points_by_answer(counted, authors.size),
        result.map(payout => Int(payout.points)),
      )
  }

  claim if not counted.is_empty() {
    every i in 0..result.size {
      result[i].answer == i + 1 and is_due(counted, @pot, i + 1, result[i].points)
    }
  }

  shown = Reward { ..self, awards: @awards.filter(award => not hidden.has(award.answer)) }
  if shown.awards.is_empty() { @returned_pledges() } else { shown.shares(authors) }
}

fn Reward.returned_pledges(self) -> List<Payout> {
  var payouts = List<Payout>()
  for backer_id, points in @undecided {
    payouts.push(Payout { member_id: backer_id, answer: none, points })
  }

  payouts
}

fn Reward.shares(self, authors: [Text]) -> List<Payout> {
  var payouts = List<Payout>()
  for i, points in @divided_pot(authors.size) {
    payouts.push(Payout { member_id: authors[i], answer: i + 1, points })
  }

  payouts
}

fn Reward.divided_pot(self, answer_count: Size) -> List<Size> {
  require @awards.all(award => 1 <= award.answer <= answer_count)
  claim division.is_fair(@pot, points_by_answer(@awards, answer_count), result)
  claim every i in 0..result.size { is_due(@awards, @pot, i + 1, result[i]) }

  awarded = List.filled_by(answer_count, i => Size(@awarded_to(i + 1)))
  shares = division.divide(@pot, awarded)
  prove awarded == points_by_answer(@awards, answer_count)
  proof fair_shares_are_due(@awards, @pot, shares)
  shares
}

pub spec fn paid_to(payouts: [Payout], member_id: Str) -> Int {
  payouts.sum(payout => if payout.member_id == member_id { payout.points } else { 0 })
}

pub spec fn paid_for_answers(payouts: [Payout], member_id: Str) -> Int {
  payouts.sum(it => if it.member_id == member_id and it.answer is not none { it.points } else { 0 })
}

// The brief's division, told from the awards alone. An answer gets its part of the pot, rounded
// down. It can get more only if it was rewarded, and no earlier one was.
spec fn is_due(awards: [Award], pot: Int, answer: Int, share: Int) -> Bool {
  total = awards.sum(award => award.points)
  if total == 0 { return false }

  its_part = pot * points_for(awards, answer) / total
  is_earliest = (any award in awards { award.answer == answer })
    and every award in awards { award.answer >= answer }
  if is_earliest { share >= its_part } else { share == its_part }
}

// The claims use this and not `Reward.awarded_to`, so that a slip there can't change them too.
spec fn points_for(awards: [Award], answer: Int) -> Int {
  claim result >= 0 and (result > 0) == any award in awards { award.answer == answer }

  awards.filter(award => award.answer == answer).sum(award => award.points)
}

spec fn points_by_answer(awards: [Award], answer_count: Int) -> [Int] {
  range_list(0, answer_count).map(i => points_for(awards, i + 1))
}
