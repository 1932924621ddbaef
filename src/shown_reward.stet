// A question's reward, as its screen shows it.
import server/backend { User }
import ./account { Member }
import ./reward { Reward }
import ./state { State }

pub data ShownReward {
  undecided: Int,
  my_pledge: Int,  // The user's own part of `undecided`.
  awarded: Int,
  won: Int,
  pledges: List<ShownPledge>,
  payouts: List<ShownPayout>,
  left_out: List<Int>,  // The rewarded answers that have no part in `payouts`, for being hidden.
  closed: Closed?,
}

// `chose` is none while the pledge is undecided.
pub data ShownPledge { backer: Member, points: Int, chose: Winner? }
pub data Winner { answer: Int, name: Text }

// `answer` is none for a pledge that goes back to its backer.
pub data ShownPayout { member: Member, answer: Int?, points: Int }
pub data Closed { by: Member, at: Moment }

pub fn of(db: State, user: User, question_id: Int) -> ShownReward {
  reward = db.reward(question_id)
  hidden = reward.closing?.left_out else db.hidden_numbers(question_id)
  ShownReward {
    undecided: reward.pot,
    my_pledge: reward.pledge_of(user.id),
    awarded: reward.awarded_total(),
    won: reward.won(),
    pledges: pledges(db, reward),
    payouts: payouts(db, question_id),
    left_out: hidden.filter(number => reward.is_rewarded(number)),
    closed: reward.closing.map(it => Closed { by: account.member(db, it.moderator_id), at: it.at }),
  }
}

// From the largest to the smallest.
fn pledges(db: State, reward: Reward) -> List<ShownPledge> {
  awarded = reward.awards.map(award => ShownPledge {
    backer: account.member(db, award.backer_id),
    points: award.points,
    chose: Winner { answer: award.answer, name: account.name_of(db, award.winner_id) },
  })

  undecided = reward.undecided.map((id, points) => ShownPledge {
    backer: account.member(db, id),
    points,
    chose: none,
  })

  (awarded + undecided).sorted_by(pledge => -pledge.points)
}

// What closing the question paid, or else what it would pay now.
pub fn payouts(db: State, question_id: Int) -> List<ShownPayout> {
  reward = db.reward(question_id)
  all = reward.closing?.payouts
    else reward.payouts(db.answerers(question_id), db.hidden_numbers(question_id))
  all.filter(payout => payout.points > 0).map(payout => ShownPayout {
    member: account.member(db, payout.member_id),
    answer: payout.answer,
    points: payout.points,
  })
}
