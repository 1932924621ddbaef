// A question's reward, as its screen shows it.
import server/backend { User }
import ./account { Member }
import ./state { State }

pub data ShownReward {
  undecided: Int,
  my_pledge: Int,  // The user's own part of `undecided`.
  pledges: List<ShownPledge>,
}

pub data ShownPledge { backer: Member, points: Int }

pub fn of(db: State, user: User, question_id: Int) -> ShownReward {
  reward = db.reward(question_id)
  pledges =
    reward.undecided.map((id, points) => ShownPledge { backer: account.member(db, id), points })
  ShownReward {
    undecided: reward.pot,
    my_pledge: reward.pledge_of(user.id),
    pledges: pledges.sorted_by(pledge => -pledge.points),
  }
}
