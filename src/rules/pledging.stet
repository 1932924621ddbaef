// The rules on pledges, and on awarding them.
import server/saved_state { Tx }
import ../reward { Award, Reward }
import ../state { State }

pub fn check(before: State, after: State, edit tx: Tx) {
  kept_pledges_their_own =
    tx.keeps_rule("only its backer can change a pledge", only_own_pledge_changes(before, after, tx))
  proved require kept_pledges_their_own

  kept_awards_whole = tx.keeps_rule(
    "a pledge is awarded whole, by its backer, and for good",
    awards_are_whole_and_final(before, after, tx),
  )
  proved require kept_awards_whole

  kept_awards_to_others =
    tx.keeps_rule("nobody awards points to their own answer", awards_go_to_others(before, after))
  proved require kept_awards_to_others
}

fn only_own_pledge_changes(before: State, after: State, tx: Tx) -> Bool {
  after.rewards.all_changes(before.rewards, (id, _, _) => {
    (was, now) = (before.reward(id), after.reward(id))
    was.undecided.all((backer, points) => backer == tx.user_id or now.pledge_of(backer) == points)
      and now.undecided.all((backer, _) => backer == tx.user_id or was.undecided.has(backer))
  })
}

// A change can add one award, which takes the place of the user's pledge. Nothing else shrinks
// that.
fn awards_are_whole_and_final(before: State, after: State, tx: Tx) -> Bool {
  after.rewards.all_changes(before.rewards, (id, _, _) => {
    (was, now) = (before.reward(id), after.reward(id))
    if now.awards == was.awards {
      return now.pledge_of(tx.user_id) >= was.pledge_of(tx.user_id)
    }

    award = now.awards.last() else return false
    now.awards[..now.awards.size - 1] == was.awards
      and award.backer_id == tx.user_id
      and award.points == was.pledge_of(tx.user_id)
      and not now.undecided.has(tx.user_id)
  })
}

fn awards_go_to_others(before: State, after: State) -> Bool {
  after.rewards.all_changes(before.rewards, (id, _, _) => {
    added_awards(before.reward(id), after.reward(id)).all(award => {
      after.answers.get((id, award.answer)) is some(answer)
        and answer.author_id == award.winner_id
        and answer.author_id != award.backer_id
    })
  })
}

pub fn added_awards(was: Reward, now: Reward) -> [Award] {
  now.awards[min(was.awards.size, now.awards.size)..]
}
