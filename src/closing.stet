// Closing a question, once it has had its two weeks.
import calls { Seen }
import server/backend { Now, User }
import ./access
import ./bank
import ./shown_reward { ShownPayout }
import ./state { State }

// `seen` is what the moderator was told that closing would pay.
export mutation close(
  user: User,
  edit db: State,
  now: Now,
  id: Int,
  seen: Seen<List<ShownPayout>>,
) {
  access.check_may_close(db, user, now, id)
  seen.check_unchanged(
    shown_reward.payouts(db, id),
    message: "The payouts have changed since you saw them. Take another look.",
  )

  bank.close(edit db, id, user.id, now)
}
