// Closing a question, once it has had its two weeks.
import calls { Seen }
import server/backend { Tx, User }
import ./access
import ./bank
import ./notify
import ./shown_reward { ShownPayout }
import ./state { State }

// `seen` is what the moderator was told that closing would pay.
export mutation close(
  user: User,
  edit db: State,
  edit tx: Tx,
  id: Int,
  seen: Seen<List<ShownPayout>>,
) {
  access.check_may_close(db, user, tx.now, id)
  seen.check_unchanged(
    shown_reward.payouts(db, id),
    message: "The payouts have changed since you saw them. Take another look.",
  )

  bank.close(edit db, id, user.id, tx.now)
  notify.of_closing(edit db, edit tx, id)
}
