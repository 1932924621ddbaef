// Closing a question, once it has had its two weeks.
import calls { Seen }
import server/backend { Tx, User }
import ./access
import ./bank
import ./notice_rules
import ./notify
import ./rules
import ./shown_reward { ShownPayout }
import ./state { State }

// `seen` is what the moderator was told that closing would pay.
export mutation close(
  user: User,
  edit db: State,
  edit tx: Tx,
  id: Int,
  seen: Seen<List<ShownPayout>>,
) {
  // These rules are too long a proof for this change, unless they're taken one at a time here.
  claim if succeeds and rules.purses_follow_the_board(old db, db, tx) returns it { it }
  claim if succeeds and notice_rules.events_are_told(old db, db, tx) returns it { it }

  access.check_may_close(db, user, tx.now, id)
  seen.check_unchanged(
    shown_reward.payouts(db, id),
    message: "The payouts have changed since you saw them. Take another look.",
  )

  bank.close(edit db, id, user.id, tx.now)
  notify.of_closing(edit db, edit tx, id)
}
