// Closing a question, once it has had its two weeks.
import calls { Seen }
import server/backend { Now, Tx, User }
import ./access
import ./bank
import ./board { Search }
import ./notify
import ./rules/notices as notice_rules
import ./rules/purses as purse_rules
import ./shown_reward { ShownPayout }
import ./state { State }

// `seen` is what the moderator was told that closing would pay.
export mutation close(
  user: User,
  edit db: State,
  edit tx: Tx,
  id: Int,
  seen: Seen<List<ShownPayout>>,
) {
  // These rules are too long a proof for this change, unless they're taken one at a time here.
  claim if succeeds and purse_rules.purses_follow_the_board(old db, db, tx) returns it { it }
  claim if succeeds and notice_rules.events_are_told(old db, db, tx) returns it { it }

  access.check_may_close(db, user, tx.now, id)
  seen.check_unchanged(
    shown_reward.payouts(db, id),
    message: "The payouts have changed since you saw them. Take another look.",
  )

  bank.close(edit db, id, user.id, tx.now)
  notify.of_closing(edit db, edit tx, id)
}

// ## Close all
// The page sends a call for each question that its moderator confirmed. So each closing is a change
// of its own, which is saved once and whole, and which holds up the board no more than any other.

pub data DueQuestion { id: Int, payouts: List<ShownPayout> }

// `barred` counts the other questions on the tab, which another moderator has to close.
pub data Due { questions: List<DueQuestion>, barred: Int }

// What the moderator is asked to confirm.
export query due(user: User, db: State, now: Now, search: Search, topic: Text) -> Due {
  access.check_may_close_all(user)
  on_tab = board.due_ids(db, user, now, search, topic)
  ids = on_tab.filter(id => access.closing_refusal(db, user, now, id) is none)
  Due {
    questions: ids.map(id => DueQuestion { id, payouts: shown_reward.payouts(db, id) }),
    barred: on_tab.size - ids.size,
  }
}

pub type Outcome = closed | already_closed | left_open

// Like `close`, but it's no error if the question has changed since it was confirmed.
export mutation close_confirmed(
  user: User,
  edit db: State,
  edit tx: Tx,
  confirmed: DueQuestion,
) -> Outcome {
  // Nothing is paid twice, or without the moderator being told.
  claim if succeeds {
    (result is :already_closed) == not (old db).reward(confirmed.id).is_open()
  }

  claim if succeeds and result is not :closed { identical(db, old db) }

  // It closes only the question that was confirmed, and only if that would still pay the same.
  claim if succeeds and result is :closed {
    db.reward(confirmed.id).closing?.moderator_id == user.id
      and db.rewards.differs_only_at(old db.rewards, confirmed.id)
      and shown_reward.payouts(old db, confirmed.id) == confirmed.payouts
  }

  access.check_may_close_all(user)
  id = confirmed.id
  if not db.reward(id).is_open() { return :already_closed }
  if access.closing_refusal(db, user, tx.now, id) is not none { return :left_open }
  if shown_reward.payouts(db, id) != confirmed.payouts { return :left_open }
  close(user, edit db, edit tx, id, Seen.of(confirmed.payouts))
  :closed
}
