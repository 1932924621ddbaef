// The rules on how points move between purses and the board, and on the statements that say so.
import server/saved_state { Checks, Tx }
import ../../share/terms { starting_purse }
import ../ledger { Entry }
import ../reward { Payout, Reward }
import ../state { State }
import ./pledging { added_awards }

pub fn check(before: State, after: State, edit tx: Tx) {
  kept_spending_to_owners =
    tx.keeps_rule("nobody spends someone else's points", only_own_purse_shrinks(before, after, tx))
  proved require kept_spending_to_owners

  kept_old_lines_unchanged = tx.keeps_rule(
    "a statement's lines never change",
    after.ledger.all_old_rows(before.ledger, _ => false),
  )
  proved require kept_old_lines_unchanged

  kept_purses_with_the_board = tx.keeps_rule(
    "a purse moves by what the board records for its owner",
    purses_follow_the_board(before, after, tx),
  )
  proved require kept_purses_with_the_board

  kept_new_lines_true = tx.keeps_rule(
    "each line of a statement says what happened",
    lines_say_what_happened(before, after, tx),
  )
  proved require kept_new_lines_true
}

pub fn check_invariants(before: State, after: State, edit checks: Checks) {
  kept_total_of_points =
    checks.keeps_rule("no point is created or lost", points_are_conserved(before, after))
  proved require kept_total_of_points

  kept_statements_adding_up =
    checks.keeps_rule("a statement adds up to its purse", statements_add_up(before, after))
  proved require kept_statements_adding_up
}

// ## Purses

fn only_own_purse_shrinks(before: State, after: State, tx: Tx) -> Bool {
  after.purses.all_changes(before.purses, (id, old_purse, new_purse) => {
    new_purse is some(points) and (id == tx.user_id or points >= (old_purse else 0))
  })
}

// This looks at each purse that changed, and at each that should have. It holds a purse's whole
// movement to one reward, so paying out two questions takes two changes.
pub fn purses_follow_the_board(before: State, after: State, tx: Tx) -> Bool {
  no_reward_changed = after.rewards.all_changes(before.rewards, (_, _, _) => false)
  if no_reward_changed { return after.purses.all_old_rows(before.purses, _ => false) }

  after.rewards.all_changes(before.rewards, (question_id, _, _) => {
    (was, now) = (before.reward(question_id), after.reward(question_id))
    payouts = now.closing?.payouts else []
    after.purses.all_changes(before.purses, (id, _, _) => is_square(before, after, was, now, id))
      and is_square(before, after, was, now, tx.user_id)
      and added_awards(was, now).all(award => is_square(before, after, was, now, award.winner_id))
      and payouts.all(payout => is_square(before, after, was, now, payout.member_id))
  })
}

// Whether a member's purse has moved by just what a reward has come to record for them.
fn is_square(before: State, after: State, was: Reward, now: Reward, member_id: Str) -> Bool {
  Int(after.purse(member_id)) - before.purse(member_id)
    == net_winnings(now, member_id) - net_winnings(was, member_id)
}

// What a question has paid a member, less what they've pledged to it.
fn net_winnings(reward: Reward, member_id: Str) -> Int {
  won = reward.awards.sum(award => if award.winner_id == member_id { award.points } else { 0 })
  given = reward.awards.sum(award => if award.backer_id == member_id { award.points } else { 0 })
  paid = reward.closing?.payouts.sum(it => if it.member_id == member_id { it.points } else { 0 })
  won + (paid else 0) - given - reward.pledge_of(member_id)
}

// A new purse brings its starting points, and every other change adds up to nothing.
fn points_are_conserved(before: State, after: State) -> Bool {
  after.purses.total_change(before.purses, gain)
      + after.rewards.total_change(before.rewards, reward => reward.held())
    == 0
}

// How far a purse is above what it began with.
pub fn gain(purse: Size) -> Int { Int(purse) - starting_purse }

// ## Statements

// A statement's totals of what was won and given go by each line's reason.
fn lines_say_what_happened(before: State, after: State, tx: Tx) -> Bool {
  after.ledger.all_changes(before.ledger, (_, _, new_entry) => {
    new_entry is some(entry) and entry.at == tx.now and has_just_happened(before, after, entry)
  })
}

fn has_just_happened(before: State, after: State, entry: Entry) -> Bool {
  (member_id, points) = (entry.member_id, entry.points)
  id = entry.question_id else return entry.reason is :joined and not before.purses.has(member_id)
  match entry.reason {
    :joined => false
    :pledged => points < 0
      and points == before.reward(id).pledge_of(member_id) - after.reward(id).pledge_of(member_id)
    :awarded => added_awards(before.reward(id), after.reward(id))
      .any(award => award.winner_id == member_id and award.points == points)
    :shared | :returned => closing_paid(after, id, entry) and not closing_paid(before, id, entry)
  }
}

// A closing can have a line for each of many backers, so this doesn't copy the reward.
fn closing_paid(db: State, question_id: Int, entry: Entry) -> Bool {
  db.rewards.read(question_id, reward => {
    reward.closing is some(closing) and is_for_a_payout(entry, closing.payouts)
  }) else false
}

pub fn is_for_a_payout(entry: Entry, payouts: [Payout]) -> Bool {
  payouts.any(payout => {
    payout.member_id == entry.member_id
      and payout.points == entry.points
      and entry.reason == if payout.answer is none { :returned } else { :shared }
  })
}

fn statements_add_up(before: State, after: State) -> Bool {
  after.ledger.totals_match(
    before.ledger,
    key: entry => entry.member_id,
    amount: entry => entry.points,
    totals: after.purses,
    totals_before: before.purses,
    total: points => points,
  )
}
