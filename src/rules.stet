// The rules that every change has to keep. Each compares the State before a change with the State
// after it. state.stet names them, and has them proved.
import server/saved_state { Tx }
import ../share/terms { starting_purse }
import ./ledger { Entry }
import ./names
import ./posts { AnswerText }
import ./reward { Award, Payout, Reward }
import ./roles
import ./rules/naming
import ./rules/pledging { added_awards }
import ./rules/posting { answer_words, question_words }
import ./state { State }

pub fn only_moderators_hide(before: State, after: State, tx: Tx) -> Bool {
  after.hidden_questions.all_changes(before.hidden_questions, (id, _, _) => {
    roles.can_moderate(tx.role) and question_words(after, id) == question_words(before, id)
  })
    and after.hidden_answers.all_changes(before.hidden_answers, (key, _, _) => {
      roles.can_moderate(tx.role) and answer_words(after, key) == answer_words(before, key)
    })
}

// A post names its hider until it's restored, but a row of `hiders` stays for good.
pub fn hidings_are_recorded(before: State, after: State, tx: Tx) -> Bool {
  after.questions.all_changes(
    before.questions,
    (id, _, _) => question_hider_is_right(before, after, tx, id),
  )
    and after.hidden_questions.all_changes(
      before.hidden_questions,
      (id, _, _) => question_hider_is_right(before, after, tx, id),
    )
    and after.answers.all_changes(
      before.answers,
      (key, _, _) => answer_hider_is_right(before, after, tx, key),
    )
    and after.hidden_answers.all_changes(
      before.hidden_answers,
      (key, _, _) => answer_hider_is_right(before, after, tx, key),
    )
    and after.hiders.all_changes(
      before.hiders,
      (key, old_row, _) => old_row is none and key.1 == tx.user_id,
    )
}

fn question_hider_is_right(before: State, after: State, tx: Tx, id: Int) -> Bool {
  question = after.questions.get(id) else return false
  match (before.hidden_questions.has(id), after.hidden_questions.has(id)) {
    (false, true) => question.hidden_by == tx.user_id and after.hiders.has((id, tx.user_id))
    (true, false) => question.hidden_by is none
    else => question.hidden_by == before.questions.get(id)?.hidden_by
  }
}

fn answer_hider_is_right(before: State, after: State, tx: Tx, key: (Int, Int)) -> Bool {
  answer = after.answers.get(key) else return false
  match (before.hidden_answers.has(key), after.hidden_answers.has(key)) {
    (false, true) => answer.hidden_by == tx.user_id
      and (answer.author_id == tx.user_id or after.hiders.has((key.0, tx.user_id)))
    (true, false) => answer.hidden_by is none
    else => answer.hidden_by == before.answers.get(key)?.hidden_by
  }
}

// A hiding from before the names were kept counts as nobody's, and so not as the restorer's own.
pub fn restorings_are_recorded(before: State, after: State, tx: Tx) -> Bool {
  none_counts = after.hidden_answers.all_changes(before.hidden_answers, (key, _, _) => {
    not counts_as_restoring(before, after, tx, key)
  })

  after.hidden_answers.all_changes(before.hidden_answers, (key, _, _) => {
    not counts_as_restoring(before, after, tx, key) or after.restorers.has((key.0, tx.user_id))
  })
    and after.restorers.all_changes(before.restorers, (key, old_row, _) => {
      old_row is none and key.1 == tx.user_id and not none_counts
    })
}

fn counts_as_restoring(before: State, after: State, tx: Tx, key: (Int, Int)) -> Bool {
  not after.hidden_answers.has(key)
    and before.answers.get(key) is some(answer)
    and answer.author_id == tx.user_id
    and answer.hidden_by != tx.user_id
}

// A rule can't see that an account has just been disabled, so `people.set_disabled` claims that.
pub fn disablers_stay_on_record(before: State, after: State, tx: Tx) -> Bool {
  after.disablers.all_changes(
    before.disablers,
    (key, old_row, _) => old_row is none and key.1 == tx.user_id,
  )
}

// Every member can read a post's own row, and the rules above ignore that while it's hidden.
// A proof starts from any rows at all, so a post that already broke this rule is let off.
pub fn hidden_posts_show_stand_ins(before: State, after: State) -> Bool {
  after.questions.all_changes(before.questions, (id, _, _) => {
    question_is_masked(after, id) or not question_is_masked(before, id)
  })
    and after.answers.all_changes(before.answers, (key, _, _) => {
      answer_is_masked(after, key) or not answer_is_masked(before, key)
    })
    and after.hidden_questions.all_changes(before.hidden_questions, (id, _, _) => {
      question_is_masked(after, id)
    })
    and after.hidden_answers.all_changes(before.hidden_answers, (key, _, _) => {
      answer_is_masked(after, key)
    })
}

fn question_is_masked(db: State, id: Int) -> Bool {
  not db.hidden_questions.has(id) or db.questions.get(id)?.wording == posts.question_stand_in
}

fn answer_is_masked(db: State, key: (Int, Int)) -> Bool {
  not db.hidden_answers.has(key) or db.answers.get(key)?.text == posts.answer_stand_in
}

// A question that doesn't exist can't be closed, so a pledge to one would never come back.
pub fn additions_need_a_shown_post(before: State, after: State) -> Bool {
  after.rewards.all_changes(before.rewards, (id, _, _) => {
    (was, now) = (before.reward(id), after.reward(id))
    (now.pot <= was.pot or shows_question(after, id))
      and added_awards(was, now).all(award => shows_answer(after, (id, award.answer)))
  })
    and after.answers.all_changes(before.answers, (key, old_answer, _) => {
      old_answer is not none or shows_question(after, key.0)
    })
    and after.comments.all_changes(before.comments, (key, _, new_comment) => {
      comment = new_comment else return true
      if not shows_question(after, key.0) { return false }
      number = comment.answer else return true
      shows_answer(after, (key.0, number))
    })
}

fn shows_question(db: State, id: Int) -> Bool {
  db.questions.has(id) and not db.hidden_questions.has(id)
}

fn shows_answer(db: State, key: (Int, Int)) -> Bool {
  db.answers.has(key) and not db.hidden_answers.has(key)
}

pub fn only_own_purse_shrinks(before: State, after: State, tx: Tx) -> Bool {
  after.purses.all_changes(before.purses, (id, old_purse, new_purse) => {
    new_purse is some(points) and (id == tx.user_id or points >= (old_purse else 0))
  })
}

// A closing leaves the undecided pledges as they were, so `after` still shows who had one.
pub fn closers_are_impartial(before: State, after: State) -> Bool {
  after.rewards.all_changes(before.rewards, (id, _, _) => {
    reward = after.reward(id)
    closer_id = reward.closing?.moderator_id else return true
    has_stake = reward.undecided.has(closer_id) or after.answerers(id).has(closer_id)
    not (has_stake and (after.hiders.has((id, closer_id)) or after.disablers.has((id, closer_id))))
  })
}

pub fn restorers_do_not_close(before: State, after: State) -> Bool {
  after.rewards.all_changes(before.rewards, (id, _, _) => {
    closer_id = after.reward(id).closing?.moderator_id else return true
    not after.restorers.has((id, closer_id))
  })
}

// This looks at each purse that changed, and at each that should have. It holds a purse's whole
// movement to one reward, so paying out two questions takes two changes.
pub fn purses_follow_the_board(before: State, after: State, tx: Tx) -> Bool {
  no_reward_changed = after.rewards.all_changes(before.rewards, (_, _, _) => false)
  if no_reward_changed { return after.purses.all_old_rows(before.purses, _ => false) }

  after.rewards.all_changes(before.rewards, (question_id, _, _) => {
    (was, now) = (before.reward(question_id), after.reward(question_id))
    payouts = now.closing?.payouts else []
    after.purses.all_changes(before.purses, (id, _, _) => is_square(before, after, was, now, id))
      and is_square(before, after, was, now, tx.user_id)
      and added_awards(was, now).all(award => is_square(before, after, was, now, award.winner_id))
      and payouts.all(payout => is_square(before, after, was, now, payout.member_id))
  })
}

// Whether a member's purse has moved by just what a reward has come to record for them.
fn is_square(before: State, after: State, was: Reward, now: Reward, member_id: Str) -> Bool {
  Int(after.purse(member_id)) - before.purse(member_id)
    == net_winnings(now, member_id) - net_winnings(was, member_id)
}

// What a question has paid a member, less what they've pledged to it.
fn net_winnings(reward: Reward, member_id: Str) -> Int {
  won = reward.awards.sum(award => if award.winner_id == member_id { award.points } else { 0 })
  given = reward.awards.sum(award => if award.backer_id == member_id { award.points } else { 0 })
  paid = reward.closing?.payouts.sum(it => if it.member_id == member_id { it.points } else { 0 })
  won + (paid else 0) - given - reward.pledge_of(member_id)
}

// A statement's totals of what was won and given go by each line's reason.
pub fn lines_say_what_happened(before: State, after: State, tx: Tx) -> Bool {
  after.ledger.all_changes(before.ledger, (_, _, new_entry) => {
    new_entry is some(entry) and entry.at == tx.now and has_just_happened(before, after, entry)
  })
}

fn has_just_happened(before: State, after: State, entry: Entry) -> Bool {
  (member_id, points) = (entry.member_id, entry.points)
  id = entry.question_id else return entry.reason is :joined and not before.purses.has(member_id)
  match entry.reason {
    :joined => false
    :pledged => points < 0
      and points == before.reward(id).pledge_of(member_id) - after.reward(id).pledge_of(member_id)
    :awarded => added_awards(before.reward(id), after.reward(id))
      .any(award => award.winner_id == member_id and award.points == points)
    :shared | :returned => closing_paid(after, id, entry) and not closing_paid(before, id, entry)
  }
}

// A closing can have a line for each of many backers, so this doesn't copy the reward.
fn closing_paid(db: State, question_id: Int, entry: Entry) -> Bool {
  db.rewards.read(question_id, reward => {
    reward.closing is some(closing) and is_for_a_payout(entry, closing.payouts)
  }) else false
}

pub fn is_for_a_payout(entry: Entry, payouts: [Payout]) -> Bool {
  payouts.any(payout => {
    payout.member_id == entry.member_id
      and payout.points == entry.points
      and entry.reason == if payout.answer is none { :returned } else { :shared }
  })
}

// How far a purse is above what it began with.
pub fn gain(purse: Size) -> Int { Int(purse) - starting_purse }

// A new purse brings its starting points, and every other change adds up to nothing.
pub fn points_are_conserved(before: State, after: State) -> Bool {
  after.purses.total_change(before.purses, gain)
      + after.rewards.total_change(before.rewards, reward => reward.held())
    == 0
}

pub fn statements_add_up(before: State, after: State) -> Bool {
  after.ledger.totals_match(
    before.ledger,
    key: entry => entry.member_id,
    amount: entry => entry.points,
    totals: after.purses,
    totals_before: before.purses,
    total: points => points,
  )
}
