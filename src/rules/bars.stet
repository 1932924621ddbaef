// The rules on what bars a moderator from closing a question: that it goes on record, and that the
// record then stops them. ../bars.stet says why.
import server/saved_state { Tx }
import server/store
import ../state { State }

pub fn check(before: State, after: State, edit tx: Tx) {
  kept_hidings_on_record =
    tx.keeps_rule("a hiding is put down to whoever did it", hidings_are_recorded(before, after, tx))
  proved require kept_hidings_on_record

  kept_restorings_on_record = tx.keeps_rule(
    "a moderator who restores their own answer is on record, unless they hid it",
    restorings_are_recorded(before, after, tx),
  )
  proved require kept_restorings_on_record

  kept_disablings_on_record = tx.keeps_rule(
    "a disabling stays on record, under whoever did it",
    disablers_stay_on_record(before, after, tx),
  )
  proved require kept_disablings_on_record

  kept_bar_for_a_stake = tx.keeps_rule(
    "no moderator closes a question in which they have a stake and have hidden a post or disabled a backer",
    hiders_and_disablers_close_only_without_a_stake(before, after),
  )
  proved require kept_bar_for_a_stake

  kept_bar_for_restoring = tx.keeps_rule(
    "no moderator closes a question in which they have restored their own answer",
    restorers_do_not_close(before, after),
  )
  proved require kept_bar_for_restoring
}

// ## The records

type Record = store.Table<(Int, Text), ()>

// No row is removed, and none is added in someone else's name.
fn only_gains_own_rows(was: Record, now: Record, tx: Tx) -> Bool {
  now.all_changes(was, (key, old_row, _) => old_row is none and key.1 == tx.user_id)
}

// A post names its hider until it's restored, but a row of `hiders` stays for good.
fn hidings_are_recorded(before: State, after: State, tx: Tx) -> Bool {
  after.questions.all_changes(
    before.questions,
    (id, _, _) => question_hider_is_right(before, after, tx, id),
  )
    and after.hidden_questions.all_changes(
      before.hidden_questions,
      (id, _, _) => question_hider_is_right(before, after, tx, id),
    )
    and after.answers.all_changes(
      before.answers,
      (key, _, _) => answer_hider_is_right(before, after, tx, key),
    )
    and after.hidden_answers.all_changes(
      before.hidden_answers,
      (key, _, _) => answer_hider_is_right(before, after, tx, key),
    )
    and only_gains_own_rows(before.hiders, after.hiders, tx)
}

fn question_hider_is_right(before: State, after: State, tx: Tx, id: Int) -> Bool {
  question = after.questions.get(id) else return false
  match (before.hidden_questions.has(id), after.hidden_questions.has(id)) {
    (false, true) => question.hidden_by == tx.user_id and after.hiders.has((id, tx.user_id))
    (true, false) => question.hidden_by is none
    else => question.hidden_by == before.questions.get(id)?.hidden_by
  }
}

fn answer_hider_is_right(before: State, after: State, tx: Tx, key: (Int, Int)) -> Bool {
  answer = after.answers.get(key) else return false
  match (before.hidden_answers.has(key), after.hidden_answers.has(key)) {
    (false, true) => answer.hidden_by == tx.user_id
      and (answer.author_id == tx.user_id or after.hiders.has((key.0, tx.user_id)))
    (true, false) => answer.hidden_by is none
    else => answer.hidden_by == before.answers.get(key)?.hidden_by
  }
}

// Each restoring that counts goes on record, and a change that has none leaves the record alone.
fn restorings_are_recorded(before: State, after: State, tx: Tx) -> Bool {
  none_counts = after.hidden_answers.all_changes(before.hidden_answers, (key, _, _) => {
    not counts_as_restoring(before, after, tx, key)
  })

  if none_counts {
    return after.restorers.all_changes(before.restorers, (_, _, _) => false)
  }

  only_gains_own_rows(before.restorers, after.restorers, tx)
    and after.hidden_answers.all_changes(before.hidden_answers, (key, _, _) => {
      not counts_as_restoring(before, after, tx, key) or after.restorers.has((key.0, tx.user_id))
    })
}

// A hiding from before the names were kept counts as nobody's, and so not as the restorer's own.
fn counts_as_restoring(before: State, after: State, tx: Tx, key: (Int, Int)) -> Bool {
  not after.hidden_answers.has(key)
    and before.answers.get(key) is some(answer)
    and answer.author_id == tx.user_id
    and answer.hidden_by != tx.user_id
}

// A rule can't see that an account has just been disabled, so `people.set_disabled` claims that.
fn disablers_stay_on_record(before: State, after: State, tx: Tx) -> Bool {
  only_gains_own_rows(before.disablers, after.disablers, tx)
}

// ## What they stop

// A closing leaves the undecided pledges as they were, so `after` still shows who had one.
fn hiders_and_disablers_close_only_without_a_stake(before: State, after: State) -> Bool {
  after.rewards.all_changes(before.rewards, (id, _, _) => {
    reward = after.reward(id)
    closer_id = reward.closing?.moderator_id else return true
    has_stake = reward.undecided.has(closer_id) or after.answerers(id).has(closer_id)
    not (has_stake and (after.hiders.has((id, closer_id)) or after.disablers.has((id, closer_id))))
  })
}

fn restorers_do_not_close(before: State, after: State) -> Bool {
  after.rewards.all_changes(before.rewards, (id, _, _) => {
    closer_id = after.reward(id).closing?.moderator_id else return true
    not after.restorers.has((id, closer_id))
  })
}
