// The rules on when a question closes, and what that pays. bars.stet says which moderators can't.
import server/saved_state { Tx }
import ../../share/terms { two_weeks }
import ../roles
import ../state { State }

pub fn check(before: State, after: State, edit tx: Tx) {
  kept_closings_due = tx.keeps_rule(
    "only a moderator closes a question, and only after two weeks",
    closings_are_due(before, after, tx),
  )
  proved require kept_closings_due

  kept_hidden_answers_unpaid = tx.keeps_rule(
    "closing pays nothing to a hidden answer",
    closings_pay_no_hidden_answer(before, after),
  )
  proved require kept_hidden_answers_unpaid

  kept_payouts_to_the_division = tx.keeps_rule(
    "closing pays what the division says",
    closings_follow_the_division(before, after),
  )
  proved require kept_payouts_to_the_division

  kept_closings_final = tx.keeps_rule(
    "a closed question takes no more pledges, awards or answers",
    closed_is_final(before, after),
  )
  proved require kept_closings_final
}

fn closings_are_due(before: State, after: State, tx: Tx) -> Bool {
  after.rewards.all_changes(before.rewards, (id, _, _) => {
    closing = after.reward(id).closing else return true
    closing.moderator_id == tx.user_id
      and closing.at == tx.now
      and roles.can_moderate(tx.role)
      and after.questions.get(id) is some(question)
      and tx.now >= question.asked_at + two_weeks
  })
}

fn closings_pay_no_hidden_answer(before: State, after: State) -> Bool {
  after.rewards.all_changes(before.rewards, (id, _, _) => {
    closing = after.reward(id).closing else return true
    closing.payouts.all(payout => {
      number = payout.answer else return true
      payout.points == 0 or not before.hidden_answers.has((id, number))
    })
  })
}

// The claims on `Reward.payouts` say what that is.
fn closings_follow_the_division(before: State, after: State) -> Bool {
  after.rewards.all_changes(before.rewards, (id, _, _) => {
    closing = after.reward(id).closing else return true
    closing.left_out == before.hidden_numbers(id)
      and closing.payouts == before.reward(id).payouts(before.answerers(id), closing.left_out)
  })
}

fn closed_is_final(before: State, after: State) -> Bool {
  after.rewards.all_old_rows(before.rewards, reward => reward.is_open())
    and after.answers.all_changes(
      before.answers,
      (key, _, _) => before.answers.has(key) or before.reward(key.0).is_open(),
    )
}
