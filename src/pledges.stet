// Backing a question with points.
import calls { Seen }
import server/backend { Now, User }
import ../share/terms { in_points }
import ./access
import ./bank
import ./posts { Wording }
import ./reward { Amount }
import ./state { State }

export mutation add(
  user: User,
  edit db: State,
  now: Now,
  question_id: Int,
  seen: Seen<Wording>,
  points: Amount,
) {
  spec was = (old db).reward(question_id)
  claim succeeds
    == ((old db).questions.row(question_id)?.wording == seen.value
      and (old db).hidden_questions.row(question_id) is none
      and was.closing is none
      and points <= (old db).purse(user.id))
  claim if succeeds {
    db.reward(question_id).pledge_of(user.id) == was.pledge_of(user.id) + points
  }

  question = access.question(db, user, question_id, :pledge)
  seen.check_unchanged(
    question.wording,
    message: "The question has changed since you saw it. Take another look.",
  )

  purse = db.purse(user.id)
  if points > purse {
    fail calls.invalid("You have only {in_points(purse)} in your purse.", field: "points")
  }

  bank.pledge(edit db, user.id, question_id, points, now)
}
