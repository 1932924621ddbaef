// What a backer does.
import calls
import server/backend { Now, User }
import ../share/terms { in_points }
import ./access
import ./bank
import ./reward { Amount }
import ./state { State }

export mutation add(user: User, edit db: State, now: Now, question_id: Int, points: Amount) {
  _ = access.question(db, user, question_id, :pledge)
  purse = db.purse(user.id)
  if points > purse {
    fail calls.invalid("You have only {in_points(purse)} in your purse.", field: "points")
  }

  bank.pledge(edit db, user.id, question_id, points, now)
}
