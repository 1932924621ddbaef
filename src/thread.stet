// All that a question's screen shows.
import server/backend { User }
import ./access
import ./account { Member }
import ./posts { Wording }
import ./state { State }

pub data Thread { id: Int, author: Member, asked_at: Moment, wording: Wording }

export query get(user: User, db: State, id: Int) -> Thread {
  question = access.question(db, user, id)
  Thread {
    id,
    author: account.member(db, question.author_id),
    asked_at: question.asked_at,
    wording: question.wording,
  }
}
