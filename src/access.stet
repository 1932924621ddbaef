// Who may see and do what. Queries and mutations get their rows from these functions, and don't
// test the user themselves.
import calls
import server/backend { User }
import ./posts { Question }
import ./state { State }

// Every member may read every question.
pub fn question(db: State, _user: User, id: Int) -> Question {
  db.questions.get(id) else fail calls.not_found("There's no such question.")
}
