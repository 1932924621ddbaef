// Who may see and do what. Queries and mutations get their rows from these functions, and don't
// test the user themselves. The screens ask them too, and so offer only what would be allowed.
import calls
import server/backend { User }
import ./posts { Answer, Question }
import ./state { State }

// ## Questions

// Every member may read every question.
pub fn question(db: State, _user: User, id: Int) -> Question {
  db.questions.get(id) else fail calls.not_found("There's no such question.")
}

// ## Answers

// A question's answers, from the earliest to the latest. Every member may read them.
pub fn answers(db: State, _user: User, question_id: Int) -> List<Answer> {
  db.answers.all().under(question_id).values()
}
