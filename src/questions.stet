// Asking a question.
import server/backend { Tx }
import ./posts { Question, Wording }
import ./state { State }
import ./topics

// Returns the new question's id.
export mutation ask(edit db: State, edit tx: Tx, wording: Wording) -> Int {
  id = db.questions.size() + 1
  db.questions.insert(id, Question {
    author_id: tx.user_id,
    asked_at: tx.now,
    wording: topics.tidied(wording),
  })

  id
}
