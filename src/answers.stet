// Answering a question.
import server/backend { Now, User }
import ./access
import ./posts { Answer, AnswerText }
import ./state { State }

export mutation add(user: User, edit db: State, now: Now, question_id: Int, text: AnswerText) {
  _ = access.question(db, user, question_id, :answer)
  number = db.answers.count_under(question_id) + 1
  db.answers.insert((question_id, number), Answer { author_id: user.id, written_at: now, text })
}
