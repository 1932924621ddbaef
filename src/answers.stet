// Writing an answer, and rewording it.
import calls { Edit }
import server/backend { Now, Tx, User }
import ./access
import ./notify
import ./posts { Answer, AnswerText }
import ./state { State }

export mutation add(user: User, edit db: State, edit tx: Tx, question_id: Int, text: AnswerText) {
  _ = access.question(db, user, question_id, :answer)
  access.check_daily_limit(db, user, tx.now)
  number = db.answers.count_under(question_id) + 1
  db.answers.insert((question_id, number), Answer { author_id: user.id, written_at: tx.now, text })
  notify.of_answer(edit db, edit tx, question_id, number)
}

export mutation reword(
  user: User,
  edit db: State,
  now: Now,
  question_id: Int,
  number: Int,
  change: Edit<AnswerText>,
) -> AnswerText {
  saved = access.answer(db, user, question_id, number, :reword)
  text = change.over(saved.text)
  if text != saved.text {
    db.answers.put((question_id, number), Answer { ..saved, text, edited_at: now })
  }

  text
}
