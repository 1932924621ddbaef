// Reminding backers of their undecided pledges, before a closing can decide for them.
import server/jobs
import server/saved_state { Tx }
import ./notify
import ./posts { Question }
import ./state { database, State }

// Gives each question its reminder when that's due, until the server stops.
pub fn run() {
  jobs.when_due(database, db => db.questions.times(it => it.reminder), remind)
}

fn remind(edit db: State, edit tx: Tx, question_id: Int) {
  saved = db.questions.get(question_id) else panic("a question is never removed")
  if saved.is_reminded or tx.now < saved.reminder_time() { return }
  db.questions.put(question_id, Question { ..saved, is_reminded: true })
  notify.of_reminder(edit db, edit tx, question_id)
}
