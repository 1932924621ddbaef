// Reminding backers of their undecided pledges, before a closing can decide for them.
import tasks
import server/jobs
import server/saved_state { Tx }
import ./notify
import ./posts { Question }
import ./rules/notices as notice_rules
import ./state { database, State }

// Gives each question its reminder when that's due, until the server stops.
pub fn run() {
  jobs.when_due(database, db => db.questions.times(it => it.reminder), remind)
}

fn remind(edit db: State, edit tx: Tx, question_id: Int) {
  // This rule is too long a proof for this change, unless it's taken by itself here.
  claim if notice_rules.events_are_told(old db, db, tx) returns it { it }

  saved = db.questions.get(question_id) else panic("a question is never removed")
  if saved.is_reminded or tx.now < saved.reminder_time() { return }
  db.questions.put(question_id, Question { ..saved, is_reminded: true })
  notify.of_reminder(edit db, edit tx, question_id)
}

// Waits for those that fell due while the server was down. It gives up after ten minutes, so that
// one that keeps failing doesn't hold up the caller for good.
pub fn wait_for_overdue() {
  started_at = Clock.now()
  for _ in 0..600 {
    overdue = database.state().questions
      .all_by(it => it.reminder.index)
      .through(started_at)
      .limit(1)
      .count()
    if overdue == 0 { return }
    if tasks.sleep(1s) is not :woke { return }
  }
}
