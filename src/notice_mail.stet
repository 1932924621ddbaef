// Mailing members their unread notices each day. A job only names its member, and each try writes
// the mail afresh. So it covers all that's waiting by then, and shows nothing that's since hidden.
import error
import logging
import smtp
import tasks
import zone
import server/jobs
import server/mail
import server/saved_state { Tx }
import ./digest { Digest }
import ./mail_settings { Mailer }
import ./reminders
import ./state { database, State }

data Mails {}

Mails is jobs.Queue { name = "notice mails" }

// The morning's mails are queued in batches, since other changes wait for each. A job holds the id
// of the last member before its batch.
data Batches {}

Batches is jobs.Queue { name = "notice mail batches" }

const batch_size = 200

// The mail goes as soon as the relay is back, however long it was down.
const keep_trying = jobs.Options { give_up: :not_ever }

// Sends the mails until the server stops. `account_mail.send_links` logs what's wrong with the
// settings.
pub fn run() {
  mailer = mail_settings.mailer() catch _ { return }
  reminders.wait_for_overdue()  // so that the one mail after an outage has them
  _ = tasks.all(
    () => jobs.daily(database, "mail notices", zone.Zone.new_utc(), begin_morning, hour: 8),
    () => Batches {}.run(
      database,
      :exact,
      _ => (),
      (db, tx, after, _) => queue_batch(db, edit tx, after),
    ),
    () => send_queued(mailer),
  )
}

// The first tries wait, so that a morning that the server missed is queued before them. Otherwise a
// mail from before the outage could be refused for good, and then be queued again at once.
fn send_queued(mailer: Mailer) {
  ready_at = Clock.monotonic() + 10s
  Mails {}.run(database, :one_peer, job => {
    _ = tasks.sleep(max(0s, ready_at - Clock.monotonic()))
    send(mailer, job.value)
  }, mark_mailed, keep_trying)
}

fn begin_morning(edit _db: State, edit tx: Tx) { Batches {}.add(edit tx, "", "") }

fn queue_batch(db: State, edit tx: Tx, after: Str) {
  ids = db.purses.all().after(after).limit(batch_size).keys()
  for id in ids {
    has_news = db.notices.count_by(it => it.unmailed, id) > 0 and not db.mail_off.has(id)
    if has_news and Mails {}.count_for(tx, id) == 0 { Mails {}.add(edit tx, id, id) }
  }

  if ids.size == batch_size { Batches {}.add(edit tx, "", ids[batch_size - 1]) }
}

// Returns the ids of the notices that the mail covered. If this fails, it's called again later.
fn send(mailer: Mailer, member_id: Str) -> List<Text> {
  ids = database.state().notices.all_with_key(it => it.unmailed, member_id).keys().map(key => key.1)
  written = current_digest(member_id, ids, mailer.site_url) else return []
  message = mailer.mail_to(address_of(member_id), written.subject, written.text)

  // A relay can take minutes, so the mail is only completed if it's still the right one.
  verdict = mail.try_send_smtp_if(mailer.relay, "", message, confirm: () => {
    current_digest(member_id, ids, mailer.site_url) == written
  })

  // This ends the job and leaves its notices unmailed, so the next morning queues another.
  if verdict is :give_up(refusal, _) {
    logging.warn("a mail of notices was refused for good, and waits for 08:00 UTC: {refusal}")
    return []
  }

  jobs.require_sent(verdict)
  written.covered
}

fn current_digest(member_id: Str, ids: [Text], site_url: Href) -> Digest? {
  member = try database.members().get(member_id)
  digest.of(database.state(), member, ids, site_url)
}

fn address_of(member_id: Str) -> smtp.Address {
  smtp.Address.parse_international(database.members().get(member_id)?.name else "")
    else fail jobs.give_up(error.other("the account's address can't be mailed"))
}

// A notice has gone if its comment was deleted meanwhile.
fn mark_mailed(edit db: State, edit _tx: Tx, member_id: Text, ids: List<Text>) {
  for id in ids {
    _ = db.notices.update((member_id, id), notice => { notice.is_mailed = true })
  }
}
