// The rules on notices. They find each event from what has changed, and so without notify.stet.
import server/saved_state { Tx }
import ../../share/terms { two_weeks }
import ../notice { Event, Notice }
import ../reward { Payout, paid_for_answers }
import ../state { State }
import ./pledging { added_awards }

pub fn check(before: State, after: State, edit tx: Tx) {
  kept_reminders_to_one = tx.keeps_rule(
    "a question's reminder comes once, and not early",
    reminders_come_once(before, after, tx),
  )
  proved require kept_reminders_to_one

  kept_events_told = tx.keeps_rule(
    "each event gives one true notice to each member that it names",
    events_are_told(before, after, tx),
  )
  proved require kept_events_told

  kept_notices_to_events =
    tx.keeps_rule("nothing but an event gives a notice", notices_have_an_event(before, after))
  proved require kept_notices_to_events

  kept_marking_to_members = tx.keeps_rule(
    "only its member marks a notice read, and what it says never changes",
    only_its_member_marks_a_notice(before, after, tx),
  )
  proved require kept_marking_to_members

  kept_notices_from_removal = tx.keeps_rule(
    "a notice is removed with its comment, and only then",
    notices_go_only_with_their_comment(before, after),
  )
  proved require kept_notices_from_removal

  kept_mail_choice_their_own = tx.keeps_rule(
    "only its member turns mail on or off",
    after.mail_off.all_changes(before.mail_off, (id, _, _) => id == tx.user_id),
  )
  proved require kept_mail_choice_their_own
}

// ## Each event is told

// A change can hold only one of these events, since all of its new notices have to be of that one.
pub fn events_are_told(before: State, after: State, tx: Tx) -> Bool {
  answers_are_told(before, after, tx)
    and comments_are_told(before, after, tx)
    and awards_are_told(before, after, tx)
    and hidings_are_told(before, after, tx)
    and reminders_are_told(before, after, tx)
    and closings_are_told(before, after, tx)
}

fn answers_are_told(before: State, after: State, tx: Tx) -> Bool {
  after.answers.all_changes(before.answers, (key, old_answer, _) => {
    if old_answer is not none { return true }
    (id, number) = key
    asker_id = after.author_of(id, none) else return false
    named = [asker_id] + after.reward(id).backers()
    tells_just(before, after, tx, id, named, (_, event) => event == :answered(number, tx.user_id))
  })
}

fn comments_are_told(before: State, after: State, tx: Tx) -> Bool {
  after.comments.all_changes(before.comments, (key, _, new_comment) => {
    comment = new_comment else return true
    author_id = after.author_of(key.0, comment.answer) else return false
    named = [author_id] + after.commenters(key.0, comment.answer)
    tells_just(before, after, tx, key.0, named, (_, event) => {
      event == :commented(comment.answer, comment.author_id, key.1)
    })
  })
}

fn awards_are_told(before: State, after: State, tx: Tx) -> Bool {
  after.rewards.all_changes(before.rewards, (id, _, _) => {
    added_awards(before.reward(id), after.reward(id)).all(award => {
      tells_just(before, after, tx, id, [award.winner_id], (_, event) => {
        event == :awarded(award.answer, award.backer_id, award.points)
      })
    })
  })
}

fn hidings_are_told(before: State, after: State, tx: Tx) -> Bool {
  after.hidden_questions.all_changes(before.hidden_questions, (id, was, _) => {
    was is not none or tells_of_hiding(before, after, tx, id, none)
  })
    and after.hidden_answers.all_changes(before.hidden_answers, (key, was, _) => {
      was is not none or tells_of_hiding(before, after, tx, key.0, key.1)
    })
}

fn tells_of_hiding(before: State, after: State, tx: Tx, id: Int, answer: Int?) -> Bool {
  author_id = after.author_of(id, answer) else return false
  tells_just(before, after, tx, id, [author_id], (_, event) => event == :hidden(answer, tx.user_id))
}

fn reminders_are_told(before: State, after: State, tx: Tx) -> Bool {
  after.questions.all_changes(before.questions, (id, _, _) => {
    if is_reminded(before, id) or not is_reminded(after, id) { return true }
    reward = after.reward(id)
    named = if reward.is_open() { reward.undecided.keys() } else { List<Text>() }
    tells_just(before, after, tx, id, named, (member_id, event) => {
      event is :reminder(points) and points == reward.undecided.get(member_id)
    })
  })
}

fn closings_are_told(before: State, after: State, tx: Tx) -> Bool {
  after.rewards.all_changes(before.rewards, (id, _, _) => {
    after.reward(id).is_open() or tells_of_closing(before, after, tx, id)
  })
}

// The figures also have to account for what the closing added to the member's purse.
fn tells_of_closing(before: State, after: State, tx: Tx, id: Int) -> Bool {
  reward = after.reward(id)
  closing = reward.closing else return false
  asker_id = after.author_of(id, none) else return false
  named = [asker_id] + reward.backers() + after.answerers(id)
  tells_just(before, after, tx, id, named, (member_id, event) => {
    event is :closed(share, divided, returned)
      and share == shared_to(closing.payouts, member_id)
      and share + returned == Int(after.purse(member_id)) - before.purse(member_id)
      and divided + returned == reward.pledge_of(member_id)
  })
}

fn shared_to(payouts: [Payout], member_id: Str) -> Int {
  claim result == paid_for_answers(payouts, member_id)

  payouts.sum(it => if it.member_id == member_id and it.answer is not none { it.points } else { 0 })
}

// Whether each of the `named`, apart from whoever made the change, has gained one notice that
// `is_true` of them, and nothing else has happened to any notice.
fn tells_just(
  before: State,
  after: State,
  tx: Tx,
  question_id: Int,
  named: [Text],
  is_true: fn(Str, Event) -> Bool,
) -> Bool {
  members = Set.of(named)
  members.all(id => {
    id == tx.user_id or after.notices.count_under(id) == before.notices.count_under(id) + 1
  })
    and after.notices.all_changes(before.notices, (key, old_notice, new_notice) => {
      old_notice is none
        and new_notice is some(notice)
        and key.0 != tx.user_id
        and members.has(key.0)
        and notice == Notice { question_id, at: tx.now, event: notice.event }
        and is_true(key.0, notice.event)
    })
}

// ## Nothing else is

// If there was an event, `events_are_told` says who gets a notice of it, and what that says.
fn notices_have_an_event(before: State, after: State) -> Bool {
  after.notices.all_changes(before.notices, (_, old_notice, new_notice) => {
    old_notice is not none
      or (new_notice is some(notice) and has_just_happened(before, after, notice))
  })
}

fn has_just_happened(before: State, after: State, notice: Notice) -> Bool {
  progress(after, notice.question_id, notice.event)
    > progress(before, notice.question_id, notice.event)
}

// A number that this event raises.
fn progress(db: State, id: Int, event: Event) -> Int {
  has_happened = match event {
    :answered(number, _) => db.answers.has((id, number))
    :commented(_, _, comment_id) => db.comments.has((id, comment_id))
    :awarded(_, _, _) => return db.rewards.read(id, reward => reward.awards.size) else 0
    :hidden(none, _) => db.hidden_questions.has(id)
    :hidden(some(number), _) => db.hidden_answers.has((id, number))
    :reminder(_) => is_reminded(db, id)
    :closed(_, _, _) => db.rewards.read(id, reward => not reward.is_open()) else false
  }

  if has_happened { 1 } else { 0 }
}

fn is_reminded(db: State, id: Int) -> Bool {
  db.questions.read(id, it => it.is_reminded) else false
}

// The 48 hours are written out, and aren't `terms.reminder_lead`. The code goes by that, so a slip
// there would move the reminder and this rule together.
fn reminders_come_once(before: State, after: State, tx: Tx) -> Bool {
  after.questions.all_changes(before.questions, (id, _, new_question) => {
    question = new_question else return false
    if is_reminded(before, id) { return question.is_reminded }
    not question.is_reminded or tx.now + 48h >= question.asked_at + two_weeks
  })
}

// ## Once it's given

fn only_its_member_marks_a_notice(before: State, after: State, tx: Tx) -> Bool {
  after.notices.all_changes(before.notices, (key, old_notice, new_notice) => {
    was = old_notice else return true
    now = new_notice else return true
    now == Notice { ..was, is_read: now.is_read, is_mailed: now.is_mailed }
      and (now.is_read == was.is_read or (now.is_read and key.0 == tx.user_id))
      and (now.is_mailed or not was.is_mailed)
  })
}

fn notices_go_only_with_their_comment(before: State, after: State) -> Bool {
  after.notices.all_changes(before.notices, (_, old_notice, new_notice) => {
    was = old_notice else return true
    new_notice is not none
      or (was.event is :commented(_, _, id) and not after.comments.has((was.question_id, id)))
  })
    and after.comments.all_changes(before.comments, (key, _, new_comment) => {
      new_comment is not none or after.notices.count_by(it => it.comment, key) == 0
    })
}
