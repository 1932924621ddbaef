// Who may see and do what. Queries and mutations get their rows from these functions, and don't
// test the user themselves. The screens ask them too, and so offer only what would be allowed.
import calls
import server/backend { Staff, User }
import server/members { Member, Members }
import server/private_rows
import ../share/terms { max_answers_each, max_comments_each, max_daily_posts, two_weeks }
import ./bars
import ./ledger { Entry }
import ./notice { Notice }
import ./posts { Answer, Comment, Hidden, Listing, Question, Wording }
import ./roles { Role }
import ./state { State }

const closed: Literal = "This question has been closed."
const only_moderators_close: Literal = "Only a moderator can close a question."

// ## Accounts

pub fn is_moderator(user: User) -> Bool { roles.can_moderate(user.role) }
pub fn is_admin(user: User) -> Bool { user.role >= Role.admin.rank() }

// Staff can change those of a lower rank, and admins can also demote or disable each other. Nobody
// can change their own account, so an admin is always left. This is what the screen offers, and
// Stet's `members.as_staff` holds each change to it.
pub fn may_change_account(staff: Staff, account: Member) -> Bool {
  account.role < staff.role
    or (account.role == staff.role and staff.role >= Role.admin.rank() and account.id != staff.id)
}

pub fn check_may_invite(staff: Staff, role: Role) { check_at_least(staff, role.invited_by()) }
pub fn check_may_give_roles(staff: Staff) { check_at_least(staff, :admin) }

fn check_at_least(staff: Staff, least: Role) {
  if staff.role < least.rank() { fail calls.forbidden("You aren't allowed to do that.") }
}

// Whether the invitation of someone who has yet to join couldn't be sent now.
pub fn has_lapsed_invitation(db: State, accounts: Members, invitee: Member) -> Bool {
  inviter_id = db.inviters.get(invitee.id) else return false
  inviter = accounts.get(inviter_id) else panic("an account that has joined is never removed")
  inviter.disabled or inviter.role < roles.with_rank(invitee.role).invited_by().rank()
}

// ## Posting

// The screens don't ask this, so a form stays, and keeps what was typed for the next day.
pub fn check_daily_limit(db: State, user: User, now: Moment) {
  if db.posts_today(user.id, now) >= max_daily_posts {
    fail calls.forbidden(
      "You've posted {max_daily_posts} times today. Try again after midnight UTC."
    )
  }
}

// ## Questions

// The questions on this user's board, from the oldest to the newest. A hidden one stays there for
// its author, and for the moderators, who still have to close it.
pub fn listed_questions(db: State, user: User) -> List<Listing> {
  var listed = db.questions.all().map(row => row.read(saved => saved.listing(row.key())))
  listed.retain(listing => {
    hidden = db.hidden_questions.get(listing.id) else return true
    hidden_words(user, hidden) is not none
  })

  listed
}

pub type QuestionAction = read | comment | answer | pledge | reword | hide

// Returns the question if `user` may do `action` to it. Otherwise the page shows why they may not.
pub fn question(db: State, user: User, id: Int, action: QuestionAction) -> Question {
  saved = db.questions.get(id) else fail calls.not_found("There's no such question.")
  if question_refusal(db, user, id, action) is some(reason) { fail calls.forbidden(reason) }
  saved
}

pub fn question_actions(db: State, user: User, id: Int) -> List<QuestionAction> {
  QuestionAction.all.filter(action => question_refusal(db, user, id, action) is none)
}

// The first arm that fits gives the reason, and none means that they may.
fn question_refusal(db: State, user: User, id: Int, action: QuestionAction) -> Literal? {
  reward = db.reward(id)
  match action {
    :hide if not roles.can_moderate(user.role) => "Only a moderator can hide a question."
    :comment | :answer | :pledge | :reword if db.hidden_questions.has(id) =>
      "A moderator has hidden this question."
    :answer | :pledge | :reword if not reward.is_open() => closed
    :answer if db.answer_count_by(id, user.id) >= max_answers_each =>
      "You've written as many answers to this question as one member may."
    :comment if db.comment_count_by(id, user.id) >= max_comments_each =>
      "You've made as many comments here as one member may."
    :reword if db.questions.get(id)?.author_id != user.id => "That isn't your question."
    :reword if involves_others(db, user, id) =>
      "Others have backed or answered this question, so it can't be changed."
    :read | :comment | :answer | :pledge | :reword | :hide => none
  }
}

fn involves_others(db: State, user: User, id: Int) -> Bool {
  (db.reward(id).backers() + db.answerers(id)).any(member_id => member_id != user.id)
}

// ## Closing

pub fn check_may_close(db: State, user: User, now: Moment, id: Int) {
  claim succeeds
    == (db.questions.row(id) is some(saved)
      and now >= saved.asked_at + two_weeks
      and roles.can_moderate(user.role)
      and db.reward(id).closing is none
      and db.restorers.row((id, user.id)) is none
      and ((db.hiders.row((id, user.id)) is none and db.disablers.row((id, user.id)) is none)
        or not (db.reward(id).undecided.has(user.id) or db.answerers(id).has(user.id))))

  if closing_refusal(db, user, now, id) is some(reason) { fail calls.forbidden(reason) }
}

pub fn closing_refusal(db: State, user: User, now: Moment, id: Int) -> Literal? {
  saved = question(db, user, id, :read)
  if not roles.can_moderate(user.role) { return only_moderators_close }
  if not db.reward(id).is_open() { return closed }
  if now < saved.closes_from() { return "A question stays open for at least two weeks." }
  closing_bar(db, user, id)
}

pub fn check_may_close_all(user: User) {
  claim succeeds == roles.can_moderate(user.role)

  if not roles.can_moderate(user.role) { fail calls.forbidden(only_moderators_close) }
}

pub fn may_close_any(db: State, user: User, now: Moment, listed: [Listing]) -> Bool {
  roles.can_moderate(user.role) and listed.any(it => closing_refusal(db, user, now, it.id) is none)
}

// Why another moderator has to close an open question.
pub fn closing_bar(db: State, user: User, id: Int) -> Literal? {
  if not roles.can_moderate(user.role) or not db.is_open(id) { return none }
  bars.against(db, id, user.id).map(bar => bar.reason())
}

// ## Answers

// A question's answers, from the earliest to the latest. Every member may read them.
pub fn answers(db: State, _user: User, question_id: Int) -> List<Answer> {
  db.answers.all().under(question_id).values()
}

pub type AnswerAction = read | comment | award | reword | hide

// Returns the answer if `user` may do `action` to it.
pub fn answer(
  db: State,
  user: User,
  question_id: Int,
  number: Int,
  action: AnswerAction,
) -> Answer {
  saved = db.answers.get((question_id, number)) else fail calls.not_found("There's no such answer.")
  if answer_refusal(db, user, question_id, number, action) is some(reason) {
    fail calls.forbidden(reason)
  }

  saved
}

pub fn answer_actions(db: State, user: User, question_id: Int, number: Int) -> List<AnswerAction> {
  AnswerAction.all.filter(action => answer_refusal(db, user, question_id, number, action) is none)
}

fn answer_refusal(
  db: State,
  user: User,
  question_id: Int,
  number: Int,
  action: AnswerAction,
) -> Literal? {
  reward = db.reward(question_id)
  is_author = db.answers.get((question_id, number))?.author_id == user.id
  match action {
    :hide if not roles.can_moderate(user.role) => "Only a moderator can hide an answer."
    :comment | :award | :reword if db.hidden_answers.has((question_id, number)) =>
      "A moderator has hidden this answer."
    :award | :reword if not reward.is_open() => closed
    :award if is_author => "You can't award points to your own answer."
    :award if not reward.undecided.has(user.id) => "You have no undecided pledge on this question."
    :reword if not is_author => "That isn't your answer."
    :reword if reward.is_rewarded(number) =>
      "This answer has been rewarded, so it can't be changed."
    :read | :comment | :award | :reword | :hide => none
  }
}

// ## Hidden posts

// A hidden post's words, or none if this user may not read them.
pub fn hidden_words<T>(user: User, hidden: Hidden<T>) -> read T? {
  from hidden
  claim if result is not none { hidden.owner == user.id or roles.can_moderate(user.role) }

  words_if_allowed(user.id, user.role, hidden)
}

fn words_if_allowed<T>(reader_id: Str, role: Int, hidden: Hidden<T>) -> read T? {
  from hidden

  if hidden.owner != reader_id and not roles.can_moderate(role) { return none }
  hidden.read(private_rows.read_as(hidden.owner))?.words
}

// ## Titles

// What every member may see, which is the stand-in while the question is hidden.
pub fn public_title(db: State, id: Int) -> Text {
  db.questions.read(id, saved => Text(saved.wording.title))
    else panic("a question is never removed")
}

// A question's title, as this user may see it.
pub fn title(db: State, user: User, id: Int) -> Text {
  claim result == db.questions.row(id)?.wording.title
    or db.hidden_questions.row(id)?.owner == user.id
    or roles.can_moderate(user.role)

  title_as_read(db, id, hidden => hidden_words(user, hidden).map(words => Text(words.title)))
}

// The same for the account that a mail goes to, since a job has no user.
pub fn title_in_mail(db: State, to: Member, id: Int) -> Text {
  claim result == db.questions.row(id)?.wording.title
    or db.hidden_questions.row(id)?.owner == to.id
    or roles.can_moderate(to.role)

  title_as_read(db, id, hidden => {
    words_if_allowed(to.id, to.role, hidden).map(words => Text(words.title))
  })
}

// The caller does the reading, since main.stet lets only two functions look at a hidden post.
fn title_as_read(db: State, id: Int, read_hidden: pure fn(Hidden<Wording>) -> Text?) -> Text {
  hidden = db.hidden_questions.get(id) else return public_title(db, id)
  read_hidden(hidden) else public_title(db, id)
}

// ## Comments

// Every member may read them.
pub fn comments(db: State, _user: User, question_id: Int) -> List<((Int, Text), Comment)> {
  db.comments.all().under(question_id).to_list()
}

pub fn may_delete_comment(user: User, saved: Comment) -> Bool {
  saved.author_id == user.id or roles.can_moderate(user.role)
}

pub fn check_may_delete_comment(db: State, user: User, question_id: Int, id: Str) {
  saved = db.comments.get((question_id, id))
    else fail calls.not_found("That comment has already been deleted.")
  if not may_delete_comment(user, saved) { fail calls.forbidden("That isn't your comment.") }
}

// ## Statements

// From the oldest to the newest.
pub fn own_entries(db: State, user: User) -> List<Entry> {
  db.ledger.all_with_key(it => it.member, user.id).values()
}

// ## Notices

pub fn notice(db: State, user: User, id: Str) -> Notice {
  claim if succeeds { db.notices.row((user.id, id)) == result }

  if db.notices.get((user.id, id)) is some(saved) and not db.leaves_out(user.id, saved) {
    return saved
  }

  fail calls.not_found("There's no such notice.")
}

// Those in the user's list, from the newest to the oldest.
pub fn notice_ids(db: State, user: User) -> List<Text> {
  var ids = List<Text>()
  for row in db.notices.all().under(user.id).reversed() {
    if not row.read(saved => db.leaves_out(user.id, saved)) { ids.push(row.key().1) }
  }

  ids
}

pub data UnreadIds { shown: List<Text> = [], left_out: List<Text> = [] }

pub fn unread_notices(db: State, user: User) -> UnreadIds {
  var ids = UnreadIds {}
  for row in db.notices.all_with_key(it => it.unread, user.id) {
    if row.read(saved => db.leaves_out(user.id, saved)) {
      ids.left_out.push(row.key().1)
    } else {
      ids.shown.push(row.key().1)
    }
  }

  ids
}

// Returns the notice if a mail to this account may cover it now.
pub fn notice_to_mail(db: State, to: Member, id: Str) -> Notice? {
  claim if result is some(found) {
    db.notices.row((to.id, id)) == found
      and not (found.is_read or found.is_mailed or to.disabled)
      and db.mail_off.row(to.id) is none
  }

  if to.disabled or db.mail_off.has(to.id) { return none }
  saved = try db.notices.get((to.id, id))
  if saved.is_read or saved.is_mailed or db.leaves_out(to.id, saved) { none } else { saved }
}
