// The rules on hiding a post, and on what a hidden one shows and takes. bars.stet has those on
// recording who hid it.
import server/saved_state { Checks, Tx }
import ../posts
import ../roles
import ../state { State }
import ./pledging { added_awards }
import ./posting { answer_words, question_words }

pub fn check(before: State, after: State, edit tx: Tx) {
  kept_hiding_to_moderators = tx.keeps_rule(
    "only a moderator hides or restores a post",
    only_moderators_hide(before, after, tx),
  )
  proved require kept_hiding_to_moderators

  kept_additions_to_shown_posts = tx.keeps_rule(
    "a hidden or missing post takes nothing new",
    additions_need_a_shown_post(before, after),
  )
  proved require kept_additions_to_shown_posts
}

pub fn check_invariants(before: State, after: State, edit checks: Checks) {
  kept_stand_ins_showing = checks.keeps_rule(
    "a hidden post shows only its stand-in",
    hidden_posts_show_stand_ins(before, after),
  )
  proved require kept_stand_ins_showing
}

fn only_moderators_hide(before: State, after: State, tx: Tx) -> Bool {
  after.hidden_questions.all_changes(before.hidden_questions, (id, _, _) => {
    roles.can_moderate(tx.role) and question_words(after, id) == question_words(before, id)
  })
    and after.hidden_answers.all_changes(before.hidden_answers, (key, _, _) => {
      roles.can_moderate(tx.role) and answer_words(after, key) == answer_words(before, key)
    })
}

// A question that doesn't exist can't be closed, so a pledge to one would never come back.
fn additions_need_a_shown_post(before: State, after: State) -> Bool {
  after.rewards.all_changes(before.rewards, (id, _, _) => {
    (was, now) = (before.reward(id), after.reward(id))
    (now.pot <= was.pot or shows_question(after, id))
      and added_awards(was, now).all(award => shows_answer(after, (id, award.answer)))
  })
    and after.answers.all_changes(before.answers, (key, old_answer, _) => {
      old_answer is not none or shows_question(after, key.0)
    })
    and after.comments.all_changes(before.comments, (key, _, new_comment) => {
      comment = new_comment else return true
      if not shows_question(after, key.0) { return false }
      number = comment.answer else return true
      shows_answer(after, (key.0, number))
    })
}

fn shows_question(db: State, id: Int) -> Bool {
  db.questions.has(id) and not db.hidden_questions.has(id)
}

fn shows_answer(db: State, key: (Int, Int)) -> Bool {
  db.answers.has(key) and not db.hidden_answers.has(key)
}

// Every member can read a post's own row, and the other rules ignore that while it's hidden.
// A proof starts from any rows at all, so a post that already broke this rule is let off.
fn hidden_posts_show_stand_ins(before: State, after: State) -> Bool {
  after.questions.all_changes(before.questions, (id, _, _) => {
    question_is_masked(after, id) or not question_is_masked(before, id)
  })
    and after.answers.all_changes(before.answers, (key, _, _) => {
      answer_is_masked(after, key) or not answer_is_masked(before, key)
    })
    and after.hidden_questions.all_changes(before.hidden_questions, (id, _, _) => {
      question_is_masked(after, id)
    })
    and after.hidden_answers.all_changes(before.hidden_answers, (key, _, _) => {
      answer_is_masked(after, key)
    })
}

fn question_is_masked(db: State, id: Int) -> Bool {
  not db.hidden_questions.has(id) or db.questions.get(id)?.wording == posts.question_stand_in
}

fn answer_is_masked(db: State, key: (Int, Int)) -> Bool {
  not db.hidden_answers.has(key) or db.answers.get(key)?.text == posts.answer_stand_in
}
