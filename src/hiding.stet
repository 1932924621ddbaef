// A moderator's way to deal with spam or abuse. A post can't be deleted, since points may depend on
// it. So its words move to a private table, where no search or list can come across them, and a
// stand-in takes their place.
import server/backend { Staff, Tx, User }
import ./access
import ./bars
import ./notify
import ./posts { Answer, Hidden, Question, answer_stand_in, question_stand_in }
import ./state { State }

export mutation set_question(staff: Staff, edit db: State, edit tx: Tx, id: Int, is_hidden: Bool) {
  user = User.of_staff(staff)
  saved = access.question(db, user, id, :hide)
  if is_hidden and not db.hidden_questions.has(id) {
    db.hidden_questions.insert(id, posts.hidden(saved.author_id, saved.wording))
    db.questions.put(id, Question { ..saved, wording: question_stand_in, hidden_by: tx.user_id })
    bars.record_hiding_question(edit db, tx.user_id, id)
    notify.of_hiding(edit db, edit tx, id, none)
  } else if not is_hidden and db.hidden_questions.get(id) is some(hidden) {
    wording = original_words(user, hidden, saved.author_id)
    db.questions.put(id, Question { ..saved, wording, hidden_by: none })
    db.hidden_questions.remove(id)
  }
}

export mutation set_answer(
  staff: Staff,
  edit db: State,
  edit tx: Tx,
  question_id: Int,
  number: Int,
  is_hidden: Bool,
) {
  user = User.of_staff(staff)
  key = (question_id, number)
  saved = access.answer(db, user, question_id, number, :hide)
  if is_hidden and not db.hidden_answers.has(key) {
    db.hidden_answers.insert(key, posts.hidden(saved.author_id, saved.text))
    db.answers.put(key, Answer { ..saved, text: answer_stand_in, hidden_by: tx.user_id })
    bars.record_hiding_answer(edit db, tx.user_id, question_id, saved)
    notify.of_hiding(edit db, edit tx, question_id, number)
  } else if not is_hidden and db.hidden_answers.get(key) is some(hidden) {
    text = original_words(user, hidden, saved.author_id)
    db.answers.put(key, Answer { ..saved, text, hidden_by: none })
    db.hidden_answers.remove(key)
    bars.record_restoring(edit db, tx.user_id, question_id, saved)
  }
}

fn original_words<T: Copy + Owned>(moderator: User, hidden: Hidden<T>, author_id: Str) -> T {
  require hidden.owner == author_id

  access.hidden_words(moderator, hidden) else panic("a moderator may read every hidden post")
}
