// Short remarks under a question or an answer.
import server/backend { Tx, User }
import ./access
import ./account { Member }
import ./notify
import ./posts { Comment, CommentText }
import ./state { State }

pub data ShownComment {
  key id: Text,
  answer: Int?,
  author: Member,
  written_at: Moment,
  text: Text,
  may_delete: Bool,
}

// All that have been made on a question and its answers, from the oldest to the newest.
export query list(user: User, db: State, question_id: Int) -> List<ShownComment> {
  access.comments(db, user, question_id).map(((key, comment)) => ShownComment {
    id: key.1,
    answer: comment.answer,
    author: account.member(db, comment.author_id),
    written_at: comment.written_at,
    text: comment.text,
    may_delete: access.may_delete_comment(user, comment),
  })
}

export mutation add(
  user: User,
  edit db: State,
  edit tx: Tx,
  question_id: Int,
  answer: Int?,
  text: CommentText,
) {
  _ = access.question(db, user, question_id, :comment)
  if answer is some(number) { _ = access.answer(db, user, question_id, number, :comment) }
  access.check_daily_limit(db, user, tx.now)

  comment = Comment { answer, author_id: user.id, written_at: tx.now, text }
  id = tx.new_id()
  db.comments.insert((question_id, id), comment)
  notify.of_comment(edit db, edit tx, question_id, answer, id)
}

// A comment can't be edited, so its id is enough to say what the person saw.
export mutation delete(user: User, edit db: State, question_id: Int, id: Text) {
  access.check_may_delete_comment(db, user, question_id, id)
  db.comments.remove((question_id, id))
  notify.withdraw_comment(edit db, question_id, id)
}
