// The rules that every change has to keep. Each compares the State before a change with the State
// after it. state.stet names them, and has them proved.
import server/saved_state { Tx }
import ./roles
import ./state { State }

pub fn names_are_their_own(before: State, after: State, tx: Tx) -> Bool {
  roles.can_moderate(tx.role)
    or after.names.all_changes(before.names, (id, _, _) => id == tx.user_id)
}

pub fn questions_keep_their_origin(before: State, after: State, tx: Tx) -> Bool {
  after.questions.all_changes(before.questions, (_, old_question, new_question) => {
    question = new_question else return false
    question.author_id == (old_question?.author_id else tx.user_id)
      and question.asked_at == (old_question?.asked_at else tx.now)
  })
}
