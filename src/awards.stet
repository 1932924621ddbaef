// A backer's choice of the answer that helped them.
import calls { Seen }
import server/backend { Tx, User }
import ./access
import ./bank
import ./notify
import ./reward { Award }
import ./state { State }

// What the backer was looking at. They may since have added to their pledge in another tab.
pub data Choice { question_id: Int, answer: Int, text: Text, points: Int }

export mutation give(user: User, edit db: State, edit tx: Tx, seen: Seen<Choice>) {
  spec choice = seen.value
  spec key = (choice.question_id, choice.answer)
  spec was = (old db).reward(choice.question_id)
  claim succeeds
    == ((old db).answers.row(key) is some(chosen)
      and chosen.author_id != user.id
      and chosen.text == choice.text
      and (old db).hidden_answers.row(key) is none
      and was.closing is none
      and was.undecided.get(user.id) == choice.points)
  claim if succeeds {
    awards = db.reward(choice.question_id).awards
    awards.size == was.awards.size + 1 and awards.last()?.answer == choice.answer
  }

  (question_id, number) = (seen.value.question_id, seen.value.answer)
  answer = access.answer(db, user, question_id, number, :award)
  points = db.reward(question_id).pledge_of(user.id)
  seen.check_unchanged(
    Choice { question_id, answer: number, text: answer.text, points },
    message: "That answer or your pledge has changed since you saw it. Take another look.",
  )

  award = Award { backer_id: user.id, answer: number, winner_id: answer.author_id, points }
  bank.pay_award(edit db, question_id, award, tx.now)
  notify.of_award(edit db, edit tx, question_id, award)
}
