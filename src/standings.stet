// What each member has done on the board.
import calls
import fields
import server/backend { User }
import ./access
import ./account
import ./questions { QuestionLink }
import ./state { State }

pub data Standing { id: Text, name: Text, won: Int, rewarded_answers: Int, answers: Int }

pub Standing is fields.Fields

pub data AnswerLink { question: QuestionLink, number: Int, won: Int }
pub data Profile { standing: Standing, answers: List<AnswerLink>, questions: List<QuestionLink> }

// Everyone who has joined, by name.
export query list(_: User, db: State) -> List<Standing> {
  db.purses.all()
    .keys()
    .map(id => standing(db, id, answers_by(db, id)))
    .sorted_by(it => it.name[..])
}

export query profile(user: User, db: State, id: Text) -> Profile {
  if not db.has_joined(id) { fail calls.not_found("There's no such member.") }

  answers = answers_by(db, id)
  asked = access.listed_questions(db, user).filter(question => question.author_id == id)
  Profile {
    standing: standing(db, id, answers),
    answers: answers.sorted_by(answer => -answer.won),
    questions: asked.map(question => questions.link(db, question.id)).reversed(),
  }
}

fn answers_by(db: State, author_id: Str) -> List<AnswerLink> {
  db.answers
    .all_with_key(it => it.author, author_id)
    .keys()
    .map(((question_id, number)) => AnswerLink {
      question: questions.link(db, question_id),
      number,
      won: db.reward(question_id).won_by(number),
    })
}

fn standing(db: State, id: Str, answers: [AnswerLink]) -> Standing {
  Standing {
    id,
    name: account.name_of(db, id),
    won: answers.sum(answer => answer.won),
    rewarded_answers: answers.count(answer => answer.won > 0),
    answers: answers.size,
  }
}
