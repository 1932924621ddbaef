// All that a question's screen shows.
import server/backend { Now, User }
import ./access { AnswerAction, QuestionAction }
import ./account { Member }
import ./posts { AnswerText, Hidden, Wording }
import ./shown_reward { ShownReward }
import ./state { State }

// A hidden post is `restricted` for those who may still read it, and `withheld` from the rest.
pub type Visibility = public | restricted | withheld

pub data Thread {
  id: Int,
  author: Member,
  asked_at: Moment,
  edited_at: Moment?,
  wording: Wording,
  visibility: Visibility,
  hidden_by: Member?,
  answers: List<ShownAnswer>,
  reward: ShownReward,
  closes_from: Moment,
  is_due: Bool,
  may: List<QuestionAction>,
  may_close: Bool,
  closing_bar: Text?,  // Why this moderator has to leave the closing to another.
}

pub data ShownAnswer {
  key number: Int,
  author: Member,
  written_at: Moment,
  edited_at: Moment?,
  text: AnswerText,
  visibility: Visibility,
  hidden_by: Member?,
  won: Int,
  may: List<AnswerAction>,
}

export query get(user: User, db: State, now: Now, id: Int) -> Thread {
  question = access.question(db, user, id, :read)
  (wording, visibility) = shown_words(user, db.hidden_questions.get(id), question.wording)
  Thread {
    id,
    author: account.member(db, question.author_id),
    asked_at: question.asked_at,
    edited_at: question.edited_at,
    wording,
    visibility,
    hidden_by: question.hidden_by.map(hider_id => account.member(db, hider_id)),
    answers: shown_answers(db, user, id),
    reward: shown_reward.of(db, user, id),
    closes_from: question.closes_from(),
    is_due: now >= question.closes_from(),
    may: access.question_actions(db, user, id),
    may_close: access.closing_refusal(db, user, now, id) is none,
    closing_bar: access.closing_bar(db, user, id).map(reason => Text(reason)),
  }
}

fn shown_answers(db: State, user: User, id: Int) -> List<ShownAnswer> {
  reward = db.reward(id)
  var shown = List<ShownAnswer>()
  for i, answer in access.answers(db, user, id) {
    number = i + 1
    (text, visibility) = shown_words(user, db.hidden_answers.get((id, number)), answer.text)
    shown.push(ShownAnswer {
      number,
      author: account.member(db, answer.author_id),
      written_at: answer.written_at,
      edited_at: answer.edited_at,
      text,
      visibility,
      hidden_by: answer.hidden_by.map(hider_id => account.member(db, hider_id)),
      won: reward.won_by(number),
      may: access.answer_actions(db, user, id, number),
    })
  }

  shown
}

// What this user is shown of a post, and why. `public` is what its own row says.
fn shown_words<T: Copy + Owned>(user: User, hidden: Hidden<T>?, public: T) -> (T, Visibility) {
  row = hidden else return (public, :public)
  if access.hidden_words(user, row) is some(words) {
    (words, :restricted)
  } else {
    (public, :withheld)
  }
}
