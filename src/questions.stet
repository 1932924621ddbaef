// Asking a question, and rewording it.
import calls { Edit }
import server/backend { Now, User }
import ./access
import ./names
import ./posts { Question, Wording }
import ./state { State }
import ./topics

pub data QuestionLink { id: Int, title: Text }

// For a list. Like the board, it shows a hidden question's stand-in even to those who may read it.
pub fn link(db: State, id: Int) -> QuestionLink {
  QuestionLink { id, title: access.public_title(db, id) }
}

// Returns the new question's id.
export mutation ask(user: User, edit db: State, now: Now, wording: Wording) -> Int {
  access.check_daily_limit(db, user, now)
  tidied = topics.tidied(wording)
  check_title(tidied.title)
  id = db.questions.size() + 1
  db.questions.insert(id, Question { author_id: user.id, asked_at: now, wording: tidied })
  id
}

export mutation reword(
  user: User,
  edit db: State,
  now: Now,
  id: Int,
  change: Edit<Wording>,
) -> Wording {
  saved = access.question(db, user, id, :reword)
  wording = topics.tidied(change.over(saved.wording))
  if wording.title != saved.wording.title { check_title(wording.title) }
  if wording != saved.wording {
    db.questions.put(id, Question { ..saved, wording, edited_at: now })
  }

  wording
}

// `Title` can't say this, since older titles have to load.
fn check_title(title: Str) {
  if not names.shows_something(title) {
    fail calls.invalid("Enter a question that can be seen.", field: "title")
  }
}
