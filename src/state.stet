// What the server saves. Rows are held in memory, and each change is synced to a log on disk before
// the reply is sent. The rules that it follows are in rules/, with a file for each topic.
import time
import server/members
import server/saved_state
import server/store
import ./ledger { Entry, EntryIndexes }
import ./names { NameIndexes }
import ./notice { Notice, NoticeIndexes }
import ./posts {
  Answer, AnswerIndexes, AnswerText, Comment, CommentIndexes, Hidden, Question, QuestionIndexes,
  Wording,
}
import ./reward { Reward }
import ./roles { Role }
import ./rules/bars
import ./rules/closing
import ./rules/hiding
import ./rules/joining
import ./rules/naming
import ./rules/notices
import ./rules/pledging
import ./rules/posting
import ./rules/purses

// ## The tables

// A form shows the message that follows each `where`.
pub type UserName = Text
  where not it.is_blank() and it.char_count() <= 100, "Enter a name of up to 100 characters."

pub type State {
  // By user id. Show these to others, and not email addresses.
  pub names: store.Table<Text, UserName, store.InMemory, NameIndexes> = store.Table(),

  // By an invitee's id, whoever last sent their invitation or set its role. An invitation from
  // before this was kept has no row.
  pub inviters: store.Table<Text, Text> = store.Table(),

  // By id, counting from 1.
  pub questions: store.Table<Int, Question, store.InMemory, QuestionIndexes> = store.Table(),

  // By the question's id and the answer's number, which counts from 1 for each question.
  pub answers: store.Table<(Int, Int), Answer, store.InMemory, AnswerIndexes> = store.Table(),

  // By the question's id and the comment's.
  pub comments: store.Table<(Int, Text), Comment, store.InMemory, CommentIndexes> = store.Table(),

  // The words of each post that a moderator has hidden, under that post's key.
  pub hidden_questions: store.Table<Int, Hidden<Wording>> = store.Table(),
  pub hidden_answers: store.Table<(Int, Int), Hidden<AnswerText>> = store.Table(),

  // A question's id, and a moderator who is on record there. bars.stet says for what.
  pub hiders: store.Table<(Int, Text), ()> = store.Table(),
  pub restorers: store.Table<(Int, Text), ()> = store.Table(),
  pub disablers: store.Table<(Int, Text), ()> = store.Table(),

  pub purses: store.Table<Text, Size> = store.Table(),    // by user id. A Size can't be negative.
  pub rewards: store.Table<Int, Reward> = store.Table(),  // by question. No row means no pledges.
  pub ledger: store.Table<Int, Entry, store.InMemory, EntryIndexes> = store.Table(),

  // By the member's id and the event's, which sorts after those of earlier events.
  pub notices: store.Table<(Text, Text), Notice, store.InMemory, NoticeIndexes> = store.Table(),

  // The ids of those who don't want their notices mailed.
  pub mail_off: store.Table<Text, ()> = store.Table(),
}

pub State is store.Tables

// ## Lookups

pub fn State.purse(self, member_id: Str) -> Size { @purses.get(member_id) else 0 }
pub fn State.reward(self, question_id: Int) -> Reward { @rewards.get(question_id) else Reward {} }

// An account gets its purse when it joins, so one that's only invited has none.
pub fn State.has_joined(self, id: Str) -> Bool { @purses.has(id) }

// Whether any other account has this one's name, even an invited or disabled one.
pub fn State.has_namesake(self, id: Str) -> Bool {
  claim result
    == (@names.row(id) is some(own) and any other_id: Text {
      other_id != id and @names.row(other_id) is some(other) and names.key(other) == names.key(own)
    })

  name = @names.get(id) else return false
  @names.all_with_key(it => it.key, names.key(name)).keys().any(other_id => other_id != id)
}

// Who wrote an answer, or with none, who asked the question.
pub fn State.author_of(self, question_id: Int, answer: Int?) -> Text? {
  claim if answer is none { result == @questions.row(question_id)?.author_id }
  claim if answer is some(number) { result == @answers.row((question_id, number))?.author_id }

  if answer is some(number) {
    @answers.read((question_id, number), it => copy it.author_id)
  } else {
    @questions.read(question_id, it => copy it.author_id)
  }
}

// Who wrote each of a question's answers, from the earliest to the latest.
pub fn State.answerers(self, question_id: Int) -> List<Text> {
  // The rule on closing calls this too, so only these claims would notice a mistake in it.
  claim result.size == @answers.count_under(question_id)
  claim every i in 0..result.size { @answers.row((question_id, i + 1))?.author_id == result[i] }

  List.filled_by(@answers.count_under(question_id), i => {
    @answers.get((question_id, i + 1))?.author_id else panic("answers are numbered with no gaps")
  })
}

// Who wrote each comment on an answer, or with none, on the question itself.
pub fn State.commenters(self, question_id: Int, answer: Int?) -> List<Text> {
  claim every id: Text {
    result.has(id) == any key: (Int, Text) {
      key.0 == question_id
        and @comments.row(key) is some(comment)
        and comment.answer == answer
        and comment.author_id == id
    }
  }

  rows = @comments.all().under(question_id).to_list()
  prove every row in rows { row.0.0 == question_id and @comments.row(row.0) == row.1 }
  rows.filter(row => row.1.answer == answer).map(row => row.1.author_id)
}

// The numbers of a question's hidden answers.
pub fn State.hidden_numbers(self, question_id: Int) -> List<Int> {
  claim every number: Int {
    result.has(number) == (@hidden_answers.row((question_id, number)) is not none)
  }

  @hidden_answers.all().under(question_id).keys().map(key => key.1)
}

pub fn State.answer_count_by(self, question_id: Int, author_id: Str) -> Int {
  @answers.count_by(it => it.question_and_author, (question_id, author_id))
}

pub fn State.comment_count_by(self, question_id: Int, author_id: Str) -> Int {
  @comments.count_by(it => it.question_and_author, (question_id, author_id))
}

// Whether a member's notice is out of their list, their count and their mail, for now.
pub fn State.leaves_out(self, member_id: Str, notice: Notice) -> Bool {
  match notice.event {
    :answered(number, _) => @hidden_answers.has((notice.question_id, number))
    :reminder(_) => @open_pledge(notice.question_id, member_id) == 0
    else => false
  }
}

// This doesn't copy the question's pledges, as `reward` does.
pub fn State.is_open(self, question_id: Int) -> Bool {
  @rewards.read(question_id, it => it.is_open()) else true
}

// What a member still has to award on a question.
pub fn State.open_pledge(self, question_id: Int, member_id: Str) -> Int {
  @rewards.read(question_id, it => it.open_pledge(member_id)) else 0
}

// The day is UTC's.
pub fn State.posts_today(self, author_id: Str, now: Moment) -> Int {
  key = (Text(author_id), time.date(now))
  @questions.count_by(it => it.author_and_day, key)
    + @answers.count_by(it => it.author_and_day, key)
    + @comments.count_by(it => it.author_and_day, key)
}

// ## The store and its rules

pub const database = saved_state.Database<State>.new()

// Users sign in with an email address that they've shown is theirs. Their session is in a cookie.
pub const store_options: saved_state.Options = saved_state.Options {
  members: members.Options {
    token_transport: :cookie,
    names: :confirmed_emails,
    // So that an admin who leaves can be removed by another. Any admin can then demote or disable
    // the rest.
    top_role: Role.admin.rank(),
  },
}

pub State is saved_state.Stored {
  keeps_members = true
  keeps_jobs = true
  staff_role = Role.moderator.rank()  // The lowest rank for an export that takes `Staff`.

  // This runs after every change, whichever mutation or sign-up made it, and nothing is saved if a
  // rule is broken. Each topic's `check` names its rules, and a `proved require` there also has
  // `stet prove` show that no change can break one.
  fn rules(before: State, after: State, edit tx: saved_state.Tx) {
    // A new table won't compile until it's listed here, as a reminder to give it a rule.
    State {
      names: _,
      inviters: _,
      questions: _,
      answers: _,
      comments: _,
      hidden_questions: _,
      hidden_answers: _,
      hiders: _,
      restorers: _,
      disablers: _,
      purses: _,
      rewards: _,
      ledger: _,
      notices: _,
      mail_off: _,
    } = after

    naming.check(before, after, edit tx)
    joining.check(before, after, edit tx)
    posting.check(before, after, edit tx)
    pledging.check(before, after, edit tx)
    closing.check(before, after, edit tx)
    hiding.check(before, after, edit tx)
    bars.check(before, after, edit tx)
    purses.check(before, after, edit tx)
    notices.check(before, after, edit tx)

    // Only a function with such a line hands those of its topics on, to be proved of each change.
    // Without it, they'd have to be true of any two States at all.
    proved require true
  }

  // These are also tested on the rows that a new release starts with.
  fn invariants(before: State, after: State, edit checks: saved_state.Checks) {
    purses.check_invariants(before, after, edit checks)
    posting.check_invariants(before, after, edit checks)
    hiding.check_invariants(before, after, edit checks)
    proved require true  // for the same reason as in `rules`
  }
}
