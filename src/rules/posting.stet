// The rules on who writes and rewords a post, and on how many they may add.
import server/saved_state { Checks, Tx }
import ../../share/terms { max_answers_each, max_comments_each, max_daily_posts }
import ../posts { AnswerText, Hidden, Wording }
import ../roles
import ../state { State }

pub fn check(before: State, after: State, edit tx: Tx) {
  kept_question_origins = tx.keeps_rule(
    "a question stays, with who asked it and when",
    questions_keep_their_origin(before, after, tx),
  )
  proved require kept_question_origins

  kept_answer_origins = tx.keeps_rule(
    "an answer stays, with who wrote it and when",
    answers_keep_their_origin(before, after, tx),
  )
  proved require kept_answer_origins

  kept_comment_authors = tx.keeps_rule(
    "a comment is its author's, though a moderator can delete it",
    comments_are_their_authors(before, after, tx),
  )
  proved require kept_comment_authors

  kept_rewording_to_authors =
    tx.keeps_rule("only its author can reword a post", only_authors_reword(before, after, tx))
  proved require kept_rewording_to_authors

  kept_relied_on_words = tx.keeps_rule(
    "a post isn't reworded once others rely on it",
    words_that_others_rely_on_stay(before, after),
  )
  proved require kept_relied_on_words

  kept_rewordings_dated = tx.keeps_rule(
    "a reworded post says when it was edited",
    rewordings_are_dated(before, after, tx),
  )
  proved require kept_rewordings_dated

  kept_limits_per_question =
    tx.keeps_rule("nobody floods a question", nobody_floods_a_question(before, after))
  proved require kept_limits_per_question

  kept_daily_limit = tx.keeps_rule(
    "nobody goes over the day's limit on posts",
    posts_keep_to_the_daily_limit(before, after, tx),
  )
  proved require kept_daily_limit
}

pub fn check_invariants(before: State, after: State, edit checks: Checks) {
  kept_answers_numbered = checks.keeps_rule(
    "a question's answers are numbered from 1, with no gaps",
    answers_have_no_gaps(before, after),
  )
  proved require kept_answers_numbered
}

// ## Who wrote it, and when

fn questions_keep_their_origin(before: State, after: State, tx: Tx) -> Bool {
  after.questions.all_changes(before.questions, (_, old_question, new_question) => {
    question = new_question else return false
    question.author_id == (old_question?.author_id else tx.user_id)
      and question.asked_at == (old_question?.asked_at else tx.now)
  })
}

fn answers_keep_their_origin(before: State, after: State, tx: Tx) -> Bool {
  after.answers.all_changes(before.answers, (_, old_answer, new_answer) => {
    answer = new_answer else return false
    answer.author_id == (old_answer?.author_id else tx.user_id)
      and answer.written_at == (old_answer?.written_at else tx.now)
  })
}

fn comments_are_their_authors(before: State, after: State, tx: Tx) -> Bool {
  after.comments.all_changes(
    before.comments,
    (_, old_comment, new_comment) => match (old_comment, new_comment) {
      (none, some(added)) => added.author_id == tx.user_id and added.written_at == tx.now
      (some(removed), none) => removed.author_id == tx.user_id or roles.can_moderate(tx.role)
      else => false
    },
  )
}

// Since none is ever removed, a new answer has to come last, and can't take another's remainder.
fn answers_have_no_gaps(before: State, after: State) -> Bool {
  after.answers.all_changes(before.answers, (key, old_answer, _) => {
    (question_id, number) = key
    old_answer is not none or 1 <= number <= after.answers.count_under(question_id)
  })
}

// ## Rewording

// Someone else can move a post's words to the hidden table or back, but can't change them.
fn only_authors_reword(before: State, after: State, tx: Tx) -> Bool {
  after.questions.all_changes(before.questions, (id, _, question) => {
    question?.author_id == tx.user_id or question_words(after, id) == question_words(before, id)
  })
    and after.answers.all_changes(before.answers, (key, _, answer) => {
      answer?.author_id == tx.user_id or answer_words(after, key) == answer_words(before, key)
    })
}

// This shares no test with access.stet, apart from `State.answerers`, which has its own claims.
fn words_that_others_rely_on_stay(before: State, after: State) -> Bool {
  after.questions.all_changes(before.questions, (id, old_question, _) => {
    asker_id = old_question?.author_id else return true
    question_words(after, id) == question_words(before, id) or concerns_only(before, id, asker_id)
  })
    and after.answers.all_changes(before.answers, (key, old_answer, _) => {
      reward = before.reward(key.0)
      old_answer is none
        or answer_words(after, key) == answer_words(before, key)
        or (reward.closing is none and reward.awards.all(award => award.answer != key.1))
    })
}

fn concerns_only(db: State, question_id: Int, asker_id: Str) -> Bool {
  reward = db.reward(question_id)
  reward.closing is none
    and reward.undecided.all((backer_id, _) => backer_id == asker_id)
    and reward.awards.all(award => award.backer_id == asker_id)
    and db.answerers(question_id).all(author_id => author_id == asker_id)
}

// An early answer has first place and the remainder, so it mustn't copy a later one unnoticed.
fn rewordings_are_dated(before: State, after: State, tx: Tx) -> Bool {
  after.questions.all_changes(before.questions, (id, old_question, question) => {
    old_question is none
      or question_words(after, id) == question_words(before, id)
      or question?.edited_at == tx.now
  })
    and after.answers.all_changes(before.answers, (key, old_answer, answer) => {
      old_answer is none
        or answer_words(after, key) == answer_words(before, key)
        or answer?.edited_at == tx.now
    })
}

// What the author wrote, wherever it's kept. Private rows can be compared without being read.
internal fn question_words(db: State, id: Int) -> Hidden<Wording>? {
  question = try db.questions.get(id)
  db.hidden_questions.get(id) else posts.hidden(question.author_id, question.wording)
}

internal fn answer_words(db: State, key: (Int, Int)) -> Hidden<AnswerText>? {
  answer = try db.answers.get(key)
  db.hidden_answers.get(key) else posts.hidden(answer.author_id, answer.text)
}

// ## Limits

// Only new posts are held to this, so that what was saved under a higher limit can still be hidden.
fn nobody_floods_a_question(before: State, after: State) -> Bool {
  after.answers.all_changes(before.answers, (key, old_answer, new_answer) => {
    answer = new_answer else return true
    old_answer is not none or after.answer_count_by(key.0, answer.author_id) <= max_answers_each
  })
    and after.comments.all_changes(before.comments, (key, _, new_comment) => {
      comment = new_comment else return true
      after.comment_count_by(key.0, comment.author_id) <= max_comments_each
    })
}

// The rules above see to it that a new post is the user's own, and is dated now.
fn posts_keep_to_the_daily_limit(before: State, after: State, tx: Tx) -> Bool {
  adds_none = after.questions.all_changes(before.questions, (_, was, _) => was is not none)
    and after.answers.all_changes(before.answers, (_, was, _) => was is not none)
    and after.comments.all_changes(before.comments, (_, was, _) => was is not none)
  adds_none or after.posts_today(tx.user_id, tx.now) <= max_daily_posts
}
