// What members write, as it's saved. A form shows the message that follows each `where`.
import time
import server/private_rows { Private }
import server/store
import ../share/terms { reminder_lead, two_weeks }

pub type Title = Text
  where not it.is_blank() and it.char_count() <= 150, "Ask your question in up to 150 characters."

pub type Details = Text where it.char_count() <= 10_000, "Keep the details to 10,000 characters."

pub type AnswerText = Text
  where not it.is_blank() and it.char_count() <= 10_000,
    "Write an answer of up to 10,000 characters."

pub type CommentText = Text
  where not it.is_blank() and it.char_count() <= 600, "Write a comment of up to 600 characters."

pub type Topic = Text
  where not it.is_blank() and it.char_count() <= 24, "Keep each topic to 24 characters."

pub type Topics = List<Topic> where it.size <= 4, "Choose up to four topics."

pub data Wording { title: Title, details: Details, topics: Topics = [] }

// `hidden_by` has a moderator's id while a post is hidden, unless that began before ids were kept.
pub data Question {
  author_id: Text,
  asked_at: Moment,
  wording: Wording,
  edited_at: Moment? = none,
  hidden_by: Text? = none,
  is_reminded: Bool = false,  // Whether its reminder has come, even if there was nobody to tell.
}

pub data Answer {
  author_id: Text,
  written_at: Moment,
  text: AnswerText,
  edited_at: Moment? = none,
  hidden_by: Text? = none,
}

pub data QuestionIndexes { author_and_day: store.Index<(Text, time.Date)>, reminder: store.Due }

pub QuestionIndexes is store.Indexes<Int, Question> {
  fn add_keys(edit self, _id: Int, question: Question) {
    @author_and_day.add((question.author_id, time.date(question.asked_at)))
    if not question.is_reminded { @reminder.add(question.reminder_time()) }
  }
}

pub data AnswerIndexes {
  author: store.Index<Text>,
  author_and_day: store.Index<(Text, time.Date)>,
  question_and_author: store.Index<(Int, Text)>,
}

pub AnswerIndexes is store.Indexes<(Int, Int), Answer> {
  fn add_keys(edit self, key: (Int, Int), answer: Answer) {
    @author.add(answer.author_id)
    @author_and_day.add((answer.author_id, time.date(answer.written_at)))
    @question_and_author.add((key.0, answer.author_id))
  }
}

// `answer` is none for a comment on the question itself.
pub data Comment { answer: Int?, author_id: Text, written_at: Moment, text: CommentText }

pub data CommentIndexes {
  author_and_day: store.Index<(Text, time.Date)>,
  question_and_author: store.Index<(Int, Text)>,
}

pub CommentIndexes is store.Indexes<(Int, Text), Comment> {
  fn add_keys(edit self, key: (Int, Text), comment: Comment) {
    @author_and_day.add((comment.author_id, time.date(comment.written_at)))
    @question_and_author.add((key.0, comment.author_id))
  }
}

// The words of a post that a moderator has hidden. Only `access.hidden_words` and
// `access.title_in_mail` can read them, as main.stet claims.
pub type Hidden<T> = Private<Original<T>>
pub data Original<T> { words: T }

pub fn hidden<T>(author_id: Str, take words: T) -> Hidden<T> {
  Private(author_id, Original { words })
}

// What a post says while it's hidden.
pub const question_stand_in = Wording { title: "A hidden question", details: "" }
pub const answer_stand_in: AnswerText = "A hidden answer."

pub fn Question.closes_from(self) -> Moment { @asked_at + two_weeks }
pub fn Question.reminder_time(self) -> Moment { @closes_from() - reminder_lead }

// A question in a list. All of a board's details together may not fit in one request's memory.
pub data Listing {
  id: Int,
  author_id: Text,
  asked_at: Moment,
  closes_from: Moment,
  title: Title,
  topics: Topics,
}

pub fn Question.listing(self, id: Int) -> Listing {
  Listing {
    id,
    author_id: @author_id,
    asked_at: @asked_at,
    closes_from: @closes_from(),
    title: @wording.title,
    topics: @wording.topics,
  }
}
