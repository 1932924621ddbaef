// Where a notice leads. The question's screen marks it read.
pub fn to_notice(id: Str, question_id: Int, answer: Int?, site: Href = "/") -> Href {
  if answer is some(number) {
    "{site}/questions/{question_id}?notice={id}#answer-{number}"
  } else {
    "{site}/questions/{question_id}?notice={id}"
  }
}
