// Where a notice leads. The question's screen marks it read.
pub fn to_notice(id: Str, question_id: Int, answer: Int?) -> Href {
  if answer is some(number) {
    "/questions/{question_id}?notice={id}#answer-{number}"
  } else {
    "/questions/{question_id}?notice={id}"
  }
}
