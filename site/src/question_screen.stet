// One question, with its answers.
import ../../share/terms { max_answers_each }
import ../../src/comments { ShownComment }
import ../../src/thread { Thread }
import ./answer_card { AnswerCard, AnswerForm }
import ./layout { Shell }
import ./question_post { QuestionPost }
import ./reward_panel { RewardPanel }

view QuestionScreen(id: Int) at "/questions/{id}" in Shell {
  live question = await Server.thread.get(id)
  live remarks = await Server.comments.list(id)

  <title>{@question.wording.title}</title>
  <div class="with-aside">
    <QuestionPost question={@question} remarks={@remarks}/>
    <RewardPanel question={@question}/>
    <Answers question={@question} remarks={@remarks}/>
  </div>
}

view Answers(question: Thread, remarks: [ShownComment]) {
  live count = question.answers.size

  <div class="stack">
    <h2>
      if @count == 0 { "No answers yet" } else { {@count.with_noun("answer", "answers")} }
    </h2>
    for answer in question.answers {
      <AnswerCard question={question} answer={answer} remarks={remarks}/>
    }
    if question.may.has(:answer) {
      <AnswerForm question_id={question.id}/>
    } else if question.reward.closed is none and question.visibility == :public {
      <p class="muted">"One member can write up to {max_answers_each} answers to a question."</p>
    }
  </div>
}
