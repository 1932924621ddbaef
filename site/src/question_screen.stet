// One question, with its answers.
import ../../share/terms { max_answers_each }
import ../../src/comments { ShownComment }
import ../../src/notices
import ../../src/thread { Thread }
import ./answer_card { AnswerCard, AnswerForm }
import ./layout { Shell }
import ./question_post { QuestionPost }
import ./reward_panel { RewardPanel }

// `notice` is the id of the one that led here.
view QuestionScreen(id: Int, notice: Text? = none) at "/questions/{id}" in Shell {
  live question = await Server.thread.get(id)
  live remarks = await Server.comments.list(id)

  task mark_read {
    restart on notice

    notice_id = notice else return

    // The link may be from someone else's mail, or to a notice that has since been left out.
    _ = await Server.notices.mark_read(notice_id) catch e {
      if e.kind is not :not_found { fail e }
    }
  }

  <title>{@question.wording.title}</title>
  <div class="with-aside">
    <QuestionPost question={@question} remarks={@remarks}/>
    <RewardPanel question={@question}/>
    <Answers question={@question} remarks={@remarks}/>
  </div>
}

view Answers(question: Thread, remarks: [ShownComment]) {
  live count = question.answers.size

  <div class="stack">
    <h2>
      if @count == 0 { "No answers yet" } else { {@count.with_noun("answer", "answers")} }
    </h2>
    for answer in question.answers {
      <AnswerCard question={question} answer={answer} remarks={remarks}/>
    }
    if question.may.has(:answer) {
      <AnswerForm question_id={question.id}/>
    } else if question.reward.closed is none and question.visibility == :public {
      <p class="muted">"One member can write up to {max_answers_each} answers to a question."</p>
    }
  </div>
}
