// The forms that reword a question or an answer, in its place on the screen.
import editing { Draft }
import ../../src/answers
import ../../src/posts { AnswerText, Wording }
import ../../src/questions
import ./question_fields { QuestionFields }

pub view QuestionEditor(id: Int, wording: Wording, on.close) {
  var draft = Draft.of(wording)

  <form
    class="card"
    edits={edit @draft}
    key={id}
    on.submit={
      await Server.questions.reword(id, form)
      on.close()
    }
  >
    <QuestionFields wording={edit @draft}/>
    <SaveOrCancel on.cancel={on.close()}/>
  </form>
}

pub view AnswerEditor(question_id: Int, number: Int, text: AnswerText, on.close) {
  var draft = Draft.of(text)

  <form
    edits={edit @draft}
    key={number}
    on.submit={
      await Server.answers.reword(question_id, number, form)
      on.close()
    }
  >
    <div><textarea aria-label="Answer" value={edit @draft} required autofocus></textarea></div>
    <SaveOrCancel on.cancel={on.close()}/>
  </form>
}

view SaveOrCancel(on.cancel) {
  <footer>
    <button class="primary">"Save"</button>
    <button type="button" on.click={on.cancel()}>"Cancel"</button>
  </footer>
}
