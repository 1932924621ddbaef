// One answer, and the form for writing another.
import drafts
import editing { Draft }
import ../../src/answers
import ../../src/posts { AnswerText }
import ../../src/thread { ShownAnswer }
import ./post_parts { Byline, Prose }

pub view AnswerCard(answer: ShownAnswer) {
  <article id="answer-{answer.number}" class="card stack answer">
    <header class="row">
      <Byline author={answer.author} verb="answered" at={answer.written_at}/>
    </header>
    <Prose text={answer.text}/>
  </article>
}

pub view AnswerForm(question_id: Int) {
  var draft = Draft<AnswerText>.blank()

  <form
    edits={edit @draft}
    key={question_id}
    on.submit={
      await Server.answers.add(question_id, form)
      form.reset()
    }
  >
    <div><label>"Your answer" <textarea value={edit @draft} required></textarea></label></div>
    <drafts.Autosave name="answer"/>
    <footer><button class="primary">"Post answer"</button></footer>
  </form>
}
