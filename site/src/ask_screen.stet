// Where a member asks a question.
import drafts
import editing { Draft }
import router
import ../../src/posts { Wording }
import ../../src/questions
import ./layout { Shell }
import ./question_fields { QuestionFields }

view AskScreen() at "/ask" in Shell {
  var draft = Draft<Wording>.blank()

  <title>"Ask a question"</title>
  <hgroup>
    <h1>"Ask a question"</h1>
    <p>
      "Asking is free. Once it's posted, you and anyone else who needs the answer can pledge points to it."
    </p>
  </hgroup>
  <form
    class="card long-form"
    edits={edit @draft}
    key={1}
    on.submit={
      id = await Server.questions.ask(form)
      form.reset()
      router.push("/questions/{id}")
    }
  >
    <QuestionFields wording={edit @draft}/>
    <drafts.Autosave name="question"/>
    <footer><button class="primary">"Post question"</button></footer>
  </form>
}
