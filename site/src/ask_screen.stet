// Where a member asks a question.
import drafts
import editing { Draft }
import router
import ../../src/posts { Wording }
import ../../src/questions
import ./layout { Field, Shell }

view AskScreen() at "/ask" in Shell {
  var draft = Draft<Wording>.blank()

  <title>"Ask a question"</title>
  <h1>"Ask a question"</h1>
  <form
    edits={edit @draft}
    key={1}
    on.submit={
      id = await Server.questions.ask(form)
      form.reset()
      router.push("/questions/{id}")
    }
  >
    <Field label="Question" value={edit @draft.title} required/>
    <div><label>"Details" <textarea value={edit @draft.details}></textarea></label></div>
    <drafts.Autosave name="question"/>
    <footer><button class="primary">"Post question"</button></footer>
  </form>
}
