// Where a member asks a question.
import calls
import drafts
import editing { Draft }
import router
import ../../src/posts { Title, Wording }
import ../../src/questions
import ../../src/similar
import ./layout { Shell }
import ./question_fields { QuestionFields }

view AskScreen() at "/ask" in Shell {
  var draft = Draft<Wording>.blank()

  <title>"Ask a question"</title>
  <hgroup>
    <h1>"Ask a question"</h1>
    <p>"Asking is free. Once it's posted, you and others can pledge points to it."</p>
  </hgroup>
  <div class="with-aside">
    <form
      class="card"
      edits={edit @draft}
      key={1}
      on.submit={
        id = await Server.questions.ask(form)
        form.reset()
        router.push("/questions/{id}")
      }
    >
      <QuestionFields wording={edit @draft}/>
      <drafts.Autosave name="question"/>
      <footer><button class="primary">"Post question"</button></footer>
    </form>
    <aside class="card">
      <h2 class="eyebrow">"Already asked?"</h2>
      <p class="muted">
        "One large reward draws more answers than two small ones. Similar questions show here as you type."
      </p>
      if @draft.title.value() is some(title) { <SimilarQuestions title={title}/> }
    </aside>
  </div>
}

view SimilarQuestions(title: Title) {
  live found = Server.similar.to(title)
  live latest = calls.keep_previous(@found)

  <ul class="tally similar">
    for card in @latest.value else [] {
      <li>
        <a href="/questions/{card.id}">{card.title}</a>
        " "
        if card.is_open {
          <span class="points">"{card.points.with_commas()} to win"</span>
        } else {
          <span class="badge">"Closed"</span>
        }
      </li>
    }
  </ul>
}
