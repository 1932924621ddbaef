// The first screen.
import ./layout { Shell }

view BoardScreen() at "/" in Shell {
  <header>
    <h1>"Questions"</h1>
    <a class="button primary" href="/ask">"Ask a question"</a>
  </header>
}
