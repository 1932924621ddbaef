// What a visitor sees in place of the board.
import ../../share/terms { starting_purse }
import ./arrival
import ./sign_in { SignInForm }

pub view Welcome() {
  task note_address { arrival.note_address() }

  <main class="welcome">
    <hgroup>
      <p class="eyebrow">"Points on Hard Questions"</p>
      <h1>"You're not the only one who needs that answer."</h1>
      <p>"Build a reward together, and each choose who earned your part."</p>
    </hgroup>
    <SignInForm/>
    <HowItWorks/>
  </main>
}

pub view HowItWorks() {
  <ol class="steps">
    <li>
      <strong>"Back a question"</strong>
      "You join with {starting_purse} points. Pledge some to whatever you need answered."
    </li>
    <li>
      <strong>"Reward what helped"</strong>
      "Each backer awards their own pledge, so one question can have several winners."
    </li>
    <li>
      <strong>"No point is lost"</strong>
      "After two weeks a moderator can close it. Undecided pledges follow the awards, or go back if there were none."
    </li>
  </ol>
}
