// One answer, and the form for writing another.
import calls
import drafts
import editing { Draft }
import icons { Icon }
import locale
import widgets/dialog
import ../../share/terms { in_points }
import ../../src/answers
import ../../src/awards { Choice }
import ../../src/comments { ShownComment }
import ../../src/hiding
import ../../src/posts { AnswerText }
import ../../src/thread { ShownAnswer, Thread }
import ./comment_list { Comments }
import ./editors { AnswerEditor }
import ./post_parts { Byline, HiddenBy, HideButton }
import ./prose { Prose, notation_hint }

pub view AnswerCard(question: Thread, answer: ShownAnswer, remarks: [ShownComment]) {
  var is_editing = false

  <article id="answer-{answer.number}" class="card stack answer" class.rewarded={answer.won > 0}>
    <header class="row">
      <span class="badge answer-number">"Answer {answer.number}"</span>
      <Byline
        author={answer.author}
        verb="answered"
        at={answer.written_at}
        edited_at={answer.edited_at}
      />
      if answer.may.has(:reword) and not @is_editing {
        <button
          class="ghost small"
          aria-label="Edit answer {answer.number}"
          on.click={@is_editing = true}
        >
          "Edit"
        </button>
      }
      if answer.may.has(:hide) {
        <HideButton
          subject="answer {answer.number}"
          is_hidden={answer.visibility != :public}
          on.change={await Server.hiding.set_answer(question.id, answer.number, value)}
        />
      }
      if answer.won > 0 {
        <span class="points end"><Icon name={icons.award}/>"Won {in_points(answer.won)}"</span>
      }
    </header>
    if answer.visibility != :public { <HiddenBy hider={answer.hidden_by}/> }
    if @is_editing {
      <AnswerEditor
        question_id={question.id}
        number={answer.number}
        text={answer.text}
        on.close={@is_editing = false}
      />
    } else if answer.visibility != :withheld {
      <Prose text={answer.text}/>
    }
    <footer class="row">
      if answer.may.has(:award) { <AwardButton question={question} answer={answer}/> }
      if answer.won > 0 {
        <small class="muted winnings">{winnings(question, answer)}</small>
      }
    </footer>
    <Comments
      question_id={question.id}
      answer={answer.number}
      all={remarks}
      may_add={question.may.has(:comment) and answer.may.has(:comment)}
    />
  </article>
}

// Where an answer's points came from.
fn winnings(question: Thread, answer: ShownAnswer) -> Text {
  awarded = question.reward.pledges.filter(pledge => pledge.chose?.answer == answer.number)
  shared = question.reward.payouts.filter(
    payout => question.reward.closed is not none and payout.answer == answer.number
  )
  locale.list(
    awarded.map(pledge => "{pledge.points} from {pledge.backer.name}")
      + shared.map(payout => "{payout.points} at closing")
  )
}

view AwardButton(question: Thread, answer: ShownAnswer) {
  live points = question.reward.my_pledge
  live label = "Award {in_points(@points)} to {answer.author.name}"
  live decision = calls.deciding_on(Choice {
    question_id: question.id,
    answer: answer.number,
    text: answer.text,
    points: @points,
  })

  <button
    class="gold"
    on.click={
      if await dialog.confirm(
        "{@label}?",
        detail: "They're paid at once, and it can't be undone.",
        accept: "Award",
      ) {
        await Server.awards.give(@decision.seen)
      }
    }
  >
    {@label}
  </button>
}

pub view AnswerForm(question_id: Int) {
  var draft = Draft<AnswerText>.blank()

  <form
    edits={edit @draft}
    key={question_id}
    on.submit={
      await Server.answers.add(question_id, form)
      form.reset()
    }
  >
    <div>
      <label>"Your answer" <textarea value={edit @draft} required></textarea></label>
      <small class="muted">{notation_hint}</small>
    </div>
    <drafts.Autosave name="answer"/>
    <footer><button class="primary">"Post answer"</button></footer>
  </form>
}
