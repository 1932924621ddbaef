// Closing every question on the Due to close tab.
import widgets/dialog
import widgets/toasts
import ../../share/terms { in_points }
import ../../src/board { Search }
import ../../src/closing { Due, DueQuestion }

data Totals { questions: Int = 0, divided: Int = 0, returned: Int = 0 }

fn Totals.add(edit self, question: DueQuestion) {
  @questions += 1
  for payout in question.payouts {
    if payout.answer is none { @returned += payout.points } else { @divided += payout.points }
  }
}

// How many questions are still to be tried.
var remaining = 0

pub view CloseAllButton(is_offered: Bool, search: Search, topic: Text) {
  // A confirmation would be withdrawn if its button went, as when someone else closes the last one.
  if not is_offered and not ask_and_close.running { return }
  <div class="row close-all">
    if @remaining > 0 {
      <span class="muted">"Closing, with {@remaining.with_commas()} to go…"</span>
    }
    <button disabled={@remaining > 0} on.click={ask_and_close(search, topic)}>"Close all"</button>
  </div>
}

// This goes on if the moderator moves to another screen.
action ask_and_close(search: Search, topic: Text) {
  skip if running

  due = await Server.closing.due(search, topic)
  if due.questions.is_empty() {
    toasts.show("There's nothing left for you to close.")
    return
  }

  title = "Close {in_questions(due.questions.size)}?"
  is_sure = await dialog.confirm(title, detail: forecast(due), accept: "Close them")
  if is_sure { await close_each(due.questions) }
}

fn close_each(questions: List<DueQuestion>) {
  var closed = Totals {}, left_open = 0
  @remaining = questions.size
  on_exit(() => { @remaining = 0 })
  for question in questions {
    outcome = await Server.closing.close_confirmed(question) catch failure {
      toasts.show("{report(closed, left_open)} It stopped there.", kind: :warning, duration: 0s)
      fail failure
    }

    match outcome {
      :closed => closed.add(question)
      :left_open => left_open += 1
      :already_closed => {}
    }

    @remaining -= 1
  }

  toasts.show(report(closed, left_open), kind: :success, duration: 0s)
}

fn forecast(due: Due) -> Text {
  var totals = Totals {}
  for question in due.questions { totals.add(question) }
  text = "That divides {in_points(totals.divided)} and returns {in_points(totals.returned)}. A closed question can't be reopened."
  if due.barred == 0 { return text }
  "{text} This leaves out {in_questions(due.barred)} that another moderator must close."
}

fn report(closed: Totals, left_open: Int) -> Text {
  text = "You closed {in_questions(closed.questions)}, with {in_points(closed.divided)} divided and {in_points(closed.returned)} returned."
  if left_open == 0 { return text }
  "{text} {in_questions(left_open)} changed meanwhile, and stayed open."
}

fn in_questions(count: Int) -> Text { count.with_noun("question", "questions") }
