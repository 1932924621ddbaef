// What closing a question would pay, or what it did pay.
import calls
import locale
import widgets/dialog
import ../../share/terms { in_points }
import ../../src/closing
import ../../src/shown_reward { ShownPayout, ShownReward }
import ../../src/thread { Thread }
import ./post_parts { Name }

pub view ClosingCard(question: Thread) {
  live reward = question.reward

  <div class="card stack closing">
    <h2 class="eyebrow">
      if @reward.closed is none { "If it closed now" } else { "At closing" }
    </h2>
    <p class="explanation">{explanation(@reward)}</p>
    if not @reward.payouts.is_empty() {
      if not @reward.left_out.is_empty() { <p class="explanation">{left_out_note(@reward)}</p> }
      <Payouts payouts={@reward.payouts} pot={@reward.undecided}/>
    }
    <small class="muted when">
      if @reward.closed is some(closed) {
        "Closed by " <Name member={closed.by}/> " on {locale.moment_date(closed.at)}."
      } else if question.is_due {
        "It has had its two weeks, so a moderator can close it at any time."
      } else {
        "A moderator can close it from {locale.date_time(question.closes_from)}."
      }
    </small>
    if question.closing_bar is some(reason) { <p class="alert">{reason}</p> }
    if question.may_close { <CloseButton question={question}/> }
  </div>
}

fn explanation(reward: ShownReward) -> Text {
  if reward.undecided == 0 { return "No undecided points to divide." }

  pot = reward.undecided.with_noun("undecided point", "undecided points")
  if reward.awarded == 0 { return "{pot}, returned because nothing was awarded." }
  if reward.payouts.all(payout => payout.answer is none) {
    return "{pot}, returned because only hidden answers were rewarded."
  }

  "{pot}, divided in proportion to the awards, with any remainder to the earliest rewarded answer."
}

fn left_out_note(reward: ShownReward) -> Text {
  numbers = locale.list(reward.left_out.map(number => "{number}"))
  (answers, they_are, they_were) = if reward.left_out.size == 1 {
    ("answer", "it's", "it was")
  } else {
    ("answers", "they're", "they were")
  }

  if reward.closed is none {
    "That leaves out {answers} {numbers}, since {they_are} hidden."
  } else {
    "That left out {answers} {numbers}, since {they_were} hidden at closing."
  }
}

view Payouts(payouts: [ShownPayout], pot: Int) {
  <ul class="tally payouts">
    for i, payout in payouts key i {
      <li>
        <span>
          <Name member={payout.member}/>
          if payout.answer is some(number) {
            " " <small><a href="#answer-{number}">"answer {number}"</a></small>
          }
        </span>
        " "
        <b>{payout.points.with_commas()}</b>
        <span class="bar" style.width="{payout.points * 100 / pot}%"></span>
      </li>
    }
  </ul>
}

view CloseButton(question: Thread) {
  live decision = calls.deciding_on(question.reward.payouts)
  live detail = "That pays out {in_points(question.reward.undecided)}, and it can't be reopened."

  <button
    class="primary"
    on.click={
      if await dialog.confirm("Close this question?", detail: @detail, accept: "Close it") {
        await Server.closing.close(question.id, @decision.seen)
      }
    }
  >
    "Close question"
  </button>
}
