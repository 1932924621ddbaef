// The reward beside a question: how large it is, who is behind it, and how to add to it.
import ../../share/terms { in_points }
import ../../src/shown_reward { ShownPledge }
import ../../src/thread { Thread }
import ./closing_card { ClosingCard }
import ./pledge_form { PledgeForm }
import ./post_parts { Name }

pub view RewardPanel(question: Thread) {
  live reward = question.reward

  <aside class="stack" aria-label="Reward">
    <div class="card stack reward">
      if @reward.closed is none {
        <OpenReward question={question}/>
      } else {
        <h2 class="eyebrow">"Closed"</h2>
        <Total points={@reward.won} caption="won"/>
      }
    </div>
    if not @reward.pledges.is_empty() { <Backers pledges={@reward.pledges}/> }
    <ClosingCard question={question}/>
  </aside>
}

view OpenReward(question: Thread) {
  live reward = question.reward

  <div>
    <Total points={@reward.undecided} caption="to be won"/>
    if @reward.awarded > 0 {
      <p class="muted">"{@reward.awarded.with_commas()} more already awarded"</p>
    }
  </div>
  if @reward.my_pledge > 0 {
    <p>"You have " <b>{in_points(@reward.my_pledge)}</b> " here to award."</p>
  }
  if question.may.has(:pledge) { <PledgeForm question={question}/> }
}

view Total(points: Int, caption: Str) {
  <p class="total">
    <strong>{points.with_commas()}</strong>
    if points == 1 { " point {caption}" } else { " points {caption}" }
  </p>
}

view Backers(pledges: [ShownPledge]) {
  <div class="card">
    <h2 class="eyebrow">"Backers"</h2>
    <ul class="tally backers">
      for i, pledge in pledges key i {
        <li>
          <span>
            <Name member={pledge.backer}/> " "
            <small>
              if pledge.chose is some(winner) {
                "chose " <a href="#answer-{winner.answer}">{winner.name}</a>
              } else {
                "undecided"
              }
            </small>
          </span>
          " "
          <b>{pledge.points.with_commas()}</b>
        </li>
      }
    </ul>
  </div>
}
