// A question on the board.
import widgets/relative_time { RelativeTime }
import ../../src/board { Card }
import ./post_parts { TopicLink }

pub view QuestionRow(card: Card) {
  <li>
    <p class="prize" class.on-offer={card.is_open and card.points > 0}>
      <strong>{card.points.with_commas()}</strong>
      if card.is_open { " to win" } else { " won" }
    </p>
    <div class="summary">
      <h2><a href="/questions/{card.id}">{card.title}</a></h2>
      <p class="facts">
        <span>{card.answer_count.with_noun("answer", "answers")}</span>
        <span>{card.backer_count.with_noun("backer", "backers")}</span>
        <span>"{card.author.name} asked " <RelativeTime at={card.asked_at} is_past={true}/></span>
      </p>
      <p class="labels">
        for topic in card.topics { <TopicLink topic={topic}/> }
        if card.my_pledge > 0 {
          <span class="badge primary">"You pledged {card.my_pledge}"</span>
        }
      </p>
    </div>
  </li>
}
