// One question.
import widgets/relative_time { RelativeTime }
import ../../src/thread
import ./layout { Shell }

view QuestionScreen(id: Int) at "/questions/{id}" in Shell {
  live question = await Server.thread.get(id)

  <title>{@question.wording.title}</title>
  <h1>{@question.wording.title}</h1>
  <p class="byline">
    "{@question.author.name} asked " <RelativeTime at={@question.asked_at} is_past={true}/>
  </p>
  <p class="prose">{@question.wording.details}</p>
}
