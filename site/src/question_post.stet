// The question itself, at the top of its screen.
import ../../src/comments { ShownComment }
import ../../src/hiding
import ../../src/thread { Thread }
import ./comment_list { Comments }
import ./editors { QuestionEditor }
import ./post_parts { Byline, HiddenBy, HideButton, TopicLink }
import ./prose { Prose }

pub view QuestionPost(question: Thread, remarks: [ShownComment]) {
  live wording = question.wording
  var is_editing = false

  <article class="stack question">
    <h1>{@wording.title}</h1>
    <div class="row">
      <Byline
        author={question.author}
        verb="asked"
        at={question.asked_at}
        edited_at={question.edited_at}
      />
      if question.may.has(:reword) and not @is_editing {
        <button class="ghost small" aria-label="Edit question" on.click={@is_editing = true}>
          "Edit"
        </button>
      }
      if question.may.has(:hide) {
        <HideButton
          subject="question"
          is_hidden={question.visibility != :public}
          on.change={await Server.hiding.set_question(question.id, value)}
        />
      }
    </div>
    if question.visibility != :public { <HiddenBy hider={question.hidden_by}/> }
    if @is_editing {
      <QuestionEditor id={question.id} wording={@wording} on.close={@is_editing = false}/>
    } else {
      <Prose text={@wording.details}/>
      <p class="labels">
        for topic in @wording.topics { <TopicLink topic={topic}/> }
      </p>
    }
    <Comments
      question_id={question.id}
      answer={none}
      all={remarks}
      may_add={question.may.has(:comment)}
    />
  </article>
}
