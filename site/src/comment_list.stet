// The comments under one question or answer.
import widgets/dialog
import widgets/relative_time { RelativeTime }
import ../../src/comments { ShownComment }
import ./post_parts { Name }
import ./prose { Words }

// `all` has the whole question's comments, and `answer` is none for those on the question itself.
pub view Comments(question_id: Int, answer: Int?, all: [ShownComment], may_add: Bool) {
  live subject = if answer is some(number) { "answer {number}" } else { "the question" }
  var is_writing = false

  <div class="comments">
    for comment in all if comment.answer == answer {
      <CommentLine question_id={question_id} comment={comment}/>
    }
    if @is_writing {
      <form
        class="row"
        on.submit={
          await Server.comments.add(question_id, answer, form)
          @is_writing = false
        }
      >
        <div>
          <input name="text" aria-label="Your comment" autocomplete="off" required autofocus/>
        </div>
        <button>"Send"</button>
        <button type="button" class="ghost" on.click={@is_writing = false}>"Cancel"</button>
      </form>
    } else if may_add {
      <p>
        <button class="link" aria-label="Comment on {@subject}" on.click={@is_writing = true}>
          "Comment"
        </button>
      </p>
    }
  </div>
}

view CommentLine(question_id: Int, comment: ShownComment) {
  <p class="comment">
    <span class="said"><Name member={comment.author}/> " " <Words text={comment.text}/></span>
    " "
    <RelativeTime class="muted" at={comment.written_at} is_past={true}/>
    if comment.may_delete {
      <button
        class="link"
        on.click={
          if await dialog.confirm(
            "Delete this comment?",
            detail: comment.text,
            accept: "Delete it",
            is_destructive: true,
          ) {
            await Server.comments.delete(question_id, comment.id)
          }
        }
      >
        "Delete"
      </button>
    }
  </p>
}
