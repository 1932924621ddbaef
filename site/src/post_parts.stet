// What questions and answers have in common.
import avatar { Avatar }
import widgets/relative_time { RelativeTime }
import ../../src/account { Member }

pub view Name(member: Member) {
  <a class="name" href="/members/{member.id}">{member.name}</a>
}

// As in "Ann asked 3 days ago".
pub view Byline(author: Member, verb: Str, at: Moment, edited_at: Moment?) {
  <p class="byline">
    <Avatar name={author.name}/>
    <span>
      <Name member={author}/> " {verb} " <RelativeTime at={at} is_past={true}/>
      if edited_at is some(edited) { ", edited " <RelativeTime at={edited} is_past={true}/> }
    </span>
  </p>
}

pub view TopicLink(topic: Str, children: view()) {
  <a class="badge topic" href="/?topic={topic}">{topic} children()</a>
}

pub view HideButton(subject: Str, is_hidden: Bool, on.change: Bool) {
  live verb = if is_hidden { "Restore" } else { "Hide" }

  <button
    class="ghost small"
    aria-label="{@verb} {subject}"
    on.click={await on.change(not is_hidden)}
  >
    {@verb}
  </button>
}

pub view HiddenBy(hider: Member?) {
  <p class="alert">
    <span>
      "Hidden by "
      if hider is some(moderator) { <Name member={moderator}/> } else { "a moderator" }
      ". Only its author and the moderators can read it."
    </span>
  </p>
}
