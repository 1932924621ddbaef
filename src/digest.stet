// What a member's daily mail says.
import unicode
import server/members { Member }
import ../share/links
import ./access
import ./notice { Notice }
import ./shown_notice { in_utc }
import ./state { State }

// `covered` has the ids of its notices, including those that it only counts.
pub data Digest { subject: Text, text: Text, covered: List<Text> }

const most_listed = 20

// The mail of those of `ids` that are waiting for one, or none if there's nothing to send.
pub fn of(db: State, member: Member, ids: [Text], site_url: Href) -> Digest? {
  var waiting = List<(Text, Notice)>()
  for id in ids {
    if access.notice_to_mail(db, member, id) is some(notice) { waiting.push((id, notice)) }
  }

  if waiting.is_empty() { return none }
  waiting.sort_by(((id, notice)) => (notice.event is :reminder(_), id[..]))
  waiting.reverse()

  var text = ""
  for (id, notice) in waiting[..min(waiting.size, most_listed)] {
    text.add(entry(db, member, id, notice, site_url))
  }

  if waiting.size > most_listed {
    list: Href = "{site_url}/notices"
    text.add("And {(waiting.size - most_listed).with_commas()} more:\n{list}\n\n")
  }

  account: Href = "{site_url}/account"
  text.add("You can turn this mail off under Your account:\n{account}\n")
  Digest {
    subject: "{waiting.size.with_noun("new notice", "new notices")} on Hard Questions",
    text,
    covered: waiting.map(((id, _)) => id),
  }
}

fn entry(db: State, member: Member, id: Str, notice: Notice, site_url: Href) -> Text {
  title = access.title_in_mail(db, member, notice.question_id)
  shown = shown_notice.of(db, member.id, id, notice, title)
  link = links.to_notice(id, shown.question_id, shown.answer, site_url)
  "{one_line(shown.title)}\n{one_line(shown.text)}\n{in_utc(shown.at)}\n{link}\n\n"
}

// A title or a name could otherwise pass for a notice of its own, or make the mail invalid.
fn one_line(text: Str) -> Text {
  var line = ""
  for c in text.chars {
    line.push_char(if c.is_space() or unicode.category(c) is :control { ' ' } else { c })
  }

  line
}
