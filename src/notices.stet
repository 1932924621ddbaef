// Reading one's notices.
import server/backend { User }
import ./access
import ./notice { Notice }
import ./paging
import ./shown_notice { ShownNotice }
import ./state { State }

// How far a member's notices went when their screen was drawn. `left_out` has the unread ones that
// weren't in the list then, and may be back in it by now.
pub data Drawn { newest: Text, left_out: List<Text> }

pub data NoticePage {
  notices: List<ShownNotice>,
  page: Size,
  page_count: Size,
  unread: Int,
  drawn: Drawn,
}

// This is none for a visitor. Every screen asks, including those that a visitor can open.
export query unread_count(user: User?, db: State) -> Int? by anyone {
  member = try user
  access.unread_notices(db, member).shown.size
}

export query list(user: User, db: State, page: Int) -> NoticePage {
  (ids, unread) = (access.notice_ids(db, user), access.unread_notices(db, user))
  chosen = paging.page_of(ids, page)
  NoticePage {
    notices: chosen.items.map(id => shown(db, user, id)),
    page: chosen.number,
    page_count: chosen.count,
    unread: unread.shown.size,
    drawn: Drawn { newest: ids.first() else "", left_out: unread.left_out },
  }
}

fn shown(db: State, user: User, id: Str) -> ShownNotice {
  notice = access.notice(db, user, id)
  shown_notice.of(db, user.id, id, notice, access.title(db, user, notice.question_id))
}

export mutation mark_read(user: User, edit db: State, id: Text) { mark(edit db, user, id) }

export mutation mark_all_read(user: User, edit db: State, drawn: Drawn) {
  left_out = Set.of(drawn.left_out)
  for id in access.unread_notices(db, user).shown {
    if id <= drawn.newest and not left_out.has(id) { mark(edit db, user, id) }
  }
}

fn mark(edit db: State, user: User, id: Str) {
  db.notices.put((user.id, id), Notice { ..access.notice(db, user, id), is_read: true })
}

// Whether the user's unread notices are mailed to them each day.
export query wants_mail(user: User, db: State) -> Bool { not db.mail_off.has(user.id) }

export mutation set_mail(user: User, edit db: State, is_on: Bool) {
  if is_on { db.mail_off.remove(user.id) } else { db.mail_off.put(user.id, ()) }
}
