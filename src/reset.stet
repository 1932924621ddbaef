// Choosing a password by a mailed link, for someone who has forgotten theirs or has been invited.
import error
import server/backend { Password, Session }
import server/backend_password_reset
import ./access
import ./account_mail
import ./bank
import ./state { database, State }

// This succeeds whether or not the address has an account, so it can't be used to look for members.
export mutation send_link(edit session: Session, email: Text) by anyone {
  account_mail.check_can_send()
  backend_password_reset.request(session, email, database)
}

// A link works once. This signs the member out everywhere, and doesn't sign them in.
export mutation set_password(edit session: Session, code: Text, password: Password) by anyone {
  backend_password_reset.finish(session, code, password, database, (draft, member) => {
    // A refusal leaves the link as it was, so it works again if its sender is reinstated.
    if access.has_lapsed_invitation(draft.state, draft.tx.members, member) {
      fail error.forbidden("This invitation is no longer valid. Ask for a new one.")
    }

    admit(edit draft.state, member.id, draft.tx.now)
  })
}

// This is when someone who was invited joins. Their invitation may be from before names were
// compared.
fn admit(edit db: State, id: Str, now: Moment) {
  if not db.purses.has(id) and db.has_namesake(id) {
    fail error.forbidden("Someone else has your name. Ask a moderator to invite you under another.")
  }

  bank.open_purse(edit db, id, now)
}
