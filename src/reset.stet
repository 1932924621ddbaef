// Choosing a password by a mailed link, for someone who has forgotten theirs or has been invited.
import server/backend { Password, Session }
import server/backend_password_reset
import server/members { Member, Members }
import ./access
import ./account_mail
import ./admission
import ./bank
import ./state { database, State }

// This succeeds whether or not the address has an account, so it can't be used to look for members.
export mutation send_link(edit session: Session, email: Text) by anyone {
  account_mail.check_can_send()
  backend_password_reset.request(session, email, database)
}

// A link works once. This signs the member out everywhere, and doesn't sign them in.
export mutation set_password(edit session: Session, code: Text, password: Password) by anyone {
  backend_password_reset.finish(session, code, password, database, (draft, member) => {
    join_if_invited(edit draft.state, draft.tx.members, member, draft.tx.now)
  })
}

// An invitee joins by choosing their first password. For a member, a reset changes nothing here.
fn join_if_invited(edit db: State, accounts: Members, account: Member, now: Moment) {
  if not db.has_joined(account.id) { admission.admit_invitee(edit db, accounts, account, now) }
}
