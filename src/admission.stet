// The three ways to join the board. Each ends by opening a purse, which is what `State.has_joined`
// goes by. Call these in the change that gives the account its password.
import error
import server/members { Member, Members }
import ./access
import ./account { UserName }
import ./bank
import ./mailboxes
import ./names
import ./roles { Role }
import ./state { State }

// Someone who joins by themselves.
pub fn admit_newcomer(edit db: State, accounts: Members, id: Str, name: UserName, now: Moment) {
  if mailboxes.is_shared(accounts, id) {
    fail error.conflict("That mailbox already has an account.")
  }

  account.set_name(edit db, id, name)
  bank.open_purse(edit db, id, now)
}

// Someone who was invited, and so has a name already. A refusal leaves their link as it was, so it
// works again if its sender is reinstated.
pub fn admit_invitee(edit db: State, accounts: Members, invitee: Member, now: Moment) {
  if access.has_lapsed_invitation(db, accounts, invitee) {
    fail error.forbidden("This invitation is no longer valid. Ask for a new one.")
  }

  // Their invitation may be from before names were compared.
  if db.has_namesake(invitee.id) {
    fail error.forbidden("Someone else has your name. Ask a moderator to invite you under another.")
  }

  bank.open_purse(edit db, invitee.id, now)
}

// An admin whom the settings add. The name is given even if it's in use, which the rules allow for
// a change with this role.
pub fn admit_admin(edit db: State, id: Str, role: Int, now: Moment) {
  require role == Role.admin.rank() and names.shows_something("Admin")

  db.names.insert(id, "Admin")
  bank.open_purse(edit db, id, now)
}
