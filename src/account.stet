// Joining, signing in, and a user's own account.
import calls
import error
import server/backend { Password, Session, User }
import ../share/joining { anyone_may_join }
import ./access
import ./account_mail
import ./admission
import ./bank
import ./names
import ./state { database, State }

pub type UserName = state.UserName

// Someone as the other members see them.
pub data Member { id: Text, name: Text }

pub fn member(db: State, id: Str) -> Member { Member { id, name: name_of(db, id) } }

pub fn name_of(db: State, user_id: Str) -> Text { db.names.get(user_id) else "" }

// Names a new account, or corrects an invited one's name.
pub fn set_name(edit db: State, id: Str, name: UserName) {
  require not db.has_joined(id)

  if not names.shows_something(name) {
    fail error.with_field(error.bad_request("Enter a name that can be seen."), "name")
  }

  db.names.put(id, name)
  if db.has_namesake(id) {
    fail error.with_field(error.bad_request("Someone else has that name."), "name")
  }
}

// What the page knows about whoever is signed in.
pub data Me { id: Text, name: Text, purse: Int, is_moderator: Bool, is_admin: Bool }

export query me(user: User, db: State) -> Me {
  Me {
    id: user.id,
    name: name_of(db, user.id),
    purse: db.purse(user.id),
    is_moderator: access.is_moderator(user),
    is_admin: access.is_admin(user),
  }
}

// The page calls this twice: the first call mails a code, and the second brings it. Without that, a
// stranger could take someone's address, and be given their records by staff who go by it. The
// function that's passed last runs in the transaction that adds the user. It can refuse them or
// save rows.
export mutation join(
  edit session: Session,
  name: UserName,
  email: Text,
  password: Password,
  code: Text?,
) by anyone {
  safe to repeat

  if not anyone_may_join { fail calls.forbidden("You need an invitation to join.") }
  account_mail.check_can_send()
  backend.sign_up_with_code(edit session, email, password, code, database, (draft, user) => {
    // Only a right code gets this far, so a stranger can't find out who has an account.
    admission.admit_newcomer(edit draft.state, draft.tx.members, user.id, name, draft.tx.now)
  })
}

export mutation sign_in(edit session: Session, email: Text, password: Password) by anyone {
  safe to repeat

  backend.sign_in(edit session, email, password, database)
}

export mutation change_password(
  edit session: Session,
  user: User,
  old_password: Password,
  new_password: Password,
) {
  backend.change_password(edit session, user, old_password, new_password, database, (_, _) => {})
}
