import system
import server/account
import server/members
import ../bank
import ../state { database, store_options }
import ./sample { Change, change_adding_di, change_by, sample, start, verdict }

with Fs, Disk, FileInfo, FileControl = system.FakeDisk.new()

test "a purse can't be opened under a made-up id, even by an admin or beside a real one" {
  rule = "nobody opens a purse for someone else"
  expect verdict(change_by("ann", :admin), db => bank.open_purse(edit db, "ghost", start)) == rule
  di = change_adding_di()
  expect verdict(di, db => {
    for owner_id in [di.tx.user_id, "ghost"] { bank.open_purse(edit db, owner_id, start) }
  }) == rule
}

test "a purse takes an account, and nobody joins without getting one" {
  rule = "those who have joined have a purse, and nobody else does"
  (di, invitee) = (change_adding_di(), change_adding_di(is_only_invited: true))
  expect verdict(di, db => bank.open_purse(edit db, di.tx.user_id, start)) == "allowed"
  expect verdict(di, db => db.names.put(di.tx.user_id, "Di")) == rule
  expect verdict(invitee, db => bank.open_purse(edit db, invitee.tx.user_id, start)) == rule
  for id in ["", "ghost"] {
    expect verdict(change_by(id), db => bank.open_purse(edit db, id, start)) == rule
  }
}

test "a mailbox doesn't bring a second purse" {
  di = change_adding_di(other_address: "Di+1@example.com")
  expect verdict(di, db => bank.open_purse(edit db, di.tx.user_id, start))
    == "nobody joins uninvited from another account's mailbox"
}

// A change that gives Al the role `inviter`, and Di the role `invitee`, with their two ids. It's
// Di's change if she has just chosen a password, and otherwise Al's.
fn change_giving_roles(
  is_joining: Bool,
  invitee: Role = :member,
  inviter: Role = :admin,
  is_disabled: Bool = false,
) -> (Change, Text, Text) {
  var tx = saved_state.fake_tx("", start)
  with account.Logins = account.new_logins(account.AttemptLimits {}),
      saved_state.Store = database.open(store_options) {
    password = members.hash_password("a-password", database)
    al = copy members.add_account(edit tx, "al@example.com", password, database).id
    her_password = if is_joining { copy password } else { members.no_password() }
    di = copy members.add_account(edit tx, "di@example.com", her_password, database).id
    members.set_role(edit tx, al, inviter.rank(), members.allowed_by_app(), database)
    members.set_role(edit tx, di, invitee.rank(), members.allowed_by_app(), database)
    if is_disabled {
      members.disable(edit tx, al, members.allowed_by_app(), database)
    }

    saved_state.act_as(edit tx, if is_joining { di } else { al })
    return (Change { tx }, al, di)
  }
}

fn set_inviter(edit db: State, invitee_id: Str, inviter_id: Text?) {
  if inviter_id is some(id) {
    db.inviters.put(invitee_id, id)
  } else {
    db.inviters.remove(invitee_id)
  }
}

test "an invitation can't be left unsigned, or put down to someone else" {
  rule = "an invitation rests on whoever last sent it or set its role"
  (inviting, al, di) = change_giving_roles(is_joining: false)
  var board = sample()
  bank.open_purse(edit board, al, start)
  set_inviter(edit board, di, each(none, some("bo")))
  expect verdict(inviting, board, db => set_inviter(edit db, di, al)) == "allowed"
  expect verdict(inviting, board, db => set_inviter(edit db, di, each(none, some("bo")))) == rule
  expect verdict(change_by("bo", :admin), db => db.inviters.put("di", "bo")) == rule
}

test "an invitee joins only while their inviter could invite them, unless none is on record" {
  set_time_limit(2m)
  (invitee, inviter) =
    (each(Role.member, :moderator, :admin), each(Role.member, :moderator, :admin))
  is_disabled = each(false, true)
  (joining, al, di) = change_giving_roles(true, invitee, inviter, is_disabled)
  var board = sample()
  bank.open_purse(edit board, al, start)
  expect verdict(joining, board, db => bank.open_purse(edit db, di, start)) == "allowed"

  board.inviters.put(di, al)
  could_invite = not is_disabled and (invitee, inviter) is (_, :admin) | (:member, :moderator)
  expect verdict(joining, board, db => bank.open_purse(edit db, di, start))
    == if could_invite {
      "allowed"
    } else {
      "nobody joins by an invitation that rests on someone who couldn't send it now"
    }
}
