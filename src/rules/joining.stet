// The rules on who may join, and so get a purse.
import server/saved_state { Tx }
import ../mailboxes
import ../roles { Role }
import ../state { State }
import ./naming { adds_admin_from_settings }

pub fn check(before: State, after: State, edit tx: Tx) {
  kept_purse_for_oneself =
    tx.keeps_rule("nobody opens a purse for someone else", only_own_purse_opens(before, after, tx))
  proved require kept_purse_for_oneself

  // A proof doesn't know what a sign-up has done to `tx.members`, so these four are only checked.
  tx.guard_rule(
    "those who have joined have a purse, and nobody else does",
    purses_match_accounts(before, after, tx),
  )

  tx.guard_rule(
    "nobody joins uninvited from another account's mailbox",
    a_mailbox_joins_once(before, after, tx),
  )

  tx.guard_rule(
    "an invitation rests on whoever last sent it or set its role",
    inviters_are_recorded(before, after, tx),
  )

  tx.guard_rule(
    "nobody joins by an invitation that rests on someone who couldn't send it now",
    inviters_could_still_invite(before, after, tx),
  )
}

// A new purse brings new points, which `points_are_conserved` allows whatever its id.
fn only_own_purse_opens(before: State, after: State, tx: Tx) -> Bool {
  after.purses.all_changes(before.purses, (id, old_purse, _) => {
    old_purse is not none or id == tx.user_id
  })
}

// The user is "" in a job or in a visitor's call, and that's nobody's account.
fn purses_match_accounts(before: State, after: State, tx: Tx) -> Bool {
  (after.purses.has(tx.user_id) or not has_joined(tx, tx.user_id))
    and after.purses.all_changes(before.purses, (id, old_purse, _) => {
      old_purse is not none or has_joined(tx, id)
    })
}

fn has_joined(tx: Tx, id: Str) -> Bool { tx.members.get(id) is some(member) and not member.invited }

// Someone who already had a name was invited, and a moderator may invite any address.
fn a_mailbox_joins_once(before: State, after: State, tx: Tx) -> Bool {
  after.purses.all_changes(before.purses, (id, old_purse, _) => {
    old_purse is not none
      or before.names.has(id)
      or adds_admin_from_settings(before, tx)
      or not mailboxes.is_shared(tx.members, id)
  })
}

// Sending an invitation sets its role too.
fn inviters_are_recorded(before: State, after: State, tx: Tx) -> Bool {
  tx.members.new_roles().all(given => {
    has_joined(tx, given.id) or after.inviters.get(given.id) == tx.user_id
  })
    and after.inviters.all_changes(before.inviters, (id, _, inviter_id) => {
      if inviter_id is none { return tx.members.get(id) is none }
      inviter_id == tx.user_id and tx.members.new_roles().any(given => given.id == id)
    })
}

// This shares no test with access.stet, apart from `roles.can_moderate`, which has its own claim.
fn inviters_could_still_invite(before: State, after: State, tx: Tx) -> Bool {
  after.purses.all_changes(before.purses, (id, old_purse, _) => {
    if old_purse is not none { return true }
    inviter_id = before.inviters.get(id) else return true
    tx.members.get(inviter_id) is some(inviter)
      and not inviter.disabled
      and roles.can_moderate(inviter.role)
      and (tx.members.get(id)?.role == Role.member.rank() or inviter.role >= Role.admin.rank())
  })
}
