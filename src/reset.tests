import test_tabs { open_tab }
import server/saved_state
import server/scenarios { anonymous, checkpoint }
import ./access
import ./account { joined, mailed_code, sign_in_by_form }
import ./bank
import ./main { play }
import ./roles { Role }

test "a mailed link replaces a forgotten password, and works once" with scenarios, test_tabs {
  play(() => {
    (old_session, tab, since) = (joined("ann"), open_tab("/"), checkpoint())
    tab.click("Forgot your password?")
    tab.type("Email", "ann@example.com")
    tab.click("Send a link")
    code = mailed_code("ann", since)

    tab.visit("/reset#{code}")
    tab.type("Password", "another-password")
    tab.click("Set password")
    tab.click("Sign in with it")
    sign_in_by_form(tab, "ann", "another-password")
    expect tab.is_visible("Account menu")
    expect old_session.send(Server.account.me()) fails e and e.kind is :signed_out
    expect anonymous().send(Server.reset.set_password(code, "a-third-password")) fails _
  })
}

test "an invitation from before its sender was recorded doesn't lapse" {
  invitee = Member { id: "di", name: "di@example.com", role: Role.admin.rank(), invited: true }
  accounts = copy saved_state.fake_tx("", Moment.epoch()).members
  expect not access.has_lapsed_invitation(State {}, accounts, invitee)
}

fn chooses_password(edit db: State, id: Str) {
  tx = saved_state.fake_tx("", Moment.epoch())
  join_if_invited(edit db, tx.members, Member { id, name: "{id}@example.com", role: 0 }, tx.now)
}

test "a shared name stops an older invitation until it's corrected, but doesn't stop a reset" {
  var db = State {}
  now = Moment.epoch()
  for id in ["first", "second", "invited"] { db.names.put(id, "Bo") }
  for id in ["first", "second"] { bank.open_purse(edit db, id, now) }
  chooses_password(edit db, "second")
  expect chooses_password(edit db, "invited") fails e and e.status == 403

  db.names.put("invited", "Bob")
  chooses_password(edit db, "invited")
  expect db.purses.all().values() == [100, 100, 100]
}
