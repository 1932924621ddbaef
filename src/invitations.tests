// An invitation rests on whoever last sent it or set its role.
import test_tabs { open_tab }
import server/scenarios { TestClient, anonymous, checkpoint, kill, start, wait }
import ./account { mailed_code, signed_in }
import ./main { play }
import ./people { id_of, invited }
import ./reset
import ./roles { Role }
import ./scenes { outcome, purse_of }
import ./standings

const lapsed = "This invitation is no longer valid. Ask for a new one."

// Returns the code in their link.
fn invites(staff: TestClient, name: Str, role: Role) -> Text {
  since = checkpoint()
  staff.send(Server.people.invite(name, "{name}@example.com", role))
  mailed_code(name, since)
}

fn accepting(code: Str) -> Text {
  outcome(anonymous(), Server.reset.set_password(code, "a-password"))
}

// The role and the purse of someone who has joined.
fn standing(admin: TestClient, name: Str) -> (Role?, Int) {
  person = admin.send(Server.people.list()).first_where(it => it.name == name)
  (person?.role, purse_of(signed_in(name)))
}

test "a disabled admin can't come back by an invitation that he sent" with scenarios, test_tabs {
  play(() => {
    (admin, (al, al_id)) = (signed_in("admin"), invited("al", :admin))
    code = invites(al, "al2", :admin)
    admin.send(Server.people.set_disabled(al_id, true))
    kill()
    start([])

    tab = open_tab("/reset#{code}")
    tab.type("Password", "a-password")
    tab.click("Set password")
    expect tab.is_visible(lapsed)
    tab.close()

    wait(11m)
    since = checkpoint()
    anonymous().send(Server.reset.send_link("al2@example.com"))
    expect accepting(mailed_code("al2", since)) == lapsed
    expect anonymous().send(Server.account.sign_in("al2@example.com", "a-password")) fails _
    expect admin.send(Server.standings.list()).map(it => it.name) == ["Admin", "al"]

    expect accepting(invites(admin, "al2", :member)) == "accepted"
    expect standing(admin, "al2") == (some(:member), 100)
  })
}

test "an invitation waits while whoever set its role couldn't send it" with scenarios {
  play(() => {
    (admin, (al, al_id), (mo, _)) =
      (signed_in("admin"), invited("al", :admin), invited("mo", :moderator))
    (di, ed) = (invites(al, "di", :moderator), invites(al, "ed", :member))
    fay = invites(mo, "fay", :member)
    al.send(Server.people.set_role(id_of(al, "fay"), :admin))

    admin.send(Server.people.set_role(al_id, :moderator))
    expect [di, fay, ed].map(code => accepting(code)) == [lapsed, lapsed, "accepted"]
    admin.send(Server.people.set_role(al_id, :admin))
    expect accepting(di) == "accepted"

    admin.send(Server.people.set_disabled(al_id, true))
    expect standing(admin, "di") == (some(:moderator), 100)
    expect standing(admin, "ed") == (some(:member), 100)
  })
}
