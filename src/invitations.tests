// An invitation rests on whoever last sent it or set its role.
import random
import test_tabs { open_tab }
import server/scenarios { TestClient, anonymous, checkpoint, kill, start, wait }
import ./account { joined, joining, mailed_code, requested_code, signed_in }
import ./main { play }
import ./people { Person, following, follows, id_of, invited, invites, reset_code }
import ./races { race }
import ./roles { Role }
import ./scenes { outcome, purse_of }
import ./standings

const lapsed = "This invitation is no longer valid. Ask for a new one."

// The role and the purse of someone who has joined.
fn standing(admin: TestClient, name: Str) -> (Role?, Int) {
  person = admin.send(Server.people.list()).first_where(it => it.name == name)
  (person?.role, purse_of(signed_in(name)))
}

test "a disabled admin can't come back by an invitation that he sent" with scenarios, test_tabs {
  play(() => {
    (admin, (al, al_id)) = (signed_in("admin"), invited("al", :admin))
    code = invites(al, "al2", :admin)
    admin.send(Server.people.set_disabled(al_id, true))
    kill()
    start([])

    tab = open_tab("/reset#{code}")
    tab.type("Password", "a-password")
    tab.click("Set password")
    expect tab.is_visible(lapsed)
    tab.close()

    wait(11m)
    expect follows(reset_code("al2")) == lapsed
    expect anonymous().send(Server.account.sign_in("al2@example.com", "a-password")) fails _
    expect admin.send(Server.standings.list()).map(it => it.name) == ["Admin", "al"]

    expect follows(invites(admin, "al2", :member)) == "accepted"
    expect standing(admin, "al2") == (some(:member), 100)
  })
}

test "an invitation waits while whoever set its role couldn't send it" with scenarios {
  play(() => {
    (admin, (al, al_id), (mo, _)) =
      (signed_in("admin"), invited("al", :admin), invited("mo", :moderator))
    (di, ed) = (invites(al, "di", :moderator), invites(al, "ed", :member))
    fay = invites(mo, "fay", :member)
    al.send(Server.people.set_role(id_of(al, "fay"), :admin))

    admin.send(Server.people.set_role(al_id, :moderator))
    expect [di, fay, ed].map(code => follows(code)) == [lapsed, lapsed, "accepted"]
    admin.send(Server.people.set_role(al_id, :admin))
    expect follows(di) == "accepted"

    admin.send(Server.people.set_disabled(al_id, true))
    expect standing(admin, "di") == (some(:moderator), 100)
    expect standing(admin, "ed") == (some(:member), 100)
  })
}

test "joining by oneself is no way round it, and a member can still reset their password"
    with scenarios {
  play(() => {
    (admin, (al, al_id)) = (signed_in("admin"), invited("al", :admin))
    expect follows(invites(al, "di", :moderator)) == "accepted"
    _ = invites(al, "al2", :admin)
    admin.send(Server.people.set_disabled(al_id, true))

    email = "al2@example.com"
    expect anonymous().send(joining("al2", email, requested_code(email))) fails e
      and e.code == "invited"

    expect follows(reset_code("di")) == "accepted"
    expect standing(admin, "di") == (some(:moderator), 100)
  })
}

test "someone whose invitation was withdrawn joins by herself, whatever became of its sender"
    with scenarios {
  play(() => {
    (admin, (al, al_id)) = (signed_in("admin"), invited("al", :admin))
    code = invites(al, "di", :moderator)
    admin.send(Server.people.withdraw(id_of(admin, "di")))
    expect follows(code) == "This link has been used or has expired."

    admin.send(Server.people.set_disabled(al_id, true))
    _ = joined("di")
    expect standing(admin, "di") == (some(:member), 100)
  })
}

test "a link that meets its sender's disabling brings a whole account or none" with scenarios {
  play(() => {
    (admin, (al, al_id)) = (signed_in("admin"), invited("al", :admin))
    code = invites(al, "al2", :admin)
    worked = race([
      anonymous().new_call(following(code)),
      admin.new_call(Server.people.set_disabled(al_id, true)),
    ])

    expect worked[1] and worked[0] != listed(admin, "al2").is_invited
    expect worked[0] == admin.send(Server.standings.list()).any(it => it.name == "al2")
  })
}

// ## Drawn runs

// From the People screen, which offers a moderator only the role of a member.
fn could_send(sender: Person, role: Role) -> Bool {
  not sender.is_disabled and match sender.role {
    :admin => true
    :moderator => role is :member
    :member => false
  }
}

fn listed(admin: TestClient, name: Str) -> Person {
  everyone = admin.send(Server.people.list())
  copy (everyone.first_where(it => it.name == name) else panic("not listed"))
}

data Pending { code: Text, rests_on: Text }

test "whatever the staff have done, a link works just when its sender could send it now"
    with scenarios {
  set_time_limit(2m)
  seed = each(0..4)
  play(() => {
    (admin, senders) = (signed_in("admin"), ["al", "bea"])
    var clients = senders.map(name => invited(name, :admin).0), rng = random.new(u64(seed))
    var pending: Pending? = none, joined_count = 0, refused_count = 0
    for _ in 0..400 {
      (guest, who) = ("guest{joined_count}", rng.below(senders.size))
      (name, role) = (senders[who], Role.all[rng.below(Role.all.size)])
      match rng.below(10) {
        0..=1 => admin.send(Server.people.set_role(id_of(admin, name), role))
        2 => {
          is_disabled = rng.below(3) == 0
          admin.send(Server.people.set_disabled(id_of(admin, name), is_disabled))
          if not is_disabled { clients[who] = signed_in(name) }
        }
        3..=5 => {
          since = checkpoint()
          inviting = Server.people.invite(guest, "{guest}@example.com", role)
          if outcome(clients[who], inviting) == "accepted" {
            pending = Pending { code: mailed_code(guest, since), rests_on: name }
          }
        }
        6..=7 if edit pending is some(invitation) => {
          giving_role = Server.people.set_role(id_of(admin, guest), role)
          if outcome(clients[who], giving_role) == "accepted" { invitation.rests_on = name }
        }
        8 if pending is some(invitation) => {
          may_join = could_send(listed(admin, invitation.rests_on), listed(admin, guest).role)
          expect follows(invitation.code) == if may_join { "accepted" } else { lapsed }
          expect listed(admin, guest).is_invited != may_join
          if may_join {
            (pending, joined_count) = (none, joined_count + 1)
          } else {
            refused_count += 1
          }
        }
        else => {}
      }
    }

    expect joined_count > 0 and refused_count > 0
  })
}
