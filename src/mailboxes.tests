// Addresses that differ, but reach one mailbox.
import server/scenarios { anonymous, kill, start }
import ./account { joined, joining, requested_code, signed_in }
import ./main { play }
import ./people { invited, invites }
import ./races { race }
import ./scenes { outcome, purse_of }
import ./standings

const in_use = "That mailbox already has an account."

fn all_addresses() -> List<Text> {
  signed_in("admin").send(Server.people.list()).map(person => person.email)
}

test "a mailbox joins once, and only someone with its code is told so" with scenarios {
  play(() => {
    (bo, _) = (joined("bo"), joined("cy+board"))
    usual = anonymous().post_call(joining("Di", "di@example.com", none))
    for email in ["Bo+1@example.com", "cy@example.com"] {
      reply = anonymous().post_call(joining("Twin", email, none))
      expect reply.status() == usual.status() and reply.body == usual.body
      expect outcome(anonymous(), joining("Twin", email, "k7qm-2x9d-ht4b"))
        .contains("That code is wrong")
      expect outcome(anonymous(), joining("Twin", email, requested_code(email))) == in_use
    }

    expect all_addresses() == ["admin@example.com", "bo@example.com", "cy+board@example.com"]
    expect bo.send(Server.standings.list()).size == 3

    email = "bo@example.org"
    expect purse_of(
      anonymous().with_login(anonymous().post_call(joining("Twin", email, requested_code(email))))
    ) == 100
  })
}

test "a disabled or invited account keeps its mailbox" with scenarios {
  play(() => {
    (admin, (_, bo_id)) = (signed_in("admin"), invited("bo"))
    admin.send(Server.people.set_disabled(bo_id, true))
    _ = invites(admin, "Di")
    for email in ["bo+1@example.com", "di+1@example.com"] {
      expect outcome(anonymous(), joining("Twin", email, requested_code(email))) == in_use
    }
  })
}

test "a moderator or the settings can still give a mailbox another account" with scenarios {
  play(() => {
    (bo, (twin, _)) = (joined("bo"), invited("bo+1"))
    kill()
    start(["ADMIN_EMAIL=bo+admin@example.com"])
    expect [bo, twin, signed_in("bo+admin")].map(member => purse_of(member)) == [100, 100, 100]
  })
}

test "of two addresses of one mailbox that join at once, just one gets in" with scenarios {
  play(() => {
    joinings = ["bo+1", "bo+2"].map(name => {
      email = "{name}@example.com"
      anonymous().new_call(joining(name, email, requested_code(email)))
    })

    expect race(joinings).count(it => it) == 1 and all_addresses().size == 2
  })
}

const owners: [Str] = ["bo", "bob", "b.o", "zoë"]
const tags: [Str] = ["", "+", "+1", "+a+b", "+bob"]
const domains: [Str] = ["example.com", "example.org", "mail.example.com"]

data Spelling { person: u8, tag: u8, domain: u8, is_upper: Bool }

fn Spelling.owner(self) -> (Str, Str) {
  (owners[@person % owners.size], domains[@domain % domains.size])
}

fn Spelling.address(self) -> Text {
  (person, domain) = @owner()
  address = "{person}{tags[@tag % tags.size]}@{domain}"
  if @is_upper { unicode.upper(address) } else { address }
}

test "addresses share a mailbox just when they differ only in case and tag" (
  one: Spelling,
  other: Spelling,
) {
  respelled = Spelling { ..other, person: one.person, domain: one.domain }
  expect mailbox(one.address()) == mailbox(respelled.address())
  expect (mailbox(one.address()) == mailbox(other.address())) == (one.owner() == other.owner())
}
