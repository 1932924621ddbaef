// Names that would let one member pass as another, and names and titles in which nothing shows.
import calls { Edit }
import test_tabs { open_tab }
import server/scenarios { anonymous, checkpoint, kill, start, wait }
import ./account { joined, joining, mailed_code, requested_code, signed_in }
import ./main { play }
import ./people { follows, invited, invites }
import ./posts { Wording }
import ./questions
import ./races { race }
import ./scenes { asks, outcome, purse_of, sees }

const taken = "Someone else has that name."
const unseen = "Enter a name that can be seen."

fn all_names() -> List<Text> {
  signed_in("admin").send(Server.people.list()).map(person => person.name)
}

test "a newcomer can't be Bo, Zoë, the admin or nobody, and then joins with the same code"
    with scenarios {
  play(() => {
    for (name, email) in [("Bo", "bo@example.com"), ("Zoë", "zoe@example.com")] {
      anonymous().send(joining(name, email, requested_code(email)))
    }

    email = "new@example.com"
    code = requested_code(email)
    for name in ["Bo", " b O ", "B\u{200B}o", "Zoe\u{308}", "admin"] {
      expect outcome(anonymous(), joining(name, email, code)) == taken
    }

    for name in ["\u{3164}", "\u{2800}"] {
      expect outcome(anonymous(), joining(name, email, code)) == unseen
    }

    anonymous().send(joining("Bob", email, code))
    expect all_names() == ["Admin", "Bo", "Zoë", "Bob"]
  })
}

test "the form says that a name is taken, and takes another" with scenarios, test_tabs {
  play(() => {
    (_, tab, since) = (joined("bo"), open_tab("/"), checkpoint())
    tab.click("Create an account")
    tab.type("Email", "new@example.com")
    tab.type("Name", "Bo")
    tab.type("Password", "a-password")
    tab.click("Join")
    tab.type("Code", mailed_code("new", since))
    tab.click("Join")
    expect tab.is_visible(taken)

    tab.type("Name", "Bob")
    tab.click("Join")
    expect tab.is_visible("Account menu") and all_names() == ["Admin", "bo", "Bob"]
  })
}

test "an invitation can't have another account's name, or one that can't be seen" with scenarios {
  play(() => {
    (_, (mo, _)) = (joined("bo"), invited("mo", :moderator))
    _ = invites(mo, "Di")
    email = each("new@example.com", "di@example.com")
    expect outcome(mo, Server.people.invite("BO", email, :member)) == taken
    expect outcome(mo, Server.people.invite("\u{200E}", email, :member)) == unseen
    expect all_names() == ["Admin", "bo", "mo", "Di"]
  })
}

test "an invited or disabled account keeps its name, but a withdrawn one doesn't" with scenarios {
  play(() => {
    (admin, (_, bo_id)) = (signed_in("admin"), invited("bo"))
    admin.send(Server.people.set_disabled(bo_id, true))
    _ = invites(admin, "Di")
    email = "new@example.com"
    code = requested_code(email)
    for name in ["Bo", "Di"] {
      expect outcome(anonymous(), joining(name, email, code)) == taken
      expect outcome(admin, Server.people.invite(name, email, :member)) == taken
    }

    admin.send(Server.people.withdraw(admin.send(Server.people.list())[2].id))
    expect outcome(anonymous(), joining("Di", email, code)) == "accepted"
  })
}

test "of two who join as Cy at once, and one who is invited as Cy, just one gets in"
    with scenarios {
  set_time_limit(5m)
  play(() => {
    joinings = ["one@example.com", "two@example.com"].map(
      email => anonymous().new_call(joining("Cy", email, requested_code(email)))
    )
    inviting = signed_in("admin").new_call(Server.people.invite("Cy", "cy@example.com", :member))
    expect race(joinings + [inviting]).count(it => it) == 1
    expect all_names() == ["Admin", "Cy"]
  })
}

test "a member keeps their name, whatever staff do to their account" with scenarios {
  play(() => {
    (admin, (_, id)) = (signed_in("admin"), invited("bo"))
    admin.send(Server.people.set_role(id, :moderator))
    for is_disabled in [true, false] { admin.send(Server.people.set_disabled(id, is_disabled)) }
    for call in [
      Server.people.invite("Bob", "bo@example.com", :member),
      Server.people.withdraw(id),
    ] {
      expect admin.post_call(call).status() is 400..=499
    }

    expect all_names() == ["Admin", "bo"]
  })
}

test "inviting someone again corrects their name, and frees the old one" with scenarios {
  play(() => {
    (mo, _) = invited("mo", :moderator)
    for name in ["Dy", "Dy"] {
      mo.send(Server.people.invite(name, "di@example.com", :member))
    }

    wait(1m)
    expect follows(invites(mo, "Di")) == "accepted"
    expect signed_in("di").send(Server.account.me()).name == "Di"

    _ = joined("Dy")
    expect all_names() == ["Admin", "mo", "Di", "Dy"]
  })
}

test "a second admin that the settings add is called Admin too" with scenarios {
  play(() => {
    kill()
    start(["ADMIN_EMAIL=other@example.com"])
    expect all_names() == ["Admin", "Admin"] and purse_of(signed_in("other")) == 100
  })
}

test "a question can't be given a title in which nothing shows" with scenarios, test_tabs {
  play(() => {
    (ann, refusal) = (joined("ann"), "Enter a question that can be seen.")
    id = asks(ann)
    for title in ["\u{3164}", "\u{2800}", "\u{AD}", "\u{200E}"] {
      wording = Wording { title, details: "Some details." }
      expect outcome(ann, Server.questions.ask(wording)) == refusal
      change = Edit.of(sees(ann, id).wording, wording)
      expect outcome(ann, Server.questions.reword(id, change)) == refusal
    }

    tab = ann.open_tab("/ask")
    tab.type("Question", "\u{3164}")
    tab.click("Post question")
    expect tab.is_visible(refusal)
  })
}

const invisibles: [Str] = [
  " ", "\t", "\u{1}", "\u{7F}", "\u{A0}", "\u{AD}", "\u{34F}", "\u{115F}", "\u{200B}", "\u{200D}",
  "\u{200E}", "\u{2028}", "\u{2060}", "\u{2800}", "\u{3000}", "\u{3164}", "\u{FE0F}", "\u{FEFF}",
  "\u{FFA0}", "\u{FFF9}", "\u{FFFC}", "\u{1D159}", "\u{E0041}",
]

// Each row has the ways to write one letter, with | wherever something invisible could go.
const letters: [[Str]] = [
  ["b", "B"],
  ["e", "E"],
  ["ë", "Ë", "e|\u{308}", "E|\u{308}"],
  ["ệ", "Ệ", "e|\u{323}|\u{302}", "E|\u{302}|\u{323}", "ê|\u{323}"],
  ["σ", "ς", "Σ"],
  ["ß", "s|s", "S|S"],
  ["한", "\u{1112}|\u{1161}|\u{11AB}"],
  ["-"],
  ["🧊"],
]

data Keystroke { letter: u8, spelling: u8, padding: List<u8> }

fn Keystroke.row(self) -> Int { @letter % letters.size }

fn typed(keystrokes: [Keystroke]) -> Text {
  keystrokes
    .map(it => {
      (ways, gap) =
        (letters[it.row()], it.padding.map(n => invisibles[n % invisibles.size]).join(""))
      "|{ways[it.spelling % ways.size]}|".replace("|", gap)
    })
    .join("")
}

test "names are the same just when they have the same letters" (
  one: [Keystroke],
  other: [Keystroke],
) {
  plain = one.map(it => Keystroke { letter: it.letter, spelling: 0, padding: [] })
  expect key(typed(one)) == key(typed(plain))
  expect (key(typed(one)) == key(typed(other)))
    == (one.map(it => it.row()) == other.map(it => it.row()))
  expect shows_something(typed(one)) == not one.is_empty()
}

expect not shows_something(invisibles.join(""))
expect key("Zoe") != key("Zoë")
