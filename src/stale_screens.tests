// What people are told when something changes while they're in the middle of acting on it.
import calls { Edit }
import test_tabs { css }
import server/scenarios { becomes_true, wait }
import ../share/terms { two_weeks }
import ./account { joined, signed_in }
import ./casts { contested_question }
import ./main { play }
import ./posts { Wording }
import ./questions
import ./scenes { asks, backs, closes, purse_of, sees }

test "a pledge stops if the question is reworded while it's being confirmed"
    with scenarios, test_tabs {
  play(() => {
    (ann, bo) = (joined("ann"), joined("bo"))
    tab = bo.open_tab("/questions/{asks(ann)}")
    tab.click("Pledge")
    change = Edit.of(sees(ann, 1).wording, Wording { title: "Something else?", details: "" })
    _ = ann.send(Server.questions.reword(1, change))
    wait(5s)

    tab.click("Pledge 10 points")
    expect tab.has_text(css("body"), "has changed since") and purse_of(bo) == 100
  })
}

test "an award stops if the pledge grows while it's being confirmed" with scenarios, test_tabs {
  play(() => {
    cast = contested_question()
    tab = cast.bo.open_tab("/questions/1")
    tab.click("Award 18 points to cy")
    backs(cast.bo, 1, 50)
    wait(5s)

    tab.click("Award")
    expect tab.has_text(css("body"), "has changed since") and purse_of(cast.cy) == 93
  })
}

test "an award that a closing overtakes is refused, in words" with scenarios, test_tabs {
  play(() => {
    (cast, admin) = (contested_question(), signed_in("admin"))
    wait(two_weeks)
    tab = cast.bo.open_tab("/questions/1")
    tab.click("Award 18 points to cy")
    tab.set_network(:late_request(3s))
    tab.click("Award")
    closes(admin, 1)
    expect becomes_true(10s, () => tab.is_visible("This question has been closed."))
    wait(45s)  // so that every copy of the request has arrived
    expect purse_of(cast.cy) == 93
  })
}

test "an answer that's being written when the question closes can still be copied"
    with scenarios, test_tabs {
  play(() => {
    (ann, admin) = (joined("ann"), signed_in("admin"))
    id = asks(ann)
    wait(two_weeks)
    tab = ann.open_tab("/questions/{id}")
    tab.type("Your answer", "An hour's work.")
    closes(admin, id)
    expect becomes_true(10s, () => not tab.is_visible("Post answer"))
    expect tab.screen().contains("An hour's work.")
  })
}
