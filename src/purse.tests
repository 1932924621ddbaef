import test_tabs { css }
import server/scenarios { wait }
import ../share/terms { two_weeks }
import ./account { joined, signed_in }
import ./casts { contested_question }
import ./main { play }
import ./scenes { asks, backs, closes, column }

test "a statement accounts for every point, newest first" with scenarios, test_tabs {
  play(() => {
    (cast, admin) = (contested_question(), signed_in("admin"))
    (bees, looms) = (asks(cast.ann, "Bees"), asks(cast.ann, "Looms"))
    backs(cast.di, bees, 40)
    backs(cast.di, looms, 3)
    wait(two_weeks)
    for id in [1, bees] { closes(admin, id) }

    tab = cast.di.open_tab("/")
    tab.click("116 points")
    expect tab.texts(css(".stats dd")) == ["116", "3", "19", "0"]
    expect tab.texts(css(".open-pledges a")) == ["Looms"]
    expect column(tab, 1) == [
      "Pledge returned",
      "Share at closing",
      "Pledge",
      "Pledge",
      "Award from a backer",
      "Starting purse",
    ]
    expect column(tab, 2)[..3] == ["Bees", "Why does my kiln stall?", "Looms"]
    expect column(tab, 4) == ["+40", "+9", "-3", "-40", "+10", "+100"]
    expect column(tab, 5) == ["116", "76", "67", "70", "110", "100"]

    // Bo awarded 10, and the closing divided 18 more.
    expect cast.bo.open_tab("/purse").texts(css(".stats dd")) == ["72", "0", "0", "28"]
  })
}

test "the board reminds a backer of the answers that they could reward" with scenarios, test_tabs {
  play(() => {
    cy = contested_question().cy
    backs(cy, asks(cy, "Bees"), 2)
    tab = cy.open_tab("/")
    expect tab.texts(css(".open-pledges .points")) == ["7", "2"]

    // One of the three answers is Cy's own.
    expect tab.texts(css(".open-pledges small")) == [
      "2 answers to judge · can close from Mar 15",
      "Waiting for an answer · can close from Mar 15",
    ]
  })
}

test "a newcomer's statement has just their purse" with scenarios, test_tabs {
  play(() => {
    tab = joined("ann").open_tab("/purse")
    expect tab.texts(css(".stats dd")) == ["100", "0", "0", "0"]
    expect column(tab, 1) == ["Starting purse"] and tab.is_visible("Find a question to back.")
  })
}
