import test_tabs { css }
import server/scenarios { TestClient, becomes_true, wait }
import ../share/terms { two_weeks }
import ./account { joined, signed_in }
import ./comments
import ./main { play }
import ./questions
import ./scenes { asks, backs, board_titles, closes, finds, replies, rewards }

// The most has been pledged to Kilns, but the least of that is left to win.
fn fill_board(ann: TestClient, bo: TestClient) {
  (kilns, bees, looms) = (asks(ann, "Kilns"), asks(ann, "Bees"), asks(bo, "Looms"))
  replies(bo, kilns)
  backs(ann, kilns, 50)
  rewards(ann, kilns, 1)
  backs(ann, kilns, 4)
  backs(ann, bees, 9)
  backs(bo, bees, 21)
  backs(bo, looms, 20)
}

test "the largest reward comes first, and the order follows new pledges" with scenarios, test_tabs {
  play(() => {
    (ann, bo) = (joined("ann"), joined("bo"))
    fill_board(ann, bo)
    tab = ann.open_tab("/")
    expect board_titles(tab) == ["Bees", "Looms", "Kilns"]
    expect tab.texts(css(".prize")) == ["30 to win", "20 to win", "4 to win"]
    expect tab.texts(css(".facts > :nth-child(1)")) == ["0 answers", "0 answers", "1 answer"]
    expect tab.texts(css(".facts > :nth-child(2)")) == ["2 backers", "1 backer", "1 backer"]
    expect tab.texts(css(".questions .badge")) == ["You pledged 9", "You pledged 4"]

    // In a tie, the question that has waited longer comes first.
    backs(bo, 1, 26)
    expect becomes_true(5s, () => board_titles(tab) == ["Kilns", "Bees", "Looms"])
    tab.type("Order", "Newest")
    expect board_titles(tab) == ["Looms", "Bees", "Kilns"]

    // Someone who has awarded their pledge still counts as a backer.
    rewards(ann, 1, 1)
    tab.type("Order", "Oldest")
    expect board_titles(tab) == ["Kilns", "Bees", "Looms"]
      and tab.texts(css(".prize"))[0] == "26 to win"
    expect tab.texts(css(".facts > :nth-child(2)"))[0] == "2 backers"
  })
}

test "each tab counts and lists its own questions" with scenarios, test_tabs {
  play(() => {
    (ann, admin) = (joined("ann"), signed_in("admin"))
    fill_board(ann, joined("bo"))
    wait(two_weeks)
    for id in [1, 2] { closes(admin, id) }
    replies(ann, asks(ann, "Tides"))
    _ = asks(ann, "Yeast")

    tab = ann.open_tab("/")
    expect board_titles(tab) == ["Looms", "Tides", "Yeast"] and tab.is_visible("Open 3")
    tab.click("Unanswered 2")
    expect board_titles(tab) == ["Looms", "Yeast"]
    tab.click("Due to close 1")
    expect board_titles(tab) == ["Looms"]
    tab.click("Closed 2")
    expect board_titles(tab) == ["Kilns", "Bees"]
      and tab.texts(css(".prize")) == ["54 won", "0 won"]
    expect tab.count(css(".questions .badge")) == 0
  })
}

test "a search needs all of its words, in the title or the details" with scenarios, test_tabs {
  play(() => {
    ann = joined("ann")
    tab = ann.open_tab("/")
    expect tab.is_visible("There are no open questions. What are you stuck on?")
    _ = ann.send(Server.questions.ask(Wording { title: "Crème brûlée", details: "It splits." }))
    _ = asks(ann, "My glaze splits")

    tab.type("Search", "SPLITS creme")
    expect becomes_true(5s, () => board_titles(tab) == ["Crème brûlée"])
      and tab.is_visible("Open 1")
    tab.type("Search", "glaze creme")
    expect becomes_true(5s, () => tab.is_visible("Nothing here matches."))
  })
}

test "a search looks at a question's topics, but not at its answers or comments" with scenarios {
  play(() => {
    (ann, bo) = (joined("ann"), joined("bo"))
    id = asks(ann, "Kiln stalls", ["firing"])
    replies(bo, id, "Check the relay.")
    bo.send(Server.comments.add(id, none, "Gas?"))
    expect finds(ann, "firing") == [id] and finds(ann, "kiln firing") == [id]
    expect finds(ann, "relay").is_empty() and finds(ann, "gas").is_empty()
  })
}

test "the search field takes 200 characters, and no more" with scenarios, test_tabs {
  play(() => {
    (ann, longest) = (joined("ann"), "kiln ".repeat(40))
    _ = (asks(ann, "Kilns"), asks(ann, "Bees"))
    tab = ann.open_tab("/")
    tab.type("Search", "{longest}bees")
    expect becomes_true(5s, () => board_titles(tab) == ["Kilns"]) and tab.value("Search") == longest

    tab.visit("/?search={"k".repeat(201)}")
    expect board_titles(tab) == ["Kilns", "Bees"] and tab.value("Search") == ""
  })
}

test "the second page starts where the first ends, and there's no third" with scenarios, test_tabs {
  play(() => {
    ann = joined("ann")
    for number in 1..=22 { _ = asks(ann, "Q{number}") }
    tab = ann.open_tab("/")
    expect board_titles(tab).size == 20 and board_titles(tab).last() == "Q20"
    tab.click("Next page")
    expect board_titles(tab) == ["Q21", "Q22"]
    expect ann.send(Server.board.list(Filter { page: Int.max_value() })).page == 2
    expect ann.send(Server.board.list(Filter { page: -1 })).page == 1
  })
}

test "asking for page 3 gives the last page, until there are three" with scenarios {
  // The open questions, the last page, and the questions on it.
  steps = [(0, 1, 0), (20, 1, 20), (21, 2, 1), (40, 2, 20), (41, 3, 1)]
  play(() => {
    ann = joined("ann")
    var asked = 0
    for (open, last_page, on_it) in steps {
      while asked < open { asked = asks(ann) }
      shown = ann.send(Server.board.list(Filter { page: 3 }))
      expect shown.page == last_page and shown.page_count == last_page and shown.cards.size == on_it
    }
  })
}
