import test_tabs { css }
import server/scenarios { TestClient, becomes_true, move_clock }
import ../share/terms { two_weeks }
import ./account { joined }
import ./main { play }
import ./people { invited }
import ./scenes { asks, backs, closes }

test "someone who is asking is shown the closest questions, with their rewards"
    with scenarios, test_tabs {
  play(() => {
    ann = joined("ann")
    backs(ann, asks(ann, "Which kiln should I buy?"), 40)
    backs(ann, asks(ann, "My KILN seems to stall"), 6)
    _ = asks(ann, "Why does the tide turn?")

    tab = joined("bo").open_tab("/ask")
    tab.type("Question", "Why does the kiln stall?")
    expected: List<Text> = ["My KILN seems to stall 6 to win", "Which kiln should I buy? 40 to win"]
    expect becomes_true(5s, () => tab.texts(css(".similar li")) == expected)
  })
}

test "five are suggested, by the words in common and then by reward, even if one is closed"
    with scenarios, test_tabs {
  play(() => {
    (ann, (mo, _)) = (joined("ann"), invited("mo", :moderator))
    closed = asks(ann, "Kiln stalls badly")
    move_clock(two_weeks)
    closes(mo, closed)
    for points in 2..=7 { backs(ann, asks(ann, "Kiln {points}"), points) }

    tab = ann.open_tab("/ask")
    tab.type("Question", "Kiln stalls")
    expected: List<Text> = [
      "Kiln stalls badly Closed",
      "Kiln 7 7 to win",
      "Kiln 6 6 to win",
      "Kiln 5 5 to win",
      "Kiln 4 4 to win",
    ]
    expect becomes_true(5s, () => tab.texts(css(".similar li")) == expected)
  })
}

fn suggested(member: TestClient, title: Title) -> List<Int> {
  member.send(Server.similar.to(title)).map(card => card.id)
}

test "a word counts once, however often the new title has it" with scenarios {
  play(() => {
    ann = joined("ann")
    (kiln, glaze) = (asks(ann, "Which kiln?"), asks(ann, "My glaze cracks"))
    expect suggested(ann, "Glaze cracks in a gas kiln, a wood kiln or any kiln") == [glaze, kiln]
  })
}

test "no language's punctuation is part of a word" with scenarios {
  play(() => {
    ann = joined("ann")
    (spanish, russian) = (asks(ann, "¿Horno roto?"), asks(ann, "Что такое «обжиг»?"))
    expect suggested(ann, "Mi horno") == [spanish]
    expect suggested(ann, "Долгий обжиг") == [russian]
  })
}
