import test_tabs { css }
import server/scenarios { becomes_true }
import ./account { joined }
import ./main { play }
import ./scenes { asks, backs }

test "someone who is asking is shown the closest questions, with their rewards"
    with scenarios, test_tabs {
  play(() => {
    ann = joined("ann")
    backs(ann, asks(ann, "Which kiln should I buy?"), 40)
    backs(ann, asks(ann, "My KILN seems to stall"), 6)
    _ = asks(ann, "Why does the tide turn?")

    tab = joined("bo").open_tab("/ask")
    tab.type("Question", "Why does the kiln stall?")
    expected: List<Text> = ["My KILN seems to stall 6 to win", "Which kiln should I buy? 40 to win"]
    expect becomes_true(5s, () => tab.texts(css(".similar li")) == expected)
  })
}
