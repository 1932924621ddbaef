import test_tabs { BrowserTab, css }
import server/scenarios
import ./account { joined }
import ./main { play }
import ./scenes { asks, board_titles }

fn ask_about(tab: BrowserTab, topics: [Str]) {
  tab.type("Question", "Why won't it rise?")
  for topic in topics {
    tab.type("Topics", topic)
    tab.press("enter")
  }

  tab.click("Post question")
}

test "a topic is the same however it's typed, and leads to its questions"
    with scenarios, test_tabs {
  play(() => {
    ann = joined("ann")
    _ = asks(ann, "Swarms", ["bees"])
    _ = asks(ann, "Cider", ["yeast"])
    tab = ann.open_tab("/ask")
    ask_about(tab, ["Yeast", "YEAST", "Bread & buns"])
    expect tab.texts(css(".topic")) == ["yeast", "bread & buns"]

    tab.click("bread & buns")
    expect board_titles(tab) == ["Why won't it rise?"]
    expect tab.texts(css("aside .topic")) == ["yeast 2", "bees 1", "bread & buns 1"]
    tab.click("yeast 2")
    expect board_titles(tab) == ["Cider", "Why won't it rise?"]
    tab.visit("/?topic=moths")
    expect tab.is_visible("Nothing here matches.")
    tab.click("Show all topics")
    expect tab.count(css(".questions h2")) == 3
  })
}

test "too many topics, or too long a one, is explained" with scenarios, test_tabs {
  play(() => {
    (many, long) = (joined("ann").open_tab("/ask"), joined("bo").open_tab("/ask"))
    ask_about(many, ["a", "b", "c", "d", "e"])
    expect many.has_text(css("form"), "Choose up to four topics.")
    ask_about(long, ["a topic that goes on and on"])
    expect long.has_text(css("form"), "Keep each topic to 24 characters.")
  })
}

test "a new topic isn't swapped for one that contains it" with scenarios, test_tabs {
  play(() => {
    ann = joined("ann")
    _ = asks(ann, "Cider", ["yeast"])
    tab = ann.open_tab("/ask")
    ask_about(tab, ["east"])
    expect tab.texts(css(".topic")) == ["east"]
  })
}

test "topics that look the same are one, however their accents and spaces were typed"
    with scenarios {
  play(() => {
    ann = joined("ann")
    for topic in ["caf\u{e9} au lait", "cafe\u{301} au lait", "Caf\u{e9}  au\u{a0}lait"] {
      _ = asks(ann, "Why?", [topic])
    }

    expect ann.send(Server.topics.list()) == [TopicCount { topic: "caf\u{e9} au lait", count: 3 }]
  })
}
