import test_tabs { css }
import server/scenarios { becomes_true, wait }
import ./account { joined }
import ./main { play }
import ./scenes { asks, awarding, backs, outcome, replies, rewards, sees }

test "answers reach the asker's screen as they're written, earliest first"
    with scenarios, test_tabs {
  play(() => {
    ann = joined("ann")
    id = asks(ann)
    (asker, helper) = (ann.open_tab("/questions/{id}"), joined("bo").open_tab("/questions/{id}"))
    expect asker.is_visible("No answers yet")

    helper.type("Your answer", "An element has failed.")
    helper.click("Post answer")
    expect helper.value("Your answer") == ""
    replies(joined("cy"), id, "It's the relay.")

    expect becomes_true(5s, () => asker.is_visible("2 answers"))
    expect asker.texts(css(".answer .prose")) == ["An element has failed.", "It's the relay."]
    expect asker.texts(css(".answer .byline .name")) == ["bo", "cy"]
    expect asker.texts(css(".answer-number")) == ["Answer 1", "Answer 2"]
  })
}

test "an answer is posted once, even if its reply is lost" with scenarios, test_tabs {
  play(() => {
    ann = joined("ann")
    tab = ann.open_tab("/questions/{asks(ann)}")
    tab.type("Your answer", "It was the fuse.")
    tab.set_network(:lost_reply(1))
    tab.click("Post answer")
    wait(45s)
    expect sees(ann, 1).answers.size == 1
  })
}

test "there's no answering a question that hasn't been asked" with scenarios {
  play(() => {
    expect outcome(joined("ann"), Server.answers.add(1, "First!")) == "There's no such question."
  })
}

test "only its author rewords an answer, and only until it's rewarded" with scenarios, test_tabs {
  play(() => {
    (ann, bo) = (joined("ann"), joined("bo"))
    id = asks(ann)
    backs(ann, id, 5)
    replies(bo, id)
    stale = awarding(ann, id, 1)

    tab = bo.open_tab("/questions/{id}")
    tab.click("Edit answer 1")
    tab.type("Answer", "Buy a new one.")
    tab.click("Save")
    expect tab.texts(css(".answer .prose")) == ["Buy a new one."]
    expect outcome(ann, stale).contains("has changed since you saw it")

    rewording = Server.answers.reword(id, 1, Edit.of("Buy a new one.", "Ha!"))
    expect outcome(ann, rewording) == "That isn't your answer."
    rewards(ann, id, 1)
    expect outcome(bo, rewording) == "This answer has been rewarded, so it can't be changed."
    expect becomes_true(5s, () => not tab.is_visible("Edit answer 1"))
  })
}

test "an answer can have code and links, but no markup of its own" with scenarios, test_tabs {
  play(() => {
    ann = joined("ann")
    replies(ann, asks(ann), "Try `reset`, <b>now</b>: https://a.example/kilns.")
    tab = ann.open_tab("/questions/1")
    expect tab.texts(css(".prose code")) == ["reset"] and tab.count(css(".prose b")) == 0
    expect tab.attribute(css(".prose a"), "href") == "https://a.example/kilns"
  })
}

test "a member's tenth answer is their last, to that question" with scenarios, test_tabs {
  play(() => {
    (ann, bo) = (joined("ann"), joined("bo"))
    (id, other) = (asks(ann), asks(ann))
    for _ in 0..10 { replies(bo, id) }
    expect outcome(bo, Server.answers.add(id, "And...")).starts_with("You've written as many")
    expect bo.open_tab("/questions/{id}")
      .is_visible("One member can write up to 10 answers to a question.")

    rewording = Server.answers.reword(id, 10, Edit.of("Check the relay.", "And..."))
    expect outcome(bo, rewording) == "accepted"
    expect outcome(bo, Server.answers.add(other, "Yes.")) == "accepted"
    expect outcome(ann, Server.answers.add(id, "Yes.")) == "accepted"
  })
}
