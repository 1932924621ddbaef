import test_tabs { css }
import server/scenarios { becomes_true, wait }
import ./account { joined }
import ./main { play }
import ./races { race }
import ./scenes { asks, awarding, backs, outcome, purse_of, replies, rewards }

test "each backer chooses their own winner, who is paid at once" with scenarios, test_tabs {
  play(() => {
    (ann, bo, cy, di) = (joined("ann"), joined("bo"), joined("cy"), joined("di"))
    id = asks(ann)
    backs(ann, id, 30)
    backs(bo, id, 12)
    backs(di, id, 7)
    replies(cy, id)
    replies(di, id)
    rewards(bo, id, 2)

    (backer, winner) = (ann.open_tab("/questions/{id}"), cy.open_tab("/"))
    backer.click("Award 30 points to cy")
    backer.click("Award")
    expect backer.is_visible("7 points to be won") and backer.is_visible("42 more already awarded")
    expect backer.texts(css(".answer .points")) == ["Won 30 points", "Won 12 points"]
    expect backer.texts(css(".winnings")) == ["30 from ann", "12 from bo"]
    expect backer.texts(css(".backers li"))
      == ["ann chose cy 30", "bo chose di 12", "di undecided 7"]
    expect backer.count(css(".answer button.gold")) == 0
    expect becomes_true(5s, () => winner.texts(css(".purse")) == ["130 points"])
    expect [ann, bo, di].map(member => purse_of(member)) == [70, 88, 105]
  })
}

test "nobody awards points to their own answer" with scenarios, test_tabs {
  play(() => {
    ann = joined("ann")
    id = asks(ann)
    backs(ann, id, 30)
    replies(ann, id)
    replies(joined("bo"), id)
    expect ann.open_tab("/questions/{id}").texts(css(".answer button.gold"))
      == ["Award 30 points to bo"]
    expect outcome(ann, awarding(ann, id, 1)) == "You can't award points to your own answer."
  })
}

test "an award takes a pledge to that very question, and an answer that exists" with scenarios {
  play(() => {
    (ann, bo) = (joined("ann"), joined("bo"))
    (backed, other) = (asks(ann), asks(ann))
    backs(ann, backed, 30)
    backs(bo, other, 30)
    replies(bo, other, "Yes.")
    forged = Choice { question_id: other, answer: 1, text: "Yes.", points: 30 }
    expect outcome(ann, Server.awards.give(Seen.of(forged)))
      == "You have no undecided pledge on this question."
    expect outcome(ann, Server.awards.give(Seen.of(Choice { ..forged, question_id: backed })))
      == "There's no such answer."
  })
}

test "a pledge that's sent to two answers at once reaches one" with scenarios {
  play(() => {
    (ann, bo, cy) = (joined("ann"), joined("bo"), joined("cy"))
    id = asks(ann)
    backs(ann, id, 30)
    replies(bo, id)
    replies(cy, id)
    worked = race([1, 2].map(answer => ann.new_call(awarding(ann, id, answer))))
    expect worked[0] != worked[1]
    expect [purse_of(bo), purse_of(cy)] == if worked[0] { [130, 100] } else { [100, 130] }
  })
}

test "a screen that's behind can't award more than it showed" with scenarios {
  play(() => {
    (ann, bo) = (joined("ann"), joined("bo"))
    id = asks(ann)
    backs(ann, id, 5)
    replies(bo, id)
    stale = awarding(ann, id, 1)
    backs(ann, id, 90)
    expect outcome(ann, stale).contains("has changed since you saw it")
    expect purse_of(bo) == 100
  })
}

test "a backer who pledges again can reward a second answer" with scenarios, test_tabs {
  play(() => {
    (ann, bo, cy) = (joined("ann"), joined("bo"), joined("cy"))
    id = asks(ann)
    replies(bo, id)
    replies(cy, id)
    backs(ann, id, 20)

    // The first award arrives again after the second pledge, and mustn't take that too.
    tab = ann.open_tab("/questions/{id}")
    tab.set_network(:repeat(5s))
    tab.click("Award 20 points to bo")
    tab.click("Award")
    backs(ann, id, 20)
    wait(45s)
    rewards(ann, id, 2)
    expect [ann, bo, cy].map(member => purse_of(member)) == [60, 120, 120]
  })
}
