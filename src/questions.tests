import test_tabs { css, open_tab }
import server/scenarios { anonymous, kill, move_clock, start }
import ./account { join_by_form, joined }
import ./answers
import ./comments
import ./main { play }
import ./scenes { asks, backing, backs, outcome, replies, sees }
import ./thread

test "a newcomer asks a question, but not a blank one" with scenarios, test_tabs {
  play(() => {
    tab = open_tab("/")
    join_by_form(tab, "ann")
    tab.click("Ask a question")
    tab.type("Question", " ")
    tab.type("Details", "It was fine last week.")
    tab.click("Post question")
    expect tab.is_visible("Ask your question in up to 150 characters.")

    tab.type("Question", "Why does my kiln stall?")
    tab.click("Post question")
    expect tab.address() == "/questions/1"
    expect tab.texts(css("h1")) == ["Why does my kiln stall?"]
    expect tab.texts(css(".prose")) == ["It was fine last week."]
    expect tab.has_text(css(".byline"), "ann asked")
  })
}

test "a sign-out clears every tab, and a visitor can't read or ask" with scenarios, test_tabs {
  play(() => {
    asking = Server.questions.ask(Wording { title: "Why?", details: "" })
    id = joined("bo").send(asking)
    tab = open_tab("/questions/{id}")
    join_by_form(tab, "ann")
    expect tab.is_visible("Why?")

    other = open_tab("/")
    other.click("Account menu")
    other.click("Sign out")
    expect tab.is_visible("Sign in") and not tab.is_visible("Why?")
    expect anonymous().send(Server.thread.get(id)) fails e and e.kind is :signed_out
    expect anonymous().send(asking) fails e and e.kind is :signed_out
  })
}

test "a link to a question that was never asked says so" with scenarios, test_tabs {
  play(() => {
    expect joined("ann").open_tab("/questions/7").is_visible("There's no such question.")
  })
}

test "an asker rewords their question, which stops a pledge to the old one"
    with scenarios, test_tabs {
  play(() => {
    (ann, bo) = (joined("ann"), joined("bo"))
    id = asks(ann)
    backs(ann, id, 5)
    stale = backing(bo, id, 50)

    tab = ann.open_tab("/questions/{id}")
    tab.click("Edit question")
    tab.type("Question", "Which kiln should I buy?")
    tab.click("Save")
    expect tab.texts(css("h1")) == ["Which kiln should I buy?"]
    expect tab.has_text(css(".byline"), "edited")
    expect outcome(bo, stale) == "The question has changed since you saw it. Take another look."
  })
}

test "a post that's saved with the same words, or a topic in another case, isn't marked as edited"
    with scenarios, test_tabs {
  play(() => {
    (ann, bo) = (joined("ann"), joined("bo"))
    id = asks(ann, topics: ["firing"])
    wording = sees(ann, id).wording
    change = Edit.of(wording, Wording { ..wording, topics: ["Firing"] })
    expect ann.send(Server.questions.reword(id, change)) == wording

    replies(bo, id)
    tab = bo.open_tab("/questions/{id}")
    tab.click("Edit answer 1")
    tab.click("Save")

    // The form may not send words that haven't changed, so this does.
    _ = bo.send(Server.answers.reword(id, 1, Edit.of("Check the relay.", "Check the relay.")))
    tab.reload()
    expect tab.count(css(".byline")) == 2 and not tab.screen().contains("edited")
  })
}

test "nobody else can reword a question, and nor can its asker once others rely on it"
    with scenarios {
  play(() => {
    (ann, bo) = (joined("ann"), joined("bo"))
    (backed, answered) = (asks(ann), asks(ann))
    change = Edit.of(sees(ann, backed).wording, Wording { title: "How?", details: "" })
    expect outcome(bo, Server.questions.reword(backed, change)) == "That isn't your question."

    backs(bo, backed, 1)
    replies(bo, answered)
    for id in [backed, answered] {
      expect not sees(ann, id).may.has(:reword)
      expect outcome(ann, Server.questions.reword(id, change)).starts_with("Others have backed")
    }
  })
}

test "after 200 posts a member can still pledge, and their next post waits for a new day"
    with scenarios, test_tabs {
  set_time_limit(5m)
  play(() => {
    ann = joined("ann")
    for _ in 0..198 { _ = asks(ann) }
    (answering, commenting) = (Server.answers.add(1, "Yes."), Server.comments.add(1, none, "Hm."))
    for call in [answering, commenting] { ann.send(call) }
    kill()
    start([])

    refusal = "You've posted 200 times today. Try again after midnight UTC."
    for call in [answering, commenting] { expect outcome(ann, call) == refusal }
    expect outcome(ann, backing(ann, 1, 5)) == "accepted"
    expect outcome(joined("bo"), answering) == "accepted"

    tab = ann.open_tab("/ask")
    tab.type("Question", "One more?")
    tab.click("Post question")
    expect tab.is_visible(refusal)
    move_clock(15h)  // A scene starts just after 09:00 UTC.
    tab.click("Post question")
    expect tab.texts(css("h1")) == ["One more?"]
  })
}
