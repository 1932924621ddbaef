import test_tabs { css, open_tab }
import server/scenarios { anonymous }
import ./account { join_by_form, joined }
import ./main { play }
import ./thread

test "a newcomer asks a question, but not a blank one" with scenarios, test_tabs {
  play(() => {
    tab = open_tab("/")
    join_by_form(tab, "ann")
    tab.click("Ask a question")
    tab.type("Question", " ")
    tab.type("Details", "It was fine last week.")
    tab.click("Post question")
    expect tab.is_visible("Ask your question in up to 150 characters.")

    tab.type("Question", "Why does my kiln stall?")
    tab.click("Post question")
    expect tab.address() == "/questions/1"
    expect tab.texts(css("h1")) == ["Why does my kiln stall?"]
    expect tab.texts(css(".prose")) == ["It was fine last week."]
    expect tab.has_text(css(".byline"), "ann asked")
  })
}

test "a sign-out clears every tab, and a visitor can't read or ask" with scenarios, test_tabs {
  play(() => {
    asking = Server.questions.ask(Wording { title: "Why?", details: "" })
    id = joined("bo").send(asking)
    tab = open_tab("/questions/{id}")
    join_by_form(tab, "ann")
    expect tab.is_visible("Why?")

    other = open_tab("/")
    other.click("Account menu")
    other.click("Sign out")
    expect tab.is_visible("Sign in") and not tab.is_visible("Why?")
    expect anonymous().send(Server.thread.get(id)) fails e and e.kind is :signed_out
    expect anonymous().send(asking) fails e and e.kind is :signed_out
  })
}

test "a link to a question that was never asked says so" with scenarios, test_tabs {
  play(() => {
    expect joined("ann").open_tab("/questions/7").is_visible("There's no such question.")
  })
}
