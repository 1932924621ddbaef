// The example under "Trying it" in README.md, step by step.
import test_tabs { BrowserTab, css, open_tab }
import server/scenarios { move_clock }
import ../share/terms { two_weeks }
import ./account { join_by_form, sign_in_by_form, signed_in }
import ./main { play }
import ./scenes { pledge_by_form, purse_of }

const title = "Why does my kiln stall?"

fn sign_out(tab: BrowserTab) {
  tab.click("Account menu")
  tab.click("Sign out")
}

fn purses() -> List<Int> {
  ["ann", "bo", "cy", "admin"].map(name => purse_of(signed_in(name)))
}

test "the README's example leaves the purses that it says" with scenarios, test_tabs {
  play(() => {
    tab = open_tab("/")
    join_by_form(tab, "ann")
    tab.click("Ask a question")
    tab.type("Question", title)
    tab.click("Post question")
    pledge_by_form(tab, 25)
    sign_out(tab)

    for name in ["bo", "cy"] {
      join_by_form(tab, name)
      tab.click(title)
      tab.type("Your answer", "Check the relay.")
      tab.click("Post answer")
      sign_out(tab)
    }

    sign_in_by_form(tab, "admin", "a-password")
    tab.click(title)
    for (points, name) in [(5, "bo"), (10, "cy")] {
      pledge_by_form(tab, points)
      tab.click("Award {points} points to {name}")
      tab.click("Award")
    }

    expect tab.is_visible("If it closed now")
    expect tab.texts(css(".payouts li")) == ["bo answer 1 9", "cy answer 2 16"]
    expect purses() == [75, 105, 110, 85]

    move_clock(two_weeks)
    tab.reload()
    tab.click("Close question")
    tab.click("Close it")
    expect purses() == [75, 114, 126, 85]
  })
}
