// What a question's screen says about closing. closing.tests works out the figures.
import test_tabs { css }
import server/scenarios { becomes_true, wait }
import ../share/terms { two_weeks }
import ./account { joined, signed_in }
import ./casts { contested_question }
import ./main { play }
import ./scenes { asks, backs }

test "everyone sees what closing would pay, and then that it paid it" with scenarios, test_tabs {
  play(() => {
    (cast, admin) = (contested_question(), signed_in("admin"))
    wait(two_weeks)
    (member, moderator) = (cast.bo.open_tab("/questions/1"), admin.open_tab("/questions/1"))
    expect member.texts(css(".payouts li")) == ["di answer 2 9", "ed answer 3 16"]
    expect member.attribute(css(".payouts li:first-child .bar"), "style")?.contains("36%") == true
    expect member.has_text(css(".explanation"), "25 undecided points, divided")
    expect member.has_text(css(".when"), "It has had its two weeks")
    expect not member.is_visible("Close question")

    moderator.click("Close question")
    expect moderator.is_visible("That pays out 25 points, and it can't be reopened.")
    moderator.click("Close it")
    expect becomes_true(5s, () => member.is_visible("55 points won"))
    expect member.texts(css(".payouts li")) == ["di answer 2 9", "ed answer 3 16"]
    expect member.texts(css(".answer .points")) == ["Won 19 points", "Won 36 points"]
    expect member.texts(css(".winnings"))
      == ["10 from bo and 9 at closing", "20 from ann and 16 at closing"]
    expect member.is_visible("Closed by Admin on Mar 15, 2027.")
    expect member.count(css("button.gold")) == 0 and not member.is_visible("Post answer")
    expect not member.has_text(css("aside"), "to award")
      and not moderator.is_visible("Close question")
  })
}

test "a young question says when it can close, and that its pledges would go back"
    with scenarios, test_tabs {
  play(() => {
    ann = joined("ann")
    backs(ann, asks(ann), 12)
    wait(two_weeks - 1h)
    tab = signed_in("admin").open_tab("/questions/1")
    expect tab.has_text(css(".when"), "A moderator can close it from Mar 15, 2027")
    expect tab.is_visible("12 undecided points, returned because nothing was awarded.")
    expect tab.texts(css(".payouts li")) == ["ann 12"]
    expect not tab.is_visible("Close question")
  })
}
