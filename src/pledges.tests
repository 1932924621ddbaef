import test_tabs { css }
import server/scenarios { becomes_true, wait }
import ./account { joined }
import ./main { play }
import ./races { race }
import ./scenes { asks, backing, backs, outcome, pledge_by_form, purse_of, sees }

test "pledges leave their backers' purses and add up to the reward" with scenarios, test_tabs {
  play(() => {
    ann = joined("ann")
    tab = ann.open_tab("/questions/{asks(ann)}")
    pledge_by_form(tab, 10)
    pledge_by_form(tab, 5)
    backs(joined("bo"), 1, 40)

    expect becomes_true(5s, () => tab.is_visible("55 points to be won"))
    expect tab.texts(css(".backers li")) == ["bo undecided 40", "ann undecided 15"]
    expect tab.is_visible("You have 15 points here to award.")
    expect tab.texts(css(".purse")) == ["85 points"]
  })
}

test "a pledge that's a mistake is explained or called off, and costs nothing"
    with scenarios, test_tabs {
  play(() => {
    ann = joined("ann")
    tab = ann.open_tab("/questions/{asks(ann)}")
    pledge_by_form(tab, 101)
    expect tab.is_visible("You have only 100 points in your purse.")
    for typed in ["0", "-5"] {
      tab.type(css("[name=points]"), typed)
      tab.click("Pledge")
      expect tab.is_visible("Pledge at least 1 point.")
    }

    tab.type(css("[name=points]"), "100")
    tab.click("Pledge")
    tab.click("Cancel")
    expect purse_of(ann) == 100
  })
}

test "the server refuses a pledge that the page would never send" with scenarios {
  play(() => {
    ann = joined("ann")
    id = asks(ann, "Why?")
    seen = `{"title":"Why?","details":"","topics":[]}`
    expect outcome(ann, Server.pledges.add(id + 1, Seen.of(sees(ann, id).wording), 5))
      == "There's no such question."
    statuses = ["0", "-5", "1.5", "99999999999999999999", "1"].map(points => {
      ann.post("/_calls/pledges/add", "\{\"question_id\":{id},\"seen\":{seen},\"points\":{points}}")
        .status()
    })

    expect statuses == [400, 400, 400, 400, 200]
    expect purse_of(ann) == 99
  })
}

test "the same points can't be pledged twice, even at the same moment" with scenarios {
  set_time_limit(5m)
  play(() => {
    ann = joined("ann")
    ids = [asks(ann), asks(ann), asks(ann), asks(ann)]
    worked = race(ids.map(id => ann.new_call(backing(ann, id, 50))))
    expect worked.count(it => it) == 2 and purse_of(ann) == 0
    expect ids.map(id => sees(ann, id).reward.undecided)
      == worked.map(it => if it { 50 } else { 0 })
  })
}

test "a pledge is made once, whatever the network does" with scenarios, test_tabs {
  play(() => {
    ann = joined("ann")
    tab = ann.open_tab("/questions/{asks(ann)}")
    tab.set_network(each(:lost_request(1), :lost_reply(1), :repeat(5s)))
    pledge_by_form(tab, 30)
    wait(45s)
    expect purse_of(ann) == 70 and tab.is_visible("30 points to be won")
  })
}

test "a pledge is made once, even if the server crashes or its disk fails" with scenarios {
  set_time_limit(5m)
  play(() => {
    ann = joined("ann")
    (pledging, same_call) = (backing(ann, asks(ann), 30), ann.with_header("idempotency-key", "k"))
    _ = simulate(() => same_call.post_call(pledging))
    same_call.send(pledging)
    expect purse_of(ann) == 70 and sees(ann, 1).reward.undecided == 30
  })
}
