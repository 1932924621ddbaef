import test_tabs { BrowserTab, css, open_tab }
import server/scenarios { TestClient, anonymous, becomes_true, checkpoint, wait }
import ./account { joined, mailed_code, signed_in }
import ./casts { ann_with_notices }
import ./hiding
import ./main { play }
import ./reset
import ./scenes { backs, notices_of, outcome, replies, told, unread }

fn answers_on(member: TestClient, page: Int) -> List<Int> {
  notices_of(member, page).notices.filter_map(notice => notice.answer)
}

test "a list has the newest first, 20 to a page, and a page that isn't there gives the nearest"
    with scenarios {
  play(() => {
    ann = ann_with_notices(25)
    for page in [1, 0, Int.min_value()] {
      expect answers_on(ann, page) == List.filled_by(20, i => 25 - i)
    }

    for page in [2, 3, Int.max_value()] { expect answers_on(ann, page) == [5, 4, 3, 2, 1] }

    // What's left out takes no place on a page.
    admin = signed_in("admin")
    for number in 21..=25 { admin.send(Server.hiding.set_answer(1, number, true)) }
    expect answers_on(ann, 1) == List.filled_by(20, i => 20 - i) and notices_of(ann).page_count == 1
  })
}

test "marking all read covers every page, but not a notice that came after the screen was drawn"
    with scenarios {
  play(() => {
    ann = ann_with_notices(25)
    drawn = notices_of(ann, each(1, 2)).drawn
    replies(signed_in("di"), 1)
    ann.send(Server.notices.mark_all_read(drawn))
    expect unread(ann) == 1
    expect notices_of(ann).notices.filter(it => not it.is_read).map(it => it.answer) == [26]
  })
}

test "a notice that's left out can't be marked, and comes back as it was" with scenarios {
  is_back_first = each(true, false)
  play(() => {
    (ann, admin) = (ann_with_notices(3), signed_in("admin"))
    ids = notices_of(ann).notices.map(notice => notice.id).reversed()
    ann.send(Server.notices.mark_read(ids[0]))
    for number in [1, 2] { admin.send(Server.hiding.set_answer(1, number, true)) }
    expect outcome(ann, Server.notices.mark_read(ids[1])) == "There's no such notice."

    marking = Server.notices.mark_all_read(notices_of(ann).drawn)
    if not is_back_first { ann.send(marking) }
    for number in [1, 2] { admin.send(Server.hiding.set_answer(1, number, false)) }
    if is_back_first { ann.send(marking) }
    expect notices_of(ann).notices.map(notice => notice.is_read) == [true, false, true]
  })
}

test "neither another member nor the admin can read or mark a member's notices" with scenarios {
  play(() => {
    ann = ann_with_notices(2)
    hers = notices_of(ann)
    for other in [signed_in("bo"), signed_in("admin")] {
      expect told(other).is_empty() and unread(other) == 0
      expect outcome(other, Server.notices.mark_read(hers.notices[0].id))
        == "There's no such notice."
      other.send(Server.notices.mark_all_read(hers.drawn))
    }

    // Cy and Ann are told of the same answer, and each reads their own notice of it.
    cy = signed_in("cy")
    backs(cy, 1, 5)
    replies(signed_in("bo"), 1)
    cy.send(Server.notices.mark_read(notices_of(ann).notices[0].id))
    expect unread(ann) == 3 and unread(cy) == 0
  })
}

// ## The screens

fn counts(tab: BrowserTab, unread: Int) -> Bool {
  tab.texts(css(".unread-count")) == if unread == 0 { [] } else { ["{unread} unread"] }
}

test "every screen shows a member how many are unread, and keeps up" with scenarios, test_tabs {
  address =
    each("/", "/questions/1", "/account", "/notices", "/forgot-password", "/questions/9", "/x")
  play(() => {
    ann = ann_with_notices(0)
    tab = ann.open_tab(address)
    expect counts(tab, 0)
    for count in 1..=2 {
      replies(signed_in("bo"), 1)
      expect becomes_true(3s, () => counts(tab, count))
    }

    wait(1s)
    tab.click("Notices 2 unread")
    expect tab.texts(css(".news")) == ["bo wrote answer 2.", "bo wrote answer 1."]
    expect not open_tab(address).screen().contains("Notices") and unread(anonymous()) is none
  })
}

test "a member reads their list, opens a notice, and marks the rest read"
    with scenarios, test_tabs {
  play(() => {
    ann = ann_with_notices(25)
    tab = ann.open_tab("/notices")
    expect tab.count(css(".inbox li")) == 20 and tab.count(css(".inbox .badge")) == 20
    expect tab.texts(css(".inbox li:first-child a > *"))
      == ["Why does my kiln stall?", "Unread", "di wrote answer 25.", "Mar 1, 2027, 9:00 AM"]
    tab.click("Next page")
    expect tab.texts(css(".news")) == List.filled_by(5, i => "bo wrote answer {5 - i}.")

    tab.click(css(".news", text: "bo wrote answer 4."))
    expect tab.address().starts_with("/questions/1?") and tab.address().ends_with("#answer-4")
    expect becomes_true(3s, () => counts(tab, 24))
    tab.back()
    expect tab.texts(css("li:not(.unread) .news")) == ["bo wrote answer 4."]

    // The 26th doesn't reach this screen before she presses.
    wait(1s)
    tab.set_network(:offline)
    replies(signed_in("di"), 1)
    tab.click("Mark all read")
    tab.set_network(:ok)
    expect becomes_true(30s, () => counts(tab, 1))
    tab.visit("/notices")
    expect tab.texts(css(".unread .news")) == ["di wrote answer 26."]
    tab.click("Mark all read")
    expect counts(tab, 0) and tab.is_disabled("Mark all read")
  })
}

test "a link to someone else's notice just opens the question" with scenarios, test_tabs {
  play(() => {
    (ann, bo) = (ann_with_notices(1), signed_in("bo"))
    expect bo.open_tab("/notices").is_visible("You have no notices.")
    tab = bo.open_tab("/questions/1?notice={notices_of(ann).notices[0].id}")
    wait(1s)
    expect tab.is_visible("1 answer") and not tab.screen().contains("no such") and unread(ann) == 1
  })
}

test "keeping the count up doesn't get in the way of resetting a password"
    with scenarios, test_tabs {
  play(() => {
    (ann, since) = (ann_with_notices(1), checkpoint())
    ann.send(Server.reset.send_link("ann@example.com"))
    tab = ann.open_tab("/reset#{mailed_code("ann", since)}")
    tab.type("Password", "another-password")
    tab.click("Set password")
    wait(1m)
    expect tab.is_visible("Your password has been set.") and counts(tab, 0)
  })
}

test "mail is on until a member turns it off" with scenarios, test_tabs {
  play(() => {
    (ann, bo) = (joined("ann"), joined("bo"))
    (tab, switch) = (ann.open_tab("/account"), "Mail me my unread notices each day at 08:00 UTC")
    for is_on in [true, false, true] {
      expect tab.is_checked(switch) == is_on and ann.send(Server.notices.wants_mail()) == is_on
      expect bo.send(Server.notices.wants_mail())
      tab.click(switch)
      tab.reload()
    }
  })
}
