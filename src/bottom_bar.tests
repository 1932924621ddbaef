// On a narrow screen the links are in a bar along the bottom, where messages also appear. These
// tests need layout, so they run in Chromium.
import test_tabs { BrowserTab, css }
import server/scenarios { move_clock, wait }
import ../share/terms { two_weeks }
import ./account { joined }
import ./main { play }
import ./people { invited }
import ./scenes { asks }

// Stet chooses this id, which has nothing to do with a member's notices.
const stets_messages = "#notices"

// Mo's tab, with one question that's due.
fn tab_at(address: Str, width: Int) -> BrowserTab {
  (mo, _) = invited("mo", :moderator)
  _ = asks(joined("ann"))
  move_clock(two_weeks)
  tab = mo.open_tab(address)
  tab.resize(width, 800)
  tab
}

// The message is in the window, and clear of all four links.
fn leaves_the_links(tab: BrowserTab, message: Str) -> Bool {
  (box, links) = (tab.bounding_box(css(message)), tab.bounding_boxes(css(".shell nav a")))
  box.y >= 0.0
    and box.y + box.height <= 800.0
    and links.size == 4
    and links.all(link => not link.overlaps(box))
}

test "the bar's links can be seen and pressed while Close all's message shows"
    with scenarios, test_tabs {
  set_time_limit(2m)
  play(() => {
    tab = tab_at("/?show=due", 390)
    tab.click("Close all")
    tab.click("Close them")
    for path in ["/purse", "/members", "/notices", "/"] {
      expect tab.is_visible("You closed 1 question, with 0 points divided and 0 points returned.")
      expect leaves_the_links(tab, ".toasts")
      tab.click(css(".shell nav a[href='{path}']"))
      expect tab.address() == path
    }
  })
}

test "no message covers a link, whether it's the app's or Stet's own" with scenarios, test_tabs {
  set_time_limit(2m)
  width = each(320, 390, 768, 769)
  play(() => {
    tab = tab_at("/questions/1", width)
    tab.click("Pledge")
    tab.click("Pledge 10 points")
    expect leaves_the_links(tab, ".toasts")

    // It first says that it's waiting, and then that the call has failed.
    tab.set_network(:offline)
    tab.click("Hide question")
    for delay in [10s, 60s] {
      wait(delay)
      expect leaves_the_links(tab, stets_messages)
    }
  })
}
