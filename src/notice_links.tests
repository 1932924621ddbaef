// Where a mail's link leaves the screen. These need layout, so they run in Chromium.
import test_tabs { BrowserTab, css, open_blank_tab }
import server/scenarios { TestClient, becomes_true, wait }
import ../share/links
import ./account { join_by_form, joined, sign_in_by_form, signed_in }
import ./main { play }
import ./people { id_of }
import ./scenes { asks, notices_of, replies, unread }

const height = 800

// Ann has asked question 1, and Bo has written eight answers of six paragraphs each.
fn long_thread() -> (TestClient, TestClient) {
  (ann, bo) = (joined("ann"), joined("bo"))
  id = asks(ann)
  for _ in 0..8 { replies(bo, id, "Check the relay.\n\n".repeat(6)) }
  (ann, bo)
}

fn link_to(member: TestClient, answer: Int) -> Text {
  notices = notices_of(member).notices
  notice = notices.first_where(it => it.answer == answer) else panic("no such notice")
  "{links.to_notice(notice.id, notice.question_id, answer)}"
}

fn visitor(width: Int, address: Str) -> BrowserTab {
  tab = open_blank_tab()
  tab.resize(width, height)
  tab.visit(address)
  tab
}

// All of it is in the window, and below the bar along the top.
fn shows(tab: BrowserTab, target: Str) -> Bool {
  (box, bar) = (tab.bounding_box(css(target)), tab.bounding_box(css(".shell > header")))
  box.y >= max(0.0, bar.y + bar.height) and box.y + box.height <= F64(height)
}

test "a mail's link goes to its answer after signing in, and only once" with scenarios, test_tabs {
  set_time_limit(2m)
  width = each(1200, 390)
  play(() => {
    (ann, bo) = long_thread()
    tab = visitor(width, link_to(ann, 6))
    sign_in_by_form(tab, "ann", "a-password")
    expect becomes_true(3s, () => unread(ann) == 7)
    expect notices_of(ann).notices.filter(it => it.is_read).map(it => it.answer) == [some(6)]
    expect shows(tab, "#answer-6")

    tab.scroll_by(css("#answer-6"), 0.0, -10_000.0)
    replies(bo, 1)
    wait(5s)
    expect tab.is_visible("9 answers") and shows(tab, "h1")
  })
}

type WayIn = signed_in | signs_in | mistypes_first | joins | session_ended

fn arrive(way: WayIn, width: Int, address: Str) -> BrowserTab {
  if way is :signed_in | :session_ended {
    earlier = visitor(width, "/")
    sign_in_by_form(earlier, "ann", "a-password")
    earlier.close()
  }

  if way is :session_ended {
    admin = signed_in("admin")
    for is_disabled in [true, false] {
      admin.send(Server.people.set_disabled(id_of(admin, "ann"), is_disabled))
    }
  }

  tab = visitor(width, address)
  if way is :signed_in { return tab }

  // The browser remembers how far the visitor's screen was scrolled.
  tab.scroll_by(css("h1"), 0.0, 300.0)
  if way is :mistypes_first { sign_in_by_form(tab, "ann", "a-wrong-one") }
  if way is :joins { join_by_form(tab, "cy") } else { sign_in_by_form(tab, "ann", "a-password") }
  tab
}

test "however a member gets in, a link shows its post, and a reload then keeps their place"
    with scenarios, test_tabs {
  set_time_limit(5m)
  way = each(WayIn.signed_in, :signs_in, :mistypes_first, :joins, :session_ended)
  (width, answer) = each((1200, some(8)), (390, some(3)), (390, none))
  play(() => {
    (ann, _) = long_thread()
    tab = arrive(
      way,
      width,
      if answer is some(number) { link_to(ann, number) } else { "/questions/1" },
    )
    wait(1s)
    post: Text = if answer is some(number) { "#answer-{number}" } else { "h1" }
    expect shows(tab, post)

    tab.scroll_by(css(post), 0.0, if answer is none { 900.0 } else { -900.0 })
    wait(1s)
    place = tab.bounding_box(css(post)).y
    tab.reload()
    wait(1s)
    expect not shows(tab, post) and (tab.bounding_box(css(post)).y - place).abs() < 2.0
  })
}

test "a link to an answer that isn't there shows the question" with scenarios, test_tabs {
  set_time_limit(2m)
  play(() => {
    _ = long_thread()
    tab = arrive(:signs_in, 390, "/questions/1#answer-99")
    expect shows(tab, "h1") and tab.count(css("[role=alert]")) == 0
  })
}
