import server/scenarios { TestClient }
import ./account { joined, signed_in }
import ./hiding
import ./main { play }
import ./scenes { asks, backs, notices_of, outcome, replies, told, unread }

// Ann has asked question 1, and has a notice for each of its answers.
pub fn ann_with_notices(count: Int) -> TestClient {
  ann = joined("ann")
  id = asks(ann)
  authors = ["bo", "cy", "di"].map(name => joined(name))
  for i in 0..count { replies(authors[i / 10], id) }
  ann
}

fn answers_on(member: TestClient, page: Int) -> List<Int> {
  notices_of(member, page).notices.filter_map(notice => notice.answer)
}

test "a list has the newest first, 20 to a page, and a page that isn't there gives the nearest"
    with scenarios {
  play(() => {
    ann = ann_with_notices(25)
    for page in [1, 0, Int.min_value()] {
      expect answers_on(ann, page) == List.filled_by(20, i => 25 - i)
    }

    for page in [2, 3, Int.max_value()] { expect answers_on(ann, page) == [5, 4, 3, 2, 1] }

    // What's left out takes no place on a page.
    admin = signed_in("admin")
    for number in 21..=25 { admin.send(Server.hiding.set_answer(1, number, true)) }
    expect answers_on(ann, 1) == List.filled_by(20, i => 20 - i) and notices_of(ann).page_count == 1
  })
}

test "marking all read covers every page, but not a notice that came after the screen was drawn"
    with scenarios {
  play(() => {
    ann = ann_with_notices(25)
    drawn = notices_of(ann, each(1, 2)).drawn
    replies(signed_in("di"), 1)
    ann.send(Server.notices.mark_all_read(drawn))
    expect unread(ann) == 1
    expect notices_of(ann).notices.filter(it => not it.is_read).map(it => it.answer) == [26]
  })
}

test "a notice that's left out can't be marked, and comes back as it was" with scenarios {
  is_back_first = each(true, false)
  play(() => {
    (ann, admin) = (ann_with_notices(3), signed_in("admin"))
    ids = notices_of(ann).notices.map(notice => notice.id).reversed()
    ann.send(Server.notices.mark_read(ids[0]))
    for number in [1, 2] { admin.send(Server.hiding.set_answer(1, number, true)) }
    expect outcome(ann, Server.notices.mark_read(ids[1])) == "There's no such notice."

    marking = Server.notices.mark_all_read(notices_of(ann).drawn)
    if not is_back_first { ann.send(marking) }
    for number in [1, 2] { admin.send(Server.hiding.set_answer(1, number, false)) }
    if is_back_first { ann.send(marking) }
    expect notices_of(ann).notices.map(notice => notice.is_read) == [true, false, true]
  })
}

test "neither another member nor the admin can read or mark a member's notices" with scenarios {
  play(() => {
    ann = ann_with_notices(2)
    hers = notices_of(ann)
    for other in [signed_in("bo"), signed_in("admin")] {
      expect told(other).is_empty() and unread(other) == 0
      expect outcome(other, Server.notices.mark_read(hers.notices[0].id))
        == "There's no such notice."
      other.send(Server.notices.mark_all_read(hers.drawn))
    }

    // Cy and Ann are told of the same answer, and each reads their own notice of it.
    cy = signed_in("cy")
    backs(cy, 1, 5)
    replies(signed_in("bo"), 1)
    cy.send(Server.notices.mark_read(notices_of(ann).notices[0].id))
    expect unread(ann) == 3 and unread(cy) == 0
  })
}
