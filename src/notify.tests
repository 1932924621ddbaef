import calls { ExportCall }
import server/scenarios { TestClient, kill, move_clock, start, stored_rows, wait }
import ../share/terms { two_weeks }
import ./account { joined, signed_in }
import ./casts { four_members }
import ./comments
import ./hiding
import ./main { play }
import ./people { invited }
import ./races { race }
import ./scenes {
  asks, awarding, backs, closes, closings_told, notice_titles, notices_of, replies, rewards,
  settling, told, unread,
}
import ./notices
import ./answers

fn counts(members: [TestClient]) -> List<Int> { members.filter_map(member => unread(member)) }

test "an answer is told to the asker and those who have backed it so far, and an award to its winner"
    with scenarios {
  play(() => {
    (ann, bo, cy, di) = four_members()
    id = asks(ann, "Kiln stalls")
    backs(ann, id, 60)
    backs(cy, id, 10)
    replies(bo, id)
    backs(di, id, 5)
    expect counts([ann, bo, cy, di]) == [1, 0, 1, 0]
    for backer in [ann, cy] {
      expect told(backer) == ["bo wrote answer 1."] and notice_titles(backer) == ["Kiln stalls"]
    }

    rewards(cy, id, 1)
    expect told(bo) == ["cy awarded you 10 points for answer 1."]
    for author in [cy, di] { replies(author, id) }
    expect counts([ann, bo, cy, di]) == [3, 1, 2, 1]

    lists = [ann, bo, cy, di].map(member => notices_of(member))
    kill()
    start([])
    expect [ann, bo, cy, di].map(member => notices_of(member)) == lists
  })
}

fn remarks(member: TestClient, answer: Int?) { member.send(Server.comments.add(1, answer, "Hm.")) }

fn deletes_first_comment(member: TestClient) {
  member.send(Server.comments.delete(1, member.send(Server.comments.list(1))[0].id))
}

test "a comment is told to the post's author and its other commenters, until it's deleted"
    with scenarios {
  play(() => {
    (ann, bo, cy, di) = four_members()
    replies(bo, asks(ann))
    remarks(cy, 1)
    expect counts([ann, bo, cy, di]) == [1, 1, 0, 0] and told(bo) == ["cy commented on answer 1."]
    remarks(bo, 1)
    expect counts([ann, bo, cy, di]) == [1, 1, 1, 0] and told(cy) == ["bo commented on answer 1."]
    deletes_first_comment(cy)
    expect counts([ann, bo, cy, di]) == [1, 0, 1, 0] and told(bo).is_empty()
    remarks(di, none)
    expect counts([ann, bo, cy, di]) == [2, 0, 1, 0]
    expect told(ann) == ["di commented on the question.", "bo wrote answer 1."]

    // Cy no longer has a comment there, and Bo is both its author and a commenter.
    remarks(di, 1)
    expect counts([ann, bo, cy, di]) == [2, 1, 1, 0]
  })
}

test "adding and deleting comments leaves no notices behind" with scenarios {
  play(() => {
    (ann, bo) = (joined("ann"), joined("bo"))
    _ = asks(ann)
    for _ in 0..3 { remarks(bo, none) }
    ann.send(Server.notices.mark_read(notices_of(ann).notices[1].id))
    expect stored_rows("notices").size == 3
    for _ in 0..3 { deletes_first_comment(bo) }
    expect stored_rows("notices").is_empty()
  })
}

test "a hiding is told to the author, and takes a hidden answer's notice and a hidden title away"
    with scenarios {
  play(() => {
    ((ann, bo, cy, di), (mo, _)) = (four_members(), invited("mo", :moderator))
    id = asks(ann, "Kiln stalls")
    backs(ann, id, 60)
    replies(bo, id)
    at_first = notices_of(ann)
    for _ in 0..2 { mo.send(Server.hiding.set_answer(id, 1, true)) }
    expect told(ann).is_empty() and unread(ann) == 0 and told(bo) == ["mo hid your answer 1."]
    mo.send(Server.hiding.set_answer(id, 1, false))
    expect notices_of(ann) == at_first and counts([ann, bo]) == [1, 1]

    for backer in [cy, mo] { backs(backer, id, 5) }
    replies(di, id)
    mo.send(Server.hiding.set_question(id, true))
    expect told(ann) == ["mo hid your question.", "di wrote answer 2.", "bo wrote answer 1."]
    expect notice_titles(ann) == List.filled(3, Text("Kiln stalls"))
      and notice_titles(mo) == ["Kiln stalls"]
    for other in [bo, cy] { expect notice_titles(other) == ["A hidden question"] }
    mo.send(Server.hiding.set_question(id, false))
    expect notice_titles(cy) == ["Kiln stalls"]
  })
}

const closed = "The question was closed."

test "a closing is told once to its asker, backers and answerers, with their own points"
    with scenarios {
  play(() => {
    ((ann, bo, cy, di), ed, (mo, _)) = (four_members(), joined("ed"), invited("mo", :moderator))
    id = asks(ann)
    for author in [bo, cy, cy, di] { replies(author, id) }
    for i, points in [5, 10, 20] {
      backs(ed, id, points)
      rewards(ed, id, i + 1)
    }

    backs(ann, id, 25)
    wait(two_weeks)
    expect told(ann)[0].starts_with("You have 25 points undecided.")
    closes(mo, id)
    expect not told(ann).any(text => text.starts_with("You ha"))
    expect closings_told(bo) == ["{closed} Your answers' share was 4 points."]
    expect closings_told(cy) == ["{closed} Your answers' share was 21 points."]
    expect closings_told(ann) == ["{closed} Your 25 undecided points were divided."]
    for other in [di, ed] { expect closings_told(other) == [closed] }
    expect told(mo).is_empty()

    second = asks(ann)
    backs(ann, second, 40)
    backs(mo, second, 3)
    move_clock(two_weeks)
    closes(mo, second)
    expect told(ann)[0] == "{closed} Your 40 undecided points were returned."
    expect closings_told(ann).size == 2 and closings_told(bo).size == 1 and told(mo).is_empty()
  })
}

test "a closing's notice gives both a share and a pledge, and no share for a hidden answer"
    with scenarios {
  is_hidden = each(false, true)
  play(() => {
    (ann, bo, (mo, _)) = (joined("ann"), joined("bo"), invited("mo", :moderator))
    id = asks(ann)
    replies(bo, id)
    backs(ann, id, 7)
    rewards(ann, id, 1)
    backs(bo, id, 1)
    mo.send(Server.hiding.set_answer(id, 1, is_hidden))
    move_clock(two_weeks)
    closes(mo, id)
    expect told(bo)[0]
      == if is_hidden {
        "{closed} Your 1 undecided point was returned."
      } else {
        "{closed} Your answers' share was 1 point. Your 1 undecided point was divided."
      }
  })
}

// ## Crashes, repeats and races

test "each event gives one notice, whatever fails and however often its call is repeated"
    with scenarios {
  set_time_limit(5m)
  kind = each(0..5)
  play(() => {
    (ann, bo, admin) = (joined("ann"), joined("bo"), signed_in("admin"))
    id = asks(ann)
    replies(bo, id)
    for backer in [admin, bo] { backs(backer, id, 7) }
    move_clock(two_weeks)
    wait(5s)

    (call, news): (ExportCall<()>, Text) = match kind {
      0 => (Server.answers.add(id, "No."), "Admin wrote answer 2.")
      1 => (Server.comments.add(id, 1, "Hm."), "Admin commented on answer 1.")
      2 => (awarding(admin, id, 1), "Admin awarded you 7 points for answer 1.")
      3 => (Server.hiding.set_answer(id, 1, true), "Admin hid your answer 1.")
      else => (settling(admin, id), "{closed} Your 7 undecided points were returned.")
    }

    repeater = admin.with_header("idempotency-key", "the-same-call")
    simulate(() => { _ = repeater.post_call(call) })
    for _ in 0..2 { repeater.send(call) }
    expect told(bo).filter(text => not text.starts_with("You have 7")) == [news]
  })
}

test "an answer and a comment that race a marking are each told once, and stay unread"
    with scenarios {
  set_time_limit(5m)
  play(() => {
    (ann, bo, admin) = (joined("ann"), joined("bo"), signed_in("admin"))
    id = asks(ann)
    replies(bo, id)
    expect race([
      ann.new_call(Server.notices.mark_all_read(notices_of(ann).drawn)),
      bo.new_call(Server.answers.add(id, "Or this.")),
      admin.new_call(Server.comments.add(id, none, "Hm.")),
    ]).all(it => it)

    fresh = notices_of(ann).notices.filter(notice => not notice.is_read).map(notice => notice.text)
    expect fresh.sorted() == ["Admin commented on the question.", "bo wrote answer 2."]
    expect told(ann).size == 3
  })
}

test "of two who comment at once, only the first is told of the other" with scenarios {
  play(() => {
    (ann, bo, cy) = (joined("ann"), joined("bo"), joined("cy"))
    id = asks(ann)
    expect race([bo, cy].map(it => it.new_call(Server.comments.add(id, none, "Hm.")))).all(it => it)
    is_bo_first = ann.send(Server.comments.list(id))[0].author.name == "bo"
    expect counts([ann, bo, cy]) == if is_bo_first { [2, 1, 0] } else { [2, 0, 1] }
  })
}
