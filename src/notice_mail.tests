import test_tabs { css, open_tab }
import time
import server/scenarios {
  Checkpoint, PeerResponse, becomes_true, checkpoint, kill, listen_at, move_clock, set_peer, start,
  wait, write,
}
import ./account { joined, sign_in_by_form, signed_in }
import ./casts { ann_with_notices, four_members }
import ./comments
import ./hiding
import ./main { play }
import ./notice { Notice }
import ./notices
import ./people { id_of, invited }
import ./scenes { asks, backs, notices_of, replies, rewards, unread }

// Waits until that time, in UTC, on a day of March.
fn wait_until(day: Int, hour: Int, minute: Int = 0) {
  first = time.parse("2027-03-01T00:00:00Z") else panic("that's a time")
  at = first + 24h * (day - 1) + 1h * hour + 1m * minute
  wait(Duration.from_ms(at.ms() - checkpoint().at))
}

fn mails(since: Checkpoint, name: Str) -> List<List<Text>> {
  since.outgoing_calls("MAIL {name}@example.com").map(call => call.body.lines().map(it => Text(it)))
}

// What each mail's notices say. A notice has a title, its text, its time and a link to a question.
fn news(since: Checkpoint, name: Str) -> List<List<Text>> {
  mails(since, name).map(lines => lines.chunks(5).filter_map(entry => {
    if (try entry.get(3)).contains("/questions/") { copy entry[1] } else { none }
  }))
}

test "each morning's mail covers what's unread and unmailed, for those who want it" with scenarios {
  play(() => {
    ((ann, bo, cy, di), admin) = (four_members(), signed_in("admin"))
    (id, since) = (asks(ann), checkpoint())
    for backer in [cy, di] { backs(backer, id, 5) }
    di.send(Server.notices.set_mail(false))
    for _ in 0..2 { replies(bo, id) }
    ann.send(Server.notices.mark_read(notices_of(ann).notices[1].id))

    wait_until(2, 7, 59)
    expect since.outgoing_calls("MAIL").is_empty()
    wait_until(2, 8, 1)
    expect news(since, "ann") == [["bo wrote answer 2."]]
    expect news(since, "cy") == [["bo wrote answer 2.", "bo wrote answer 1."]]
    expect unread(cy) == 2 and unread(di) == 2
    wait_until(3, 12)
    expect since.outgoing_calls("MAIL").size == 2

    set_peer("smtp", :down)
    admin.send(Server.people.set_disabled(id_of(admin, "cy"), true))
    sent_at = checkpoint().at
    replies(bo, id)
    expect checkpoint().at - sent_at < 1000 and unread(ann) == 2
    wait_until(5, 12)
    later = checkpoint()
    set_peer("smtp", :ok)
    wait_until(6, 9)
    expect news(later, "ann") == [["bo wrote answer 3."]] and later.outgoing_calls("MAIL").size == 1
  })
}

test "a mail's link opens its notice, and the mail says where to turn it off"
    with scenarios, test_tabs {
  play(() => {
    (ann, since) = (ann_with_notices(1), checkpoint())
    wait_until(2, 8, 1)
    path = "/questions/1?notice={notices_of(ann).notices[0].id}#answer-1"
    expect since.outgoing_calls("MAIL")[0].header("subject") == "1 new notice on Hard Questions"
    expect mails(since, "ann") == [
      [
        "Why does my kiln stall?",
        "bo wrote answer 1.",
        "09:00 UTC on 1 March",
        "https://app.example{path}",
        "",
        "You can turn this mail off under Your account:",
        "https://app.example/account",
      ],
    ]

    tab = open_tab(path)
    sign_in_by_form(tab, "ann", "a-password")
    expect tab.texts(css("#answer-1 .answer-number")) == ["Answer 1"]
    expect becomes_true(3s, () => unread(ann) == 0)
  })
}

test "a mail lists 20, reminders first and then the newest, and covers the rest too"
    with scenarios {
  count = each(19, 25)
  play(() => {
    ann = ann_with_notices(0)
    backs(ann, 1, 60)
    wait_until(13, 10)
    authors = ["bo", "cy", "di"].map(name => signed_in(name))
    for i in 0..count { replies(authors[i / 10], 1) }
    since = checkpoint()
    wait_until(16, 9)

    [listed] = news(since, "ann") else panic("there's one mail")
    expect listed[0].starts_with("You have 60 points undecided.")
    expect listed[1..].map(text => Text(text.cut(' ').1 else ""))
      == List.filled_by(19, i => "wrote answer {count - i}.")
    expect mails(since, "ann")[0].filter(line => line.contains("more"))
      == if count == 25 { ["And 6 more:"] } else { [] }
  })
}

test "a mail shows a hidden question's title only to its asker and those who are moderators then"
    with scenarios {
  play(() => {
    ((ann, bo, cy, di), admin) = (four_members(), signed_in("admin"))
    ((mo, _), (max, max_id)) = (invited("mo", :moderator), invited("max", :moderator))
    (id, since) = (asks(ann, "Kiln stalls"), checkpoint())
    replies(bo, id)
    for is_hidden in [true, false] { mo.send(Server.hiding.set_answer(id, 1, is_hidden)) }
    for backer in [cy, mo, max] { backs(backer, id, 5) }
    replies(di, id)
    mo.send(Server.hiding.set_question(id, true))
    admin.send(Server.people.set_role(max_id, :member))
    wait_until(2, 9)

    for name in ["ann", "mo"] { expect mails(since, name)[0][0] == "Kiln stalls" }
    for name in ["bo", "cy", "max"] {
      expect mails(since, name)[0][0] == "A hidden question"
      expect not since.outgoing_calls("MAIL {name}@example.com").any(call => call.contains("Kiln"))
    }
  })
}

test "what's left out isn't mailed, and is if it comes back" with scenarios {
  play(() => {
    (ann, bo, admin) = (ann_with_notices(2), signed_in("bo"), signed_in("admin"))
    since = checkpoint()
    backs(ann, 1, 60)
    bo.send(Server.comments.add(1, none, "Hm."))
    bo.send(Server.comments.delete(1, bo.send(Server.comments.list(1))[0].id))
    admin.send(Server.hiding.set_answer(1, 1, true))
    wait_until(13, 10)
    rewards(ann, 1, 2)
    expect news(since, "ann") == [["bo wrote answer 2."]]
    admin.send(Server.hiding.set_answer(1, 1, false))
    wait_until(16, 9)
    expect news(since, "ann") == [["bo wrote answer 2."], ["bo wrote answer 1."]]
  })
}

test "a title can't add lines to a mail, or stop it" with scenarios {
  play(() => {
    (ann, since) = (joined("ann"), checkpoint())
    replies(joined("bo"), asks(ann, "Why?\r\n.\r\nYou won\u{0}\u{85}\u{2028}🧊"))
    wait_until(2, 9)
    expect mails(since, "ann")[0][..2] == ["Why?  .  You won   🧊", "bo wrote answer 1."]
  })
}

test "the morning's batches queue one mail for each member, however many there are" {
  ids = List.filled_by(each(0, batch_size, batch_size * 2 + 1), i => "member {i}")
  var db = State {}, tx = saved_state.fake_tx("", Moment.epoch())
  for id in ids {
    db.purses.put(id, 100)
    db.notices.put((id, "a"), Notice { question_id: 1, at: tx.now, event: :reminder(5) })
  }

  for _ in 0..2 {
    begin_morning(edit db, edit tx)
    while Batches {}.first_for(tx, "") is some(job) {
      Batches {}.cancel(edit tx, job)
      queue_batch(db, edit tx, job.value)
    }

    expect ids.all(id => Mails {}.count_for(tx, id) == 1)
  }
}

// ## When things fail

test "however long the relay fails, one mail then covers all that's waiting" with scenarios {
  failure: PeerResponse = each(:down, :stall, :drop, :status(451), :status(535))
  play(() => {
    _ = ann_with_notices(1)
    set_peer("smtp", failure)
    wait_until(4, 10)
    replies(signed_in("cy"), 1)
    wait_until(9, 10)

    since = checkpoint()
    set_peer("smtp", :ok)
    wait_until(9, 11)
    expect news(since, "ann") == [["cy wrote answer 2.", "bo wrote answer 1."]]
    wait_until(11, 9)
    expect since.outgoing_calls("MAIL").size == 1
  })
}

fn refusals(since: Checkpoint) -> Int {
  since.log_lines().count(line => line.contains("refused for good"))
}

test "a mail that's refused for good waits for the next morning, which covers all that's waiting"
    with scenarios {
  is_restarted = each(false, true)
  play(() => {
    (ann, since) = (ann_with_notices(1), checkpoint())
    set_peer("smtp", :status(550))
    wait_until(2, 8, 1)
    expect refusals(since) == 1

    // Another try would now go through.
    later = checkpoint()
    set_peer("smtp", :ok)
    if is_restarted {
      kill()
      start([])
    }

    wait_until(2, 12)
    replies(signed_in("bo"), 1)
    wait_until(3, 7, 59)
    expect later.outgoing_calls("MAIL").is_empty()
    wait_until(3, 8, 1)
    expect news(later, "ann") == [["bo wrote answer 2.", "bo wrote answer 1."]]
    wait_until(5, 9)
    expect later.outgoing_calls("MAIL").size == 1 and unread(ann) == 2
  })
}

test "a dead address is tried once each morning, even with nothing new" with scenarios {
  play(() => {
    (_, since) = (ann_with_notices(1), checkpoint())
    set_peer("smtp", :status(550))
    wait_until(9, 10)
    expect refusals(since) == 8

    later = checkpoint()
    set_peer("smtp", :ok)
    wait_until(10, 7, 59)
    expect later.outgoing_calls("MAIL").is_empty()
    wait_until(10, 8, 1)
    expect news(later, "ann") == [["bo wrote answer 1."]]
  })
}

test "a mail that's refused for good as the server comes back isn't queued again by a missed morning"
    with scenarios {
  play(() => {
    _ = ann_with_notices(1)
    set_peer("smtp", :down)
    wait_until(2, 10)
    kill()
    wait_until(4, 10)
    since = checkpoint()
    set_peer("smtp", :status(550))
    start([])
    wait_until(5, 7, 59)
    expect refusals(since) == 1 and not since.was_logged("nothing runs it")
  })
}

test "after the server has been down, one mail covers what's waiting and the late reminders"
    with scenarios {
  (relay_was_down, had_a_morning) = (each(false, true), each(false, true))
  play(() => {
    if had_a_morning { wait_until(2, 9) }
    (ann, cy) = (ann_with_notices(1), signed_in("cy"))
    for backer in [ann, cy] { backs(backer, 1, 5) }
    if relay_was_down {
      set_peer("smtp", :down)
      wait(24h)
    }

    kill()
    wait_until(14, 12)
    since = checkpoint()
    set_peer("smtp", :ok)
    start([])
    wait_until(14, 13)
    expect news(since, "ann").map(listed => listed.size) == [2]
    expect news(since, "cy").map(listed => listed.size) == [1]
    wait_until(16, 9)
    expect since.outgoing_calls("MAIL").size == 2
  })
}

// Plays a relay, from its greeting until it has been sent a mail, and returns that.
fn take_mail() -> Text {
  for line in ["220 relay", "250 relay", "250 ok", "250 ok"] {
    _ = write("relay", "{line}\r\n", 5s)
  }

  write("relay", "354 go on\r\n", 5s).map(reply => reply.body).join("")
}

test "a title that's hidden while the relay is slow to answer isn't sent" with scenarios {
  is_hidden = each(false, true)
  play(() => {
    (ann, cy, admin) = (joined("ann"), joined("cy"), signed_in("admin"))
    id = asks(ann, "Kiln stalls")
    backs(cy, id, 5)
    replies(ann, id)
    listen_at("relay", 2525)
    start(["SMTP=127.0.0.1:2525"])
    wait_until(2, 7, 59)
    wait(65s)
    admin.send(Server.hiding.set_question(id, is_hidden))

    // A relay throws away a mail that lacks its last line.
    expect take_mail().ends_with("\r\n.\r\n") == not is_hidden
  })
}

test "whatever fails as it's sent, the mail arrives, and marks nothing read" with scenarios {
  set_time_limit(5m)
  play(() => {
    (ann, since) = (ann_with_notices(2), checkpoint())
    move_clock(22h)
    wait_until(2, 7, 59)
    wait(55s)
    simulate(() => wait(10s))
    wait(30m)

    sent = news(since, "ann")
    expect not sent.is_empty() and unread(ann) == 2
    expect sent.all(listed => listed == ["bo wrote answer 2.", "bo wrote answer 1."])
    move_clock(24h)
    wait(10s)
    expect news(since, "ann") == sent
  })
}

test "notices work where mail isn't set up, and are mailed once it is" with scenarios {
  play(() => {
    (ann, bo, since) = (joined("ann"), joined("bo"), checkpoint())
    start(["MAIL_FROM="])
    id = asks(ann)
    backs(ann, id, 5)
    replies(bo, id)
    wait_until(13, 10)
    expect unread(ann) == 2 and since.outgoing_calls("MAIL").is_empty()

    start(["MAIL_FROM=app@example.com"])
    wait_until(14, 9)
    expect news(since, "ann").map(listed => listed.size) == [2]
  })
}
