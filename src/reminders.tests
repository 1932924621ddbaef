import server/scenarios { TestClient, kill, move_clock, start, wait }
import ./account { joined, signed_in }
import ./casts { four_members }
import ./hiding
import ./main { play }
import ./scenes { asks, backs, closes, notices_of, replies, rewards, told, unread }

const deadline = "The question can be closed from 09:00 UTC on 15 March."

fn reminders_of(member: TestClient) -> List<Text> {
  told(member).filter(text => text.ends_with(deadline))
}

fn reminder_for(points: Int) -> List<Text> { ["You have {points} points undecided. {deadline}"] }

// Ann has 60 undecided on question 1 and Cy has 10. Bo has answered, and Di has awarded to him.
fn backed_question() -> (TestClient, TestClient, TestClient, TestClient) {
  (ann, bo, cy, di) = four_members()
  id = asks(ann)
  backs(ann, id, 60)
  backs(cy, id, 10)
  replies(bo, id)
  backs(di, id, 5)
  rewards(di, id, 1)
  (ann, bo, cy, di)
}

test "those with an undecided pledge are reminded once, 48 hours before a question can be closed"
    with scenarios {
  play(() => {
    ((ann, bo, cy, di), ed) = (backed_question(), joined("ed"))
    wait(24h * 12 - 1m)
    expect [ann, bo, cy, di].all(member => reminders_of(member).is_empty())
    wait(2m)
    backs(ed, 1, 2)
    for _ in 0..2 {
      expect reminders_of(ann) == reminder_for(60) and reminders_of(cy) == reminder_for(10)
      expect [bo, di, ed].all(member => reminders_of(member).is_empty())
      kill()
      start([])
      wait(1h)
    }

    rewards(cy, 1, 1)
    expect reminders_of(cy).is_empty() and unread(cy) == 1
    backs(cy, 1, 3)
    expect reminders_of(cy) == ["You had 10 points undecided, and now have 3. {deadline}"]
  })
}

test "a reminder that was due while the server was down comes when it starts" with scenarios {
  play(() => {
    (ann, _, cy, di) = backed_question()
    wait(24h * 11)
    kill()
    wait(48h)
    start([])
    wait(1s)
    expect reminders_of(ann) == reminder_for(60) and reminders_of(cy) == reminder_for(10)
    expect reminders_of(di).is_empty()
  })
}

test "a hidden question has its one reminder, which doesn't delay the closing" with scenarios {
  play(() => {
    ((_, _, cy, _), admin) = (backed_question(), signed_in("admin"))
    admin.send(Server.hiding.set_question(1, true))
    move_clock(24h * 14)
    wait(5s)
    expect reminders_of(cy) == reminder_for(10)
    expect notices_of(cy).notices[0].title == "A hidden question"
    admin.send(Server.hiding.set_question(1, false))
    wait(5s)
    expect reminders_of(cy) == reminder_for(10)
    closes(admin, 1)
    expect reminders_of(cy).is_empty()
  })
}

test "whatever fails as it falls due, a reminder comes once" with scenarios {
  set_time_limit(5m)
  play(() => {
    (ann, _, cy, _) = backed_question()
    simulate(() => {
      move_clock(24h * 12)
      wait(5s)
    })

    wait(2m)
    expect reminders_of(ann) == reminder_for(60) and reminders_of(cy) == reminder_for(10)
  })
}
