// Clearing the Due to close tab in one go.
import server/scenarios { TestClient, move_clock, wait }
import ../share/terms { two_weeks }
import ./account { joined }
import ./closing { Due, DueQuestion, Outcome }
import ./hiding
import ./main { play }
import ./people { invited }
import ./races { race }
import ./scenes { asks, awarding, backs, closes, outcome, purse_of, replies, rewards, sees, told }

data Cast {
  ann: TestClient,
  bo: TestClient,
  cy: TestClient,
  di: TestClient,
  mo: TestClient,
  max: TestClient,
}

// At noon on 14 March. A day later, question 1 has 25 points to divide, question 2 has 40 to
// return, question 3 has none, and question 4 isn't due.
fn four_questions() -> Cast {
  (ann, bo, cy, di) = (joined("ann"), joined("bo"), joined("cy"), joined("di"))
  ((mo, _), (max, _)) = (invited("mo", :moderator), invited("max", :moderator))
  backs(ann, asks(ann), 25)
  for author in [bo, cy] { replies(author, 1) }
  for i, points in [5, 10] {
    backs(di, 1, points)
    rewards(di, 1, i + 1)
  }

  backs(cy, asks(cy), 40)
  _ = asks(bo)
  move_clock(27h)
  backs(ann, asks(ann), 10)
  move_clock(24h * 12)
  Cast { ann, bo, cy, di, mo, max }
}

fn Cast.members(self) -> List<TestClient> { [@ann, @bo, @cy, @di] }
fn Cast.purses(self) -> List<Int> { @members().map(member => purse_of(member)) }

// Who closed each question.
fn Cast.closers(self) -> List<Text> {
  List.filled_by(4, i => sees(@ann, i + 1).reward.closed?.by.name else "open")
}

fn closing_notices(member: TestClient) -> List<Text> {
  told(member).filter(text => text.starts_with("The question was closed."))
}

fn Cast.check_paid_once(self) {
  expect @purses() == [65, 114, 126, 85]
  expect @members().map(member => closing_notices(member).size) == [1, 2, 2, 1]
}

fn due_for(moderator: TestClient) -> Due { moderator.send(Server.closing.due("", "")) }

fn accept(moderator: TestClient, due: Due) -> List<Outcome> {
  due.questions.map(question => moderator.send(Server.closing.close_confirmed(question)))
}

// ## The calls

test "a second press pays nothing more" with scenarios {
  play(() => {
    cast = four_questions()
    move_clock(24h)
    due = due_for(cast.mo)
    expect due.questions.map(question => question.id) == [1, 2, 3] and due.barred == 0
    expect accept(cast.mo, due) == [:closed, :closed, :closed]
    expect accept(cast.mo, due) == [:already_closed, :already_closed, :already_closed]
    expect due_for(cast.mo).questions.is_empty()
    cast.check_paid_once()
  })
}

test "a member's calls are refused, and a moderator's can't close a question early" with scenarios {
  play(() => {
    cast = four_questions()
    early = DueQuestion { id: 4, payouts: sees(cast.mo, 4).reward.payouts }
    move_clock(24h)
    refusal = "Only a moderator can close a question."
    expect outcome(cast.ann, Server.closing.due("", "")) == refusal
    for question in due_for(cast.mo).questions {
      expect outcome(cast.ann, Server.closing.close_confirmed(question)) == refusal
    }

    expect cast.mo.send(Server.closing.close_confirmed(early)) == :left_open
    expect cast.closers() == ["open", "open", "open", "open"]
  })
}

test "a question whose payouts have changed since they were confirmed stays open" with scenarios {
  change = each("pledge", "award", "hiding")
  play(() => {
    cast = four_questions()
    move_clock(24h)
    due = due_for(cast.mo)
    match change {
      "pledge" => backs(cast.di, 1, 1)
      "award" => rewards(cast.ann, 1, 1)
      else => cast.max.send(Server.hiding.set_answer(1, 1, true))
    }

    // This changes no payout.
    replies(cast.di, 2)
    expect accept(cast.mo, due) == [:left_open, :closed, :closed]
    expect cast.closers() == ["open", "mo", "mo", "open"]
    expect accept(cast.mo, due_for(cast.mo)) == [:closed]
  })
}

test "a hidden question is closed, but not by a moderator who is barred from it" with scenarios {
  play(() => {
    cast = four_questions()
    move_clock(24h)
    for id in [2, 3] { replies(cast.mo, id) }
    earlier = due_for(cast.mo)
    cast.mo.send(Server.hiding.set_question(2, true))
    cast.max.send(Server.hiding.set_answer(3, 1, true))
    cast.mo.send(Server.hiding.set_answer(3, 1, false))

    due = due_for(cast.mo)
    expect due.questions.map(question => question.id) == [1] and due.barred == 2
    expect accept(cast.mo, earlier) == [:closed, :left_open, :left_open]
    expect accept(cast.max, due_for(cast.max)) == [:closed, :closed]
    expect cast.closers() == ["mo", "max", "max", "open"]
    cast.check_paid_once()
  })
}

test "two moderators and a backer who act at once pay a question once" with scenarios {
  set_time_limit(5m)
  play(() => {
    cast = four_questions()
    move_clock(24h)
    closing_first = Server.closing.close_confirmed(due_for(cast.mo).questions[0])
    worked = race([
      cast.ann.new_call(awarding(cast.ann, 1, 1)),
      cast.mo.new_call(closing_first),
      cast.max.new_call(closing_first),
    ])

    expect worked[1] and worked[2] and worked[0] == (cast.closers()[0] == "open")
    expect cast.purses() == if worked[0] { [65, 130, 70, 85] } else { [65, 114, 86, 85] }
    expect closing_notices(cast.di).size == if worked[0] { 0 } else { 1 }
  })
}
