import server/scenarios { TestClient, kill, move_clock, start, wait }
import ../share/terms { two_weeks }
import ./account { joined, signed_in }
import ./main { play }
import ./people { invited }
import ./races { race }
import ./scenes {
  asks, awarding, backing, backs, closes, outcome, purse_of, replies, rewards, sees, settling,
}
import ./answers

pub data Cast { ann: TestClient, bo: TestClient, cy: TestClient, di: TestClient, ed: TestClient }

fn Cast.purses(self) -> List<Int> { [@ann, @bo, @cy, @di, @ed].map(member => purse_of(member)) }

// Cy, Di and Ed answer question 1, in that order. Ed is awarded 20, and then Di 10. That leaves 25
// undecided: a third is 8, two thirds are 16, and the last point is Di's, for the earlier answer.
pub fn contested_question() -> Cast {
  cast = Cast {
    ann: joined("ann"),
    bo: joined("bo"),
    cy: joined("cy"),
    di: joined("di"),
    ed: joined("ed"),
  }

  id = asks(cast.ann)
  for author in [cast.cy, cast.di, cast.ed] { replies(author, id) }
  backs(cast.ann, id, 20)
  rewards(cast.ann, id, 3)
  backs(cast.bo, id, 10)
  rewards(cast.bo, id, 2)
  backs(cast.bo, id, 18)
  backs(cast.cy, id, 7)
  cast
}

const purses_while_open = [80, 72, 93, 110, 120]
const purses_once_closed = [80, 72, 93, 119, 136]

test "closing divides the undecided pledges, and lasts through a restart" with scenarios {
  play(() => {
    (cast, (moderator, _)) = (contested_question(), invited("mo", :moderator))
    wait(two_weeks)
    expect cast.purses() == purses_while_open
    closes(moderator, 1)
    kill()
    start([])
    expect cast.purses() == purses_once_closed
  })
}

test "closing returns the pledges if nothing was awarded, and works with none" with scenarios {
  play(() => {
    (ann, bo, admin) = (joined("ann"), joined("bo"), signed_in("admin"))
    (backed, ignored) = (asks(ann), asks(ann))
    backs(ann, backed, 100)
    backs(bo, backed, 3)
    replies(bo, backed)
    wait(two_weeks)
    for id in [backed, ignored] { closes(admin, id) }
    expect purse_of(ann) == 100 and purse_of(bo) == 100
    expect sees(ann, ignored).may == [:read, :comment]
  })
}

test "only a moderator closes a question, and not a minute early" with scenarios {
  play(() => {
    (ann, admin) = (joined("ann"), signed_in("admin"))
    id = asks(ann)
    wait(335h + 59m)
    expect outcome(admin, settling(admin, id)) == "A question stays open for at least two weeks."
    wait(1m)
    expect outcome(ann, settling(ann, id)) == "Only a moderator can close a question."
    expect outcome(admin, settling(admin, id)) == "accepted"
  })
}

test "a closed question refuses whatever an old screen sends" with scenarios {
  play(() => {
    (cast, admin) = (contested_question(), signed_in("admin"))
    wait(two_weeks)
    (late_award, late_closing) = (awarding(cast.bo, 1, 1), settling(admin, 1))
    closes(admin, 1)

    for call in [late_award, backing(cast.bo, 1, 5), Server.answers.add(1, "Wait!")] {
      expect outcome(cast.bo, call) == "This question has been closed."
    }

    rewording = Server.answers.reword(1, 1, calls.Edit.of("Check the relay.", "Ha!"))
    expect outcome(cast.cy, rewording) == "This question has been closed."
    expect outcome(admin, late_closing) == "This question has been closed."
    expect cast.purses() == purses_once_closed
  })
}

test "a moderator isn't held to payouts that they didn't see" with scenarios {
  play(() => {
    (cast, admin) = (contested_question(), signed_in("admin"))
    wait(two_weeks)
    stale = settling(admin, 1)
    rewards(cast.bo, 1, 1)
    expect outcome(admin, stale).contains("The payouts have changed")
  })
}

test "of two moderators and a backer who act at once, one succeeds" with scenarios {
  set_time_limit(5m)
  play(() => {
    (cast, admin, (moderator, _)) =
      (contested_question(), signed_in("admin"), invited("mo", :moderator))
    move_clock(two_weeks)
    worked = race([
      cast.bo.new_call(awarding(cast.bo, 1, 1)),
      admin.new_call(settling(admin, 1)),
      moderator.new_call(settling(moderator, 1)),
    ])

    expect worked.count(it => it) == 1
    expect cast.purses() == if worked[0] { [80, 72, 111, 110, 120] } else { purses_once_closed }
  })
}

test "a crash while closing pays everyone or nobody" with scenarios {
  set_time_limit(5m)
  play(() => {
    (cast, admin) = (contested_question(), signed_in("admin"))
    wait(two_weeks)
    call = settling(admin, 1)
    _ = simulate(() => admin.post_call(call))
    is_closed = sees(admin, 1).reward.closed is not none
    expect cast.purses() == if is_closed { purses_once_closed } else { purses_while_open }
  })
}

test "the second answer is earlier than the tenth, and another question's don't count"
    with scenarios {
  play(() => {
    (ann, bo, cy, admin) = (joined("ann"), joined("bo"), joined("cy"), signed_in("admin"))
    replies(cy, asks(ann))
    id = asks(ann)
    for number in 1..=10 {
      replies(if number == 2 { bo } else { cy }, id)
    }

    for number in [10, 2] {
      backs(ann, id, 5)
      rewards(ann, id, number)
    }

    backs(ann, id, 3)
    wait(two_weeks)
    closes(admin, id)
    expect [purse_of(bo), purse_of(cy)] == [107, 106]
  })
}
