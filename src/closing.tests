import test_tabs { css }
import server/scenarios { kill, move_clock, start, wait }
import ../share/terms { two_weeks }
import ./account { joined, signed_in }
import ./casts { Cast, contested_question, new_cast }
import ./main { play }
import ./people { invited }
import ./races { race }
import ./scenes {
  asks, awarding, backing, backs, closes, outcome, purse_of, replies, rewards, sees, settling,
}
import ./answers
import ./board { Filter }
import ./hiding
import ./purse
import ./standings

const purses_while_open = [80, 72, 93, 110, 120]
const purses_once_closed = [80, 72, 93, 119, 136]

test "closing divides the undecided pledges, and lasts through a restart" with scenarios {
  play(() => {
    cast = contested_question()
    wait(two_weeks)
    expect cast.purses() == purses_while_open
    closes(cast.mo, 1)
    kill()
    start([])
    expect cast.purses() == purses_once_closed
  })
}

test "closing returns the pledges if nothing was awarded, and works with none" with scenarios {
  play(() => {
    (ann, bo, admin) = (joined("ann"), joined("bo"), signed_in("admin"))
    (backed, ignored) = (asks(ann), asks(ann))
    backs(ann, backed, 100)
    backs(bo, backed, 3)
    replies(bo, backed)
    wait(two_weeks)
    for id in [backed, ignored] { closes(admin, id) }
    expect purse_of(ann) == 100 and purse_of(bo) == 100
    expect sees(ann, ignored).may == [:read, :comment]
  })
}

test "only a moderator closes a question, and not a minute early" with scenarios {
  play(() => {
    (ann, admin) = (joined("ann"), signed_in("admin"))
    id = asks(ann)
    wait(335h + 59m)
    expect outcome(admin, settling(admin, id)) == "A question stays open for at least two weeks."
    wait(1m)
    expect outcome(ann, settling(ann, id)) == "Only a moderator can close a question."
    expect outcome(admin, settling(admin, id)) == "accepted"
  })
}

test "a closed question refuses whatever an old screen sends" with scenarios {
  play(() => {
    (cast, admin) = (contested_question(), signed_in("admin"))
    wait(two_weeks)
    (late_award, late_closing) = (awarding(cast.bo, 1, 1), settling(admin, 1))
    closes(admin, 1)

    for call in [late_award, backing(cast.bo, 1, 5), Server.answers.add(1, "Wait!")] {
      expect outcome(cast.bo, call) == "This question has been closed."
    }

    rewording = Server.answers.reword(1, 1, calls.Edit.of("Check the relay.", "Ha!"))
    expect outcome(cast.cy, rewording) == "This question has been closed."
    expect outcome(admin, late_closing) == "This question has been closed."
    expect cast.purses() == purses_once_closed
  })
}

test "a moderator isn't held to payouts that they didn't see" with scenarios {
  play(() => {
    (cast, admin) = (contested_question(), signed_in("admin"))
    wait(two_weeks)
    stale = settling(admin, 1)
    rewards(cast.bo, 1, 1)
    expect outcome(admin, stale).contains("The payouts have changed")
  })
}

test "of two moderators and a backer who act at once, one succeeds" with scenarios {
  set_time_limit(5m)
  play(() => {
    cast = contested_question()
    move_clock(two_weeks)
    worked = race([
      cast.bo.new_call(awarding(cast.bo, 1, 1)),
      cast.max.new_call(settling(cast.max, 1)),
      cast.mo.new_call(settling(cast.mo, 1)),
    ])

    expect worked.count(it => it) == 1
    expect cast.purses() == if worked[0] { [80, 72, 111, 110, 120] } else { purses_once_closed }
  })
}

test "a crash while closing pays everyone or nobody" with scenarios {
  set_time_limit(5m)
  play(() => {
    cast = contested_question()
    move_clock(two_weeks)
    wait(5s)  // for the reminders
    call = settling(cast.mo, 1)
    _ = simulate(() => cast.mo.post_call(call))
    is_closed = sees(cast.mo, 1).reward.closed is not none
    expect cast.purses() == if is_closed { purses_once_closed } else { purses_while_open }
  })
}

test "the second answer is earlier than the tenth, and another question's don't count"
    with scenarios {
  play(() => {
    (ann, bo, cy, admin) = (joined("ann"), joined("bo"), joined("cy"), signed_in("admin"))
    replies(cy, asks(ann))
    id = asks(ann)
    for number in 1..=10 {
      replies(if number == 2 { bo } else { cy }, id)
    }

    for number in [10, 2] {
      backs(ann, id, 5)
      rewards(ann, id, number)
    }

    backs(ann, id, 3)
    wait(two_weeks)
    closes(admin, id)
    expect [purse_of(bo), purse_of(cy)] == [107, 106]
  })
}

// ## Hidden answers

test "pledges go back if the only rewarded answer is hidden, and restoring it changes nothing"
    with scenarios, test_tabs {
  play(() => {
    (ann, bo, cy, (mo, _)) = (joined("ann"), joined("bo"), joined("cy"), invited("mo", :moderator))
    id = asks(ann)
    backs(ann, id, 90)
    replies(bo, id)
    backs(cy, id, 1)
    rewards(cy, id, 1)
    mo.send(Server.hiding.set_answer(id, 1, true))
    expect ann.open_tab("/questions/{id}").has_text(css(".answer .alert"), "Hidden by mo.")
    move_clock(two_weeks)
    closes(mo, id)

    for is_hidden in [true, false] {
      mo.send(Server.hiding.set_answer(id, 1, is_hidden))
      expect [ann, bo, cy].map(member => purse_of(member)) == [100, 101, 99]

      statement = ann.send(Server.purse.statement())
      expect statement.lines.map(line => (line.reason, line.points))
        == [(:joined, 100), (:pledged, -90), (:returned, 90)]
      expect statement.given == 0 and bo.send(Server.purse.statement()).won == 1
      expect ann.send(Server.board.list(Filter { shelf: :closed })).cards[0].points == 1
      winners = ann.send(Server.standings.list()).filter(it => it.won > 0)
      expect winners.map(it => "{it.name} {it.won}") == ["bo 1"]

      tab = ann.open_tab("/questions/{id}")
      expect tab.is_visible("1 point won") and tab.texts(css(".payouts li")) == ["ann 90"]
      expect tab.texts(css(".winnings")) == ["1 from cy"]
      expect tab.texts(css(".explanation")) == [
        "90 undecided points, returned because only hidden answers were rewarded.",
        "That left out answer 1, since it was hidden at closing.",
      ]
    }
  })
}

// Ed has awarded 5 to Bo, 10 to Cy and 20 to Di, who answered in that order. Ann's 25 are
// undecided, and Mo has hidden Bo's answer.
fn question_whose_first_answer_is_hidden() -> Cast {
  cast = new_cast()
  id = asks(cast.ann)
  for author in [cast.bo, cast.cy, cast.di] { replies(author, id) }
  for i, points in [5, 10, 20] {
    backs(cast.ed, id, points)
    rewards(cast.ed, id, i + 1)
  }

  backs(cast.ann, id, 25)
  cast.mo.send(Server.hiding.set_answer(id, 1, true))
  move_clock(two_weeks)
  cast
}

const purses_without_the_first = [75, 105, 119, 136, 65]

test "a hidden answer has no share, no remainder and no part in the proportions"
    with scenarios, test_tabs {
  play(() => {
    cast = question_whose_first_answer_is_hidden()
    tab = cast.mo.open_tab("/questions/1")
    expect tab.texts(css(".payouts li")) == ["cy answer 2 9", "di answer 3 16"]
    expect tab.is_visible("That leaves out answer 1, since it's hidden.")

    tab.click("Close question")
    tab.click("Close it")
    expect cast.purses() == purses_without_the_first
    expect tab.is_visible("60 points won")
    expect tab.texts(css(".answer .points")) == ["Won 5 points", "Won 19 points", "Won 36 points"]
  })
}

test "the screen names both of two hidden answers, before the closing and after it"
    with scenarios, test_tabs {
  play(() => {
    cast = question_whose_first_answer_is_hidden()
    cast.mo.send(Server.hiding.set_answer(1, 2, true))
    tab = cast.mo.open_tab("/questions/1")
    expect tab.texts(css(".payouts li")) == ["di answer 3 25"]
    expect tab.is_visible("That leaves out answers 1 and 2, since they're hidden.")

    tab.click("Close question")
    tab.click("Close it")
    expect tab.is_visible("That left out answers 1 and 2, since they were hidden at closing.")
    expect cast.purses() == [75, 105, 110, 145, 65]
  })
}

test "restoring an answer stops a closing that left it out, and hiding one later changes nothing"
    with scenarios {
  play(() => {
    cast = question_whose_first_answer_is_hidden()
    stale = settling(cast.mo, 1)
    cast.max.send(Server.hiding.set_answer(1, 1, false))
    expect outcome(cast.mo, stale).contains("The payouts have changed")

    closes(cast.mo, 1)
    paid = sees(cast.ann, 1).reward
    expect paid.payouts.map(payout => payout.points) == [4, 7, 14] and paid.won == 60
    cast.mo.send(Server.hiding.set_answer(1, 3, true))
    expect sees(cast.ann, 1).reward == paid
    expect sees(cast.ann, 1).answers.map(answer => answer.won) == [9, 17, 34]
    expect cast.purses() == [75, 109, 117, 134, 65]
  })
}

test "a closing that meets a restoring pays what its moderator saw, or nothing" with scenarios {
  set_time_limit(5m)
  play(() => {
    cast = question_whose_first_answer_is_hidden()
    restoring = Server.hiding.set_answer(1, 1, false)
    worked = race([cast.mo.new_call(settling(cast.mo, 1)), cast.max.new_call(restoring)])
    expect worked[1]
    expect cast.purses()
      == if worked[0] { purses_without_the_first } else { [75, 105, 110, 120, 65] }
  })
}
