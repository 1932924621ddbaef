// Calls that are sent together. A scene is long, so `simulate` alone tries only a few orders of its
// tasks. `race` therefore starts the calls in every order, and simulates each of those.
import calls { Edit }
import tasks
import server/scenarios { Call, anonymous, move_clock, wait }
import ../share/terms { two_weeks }
import ./account { joined, signed_in }
import ./answers
import ./hiding
import ./main { play }
import ./people { following, invites }
import ./posts { Wording }
import ./questions
import ./scenes { asks, awarding, backing, backs, purse_of, replies, sees, settling }

// Returns which calls were accepted. With no gap they arrive together, and with one, each arrives
// while the one before is being saved.
pub fn race(attempts: [Call]) -> List<Bool> {
  var places = List<Int>()
  for place in 0..attempts.size { places.insert(each(0..=place), place) }
  gap = each(0ms, 2ms)

  statuses = simulate(only: [], () => tasks.map_index(attempts.size, i => {
    wait(gap * places[i])
    attempts[i].send().status()
  }))

  // A 500 would mean that the mutation let a loser through, and only a rule or a guard stopped it.
  expect statuses.all(status => status is 200 | 400..=499)
  statuses.map(status => status == 200)
}

test "a question is reworded or backed as it stood, but not both" with scenarios {
  play(() => {
    (ann, bo) = (joined("ann"), joined("bo"))
    id = asks(ann, "Why?")
    change = Edit.of(sees(ann, id).wording, Wording { title: "How?", details: "" })
    worked =
      race([ann.new_call(Server.questions.reword(id, change)), bo.new_call(backing(bo, id, 5))])
    expect worked[0] != worked[1]
    expect sees(bo, id).wording.title == if worked[0] { "How?" } else { "Why?" }
    expect purse_of(bo) == if worked[0] { 100 } else { 95 }
  })
}

test "an answer that's reworded, rewarded and hidden at once is paid only for what was read"
    with scenarios {
  set_time_limit(5m)
  play(() => {
    (admin, bo) = (signed_in("admin"), joined("bo"))
    id = asks(admin)
    backs(admin, id, 5)
    replies(bo, id, "Yes.")
    worked = race([
      bo.new_call(Server.answers.reword(id, 1, Edit.of("Yes.", "No."))),
      admin.new_call(awarding(admin, id, 1)),
      admin.new_call(Server.hiding.set_answer(id, 1, true)),
    ])

    expect worked[2] and not (worked[0] and worked[1])
    expect purse_of(bo) == if worked[1] { 105 } else { 100 }
    admin.send(Server.hiding.set_answer(id, 1, false))
    expect sees(bo, id).answers[0].text == if worked[0] { "No." } else { "Yes." }
  })
}

test "a pledge that meets a closing isn't left on a closed question" with scenarios {
  play(() => {
    (admin, ann) = (signed_in("admin"), joined("ann"))
    id = asks(ann)
    backs(ann, id, 10)
    move_clock(two_weeks)
    worked = race([ann.new_call(backing(ann, id, 5)), admin.new_call(settling(admin, id))])
    expect worked[0] != worked[1] and worked[0] == (sees(ann, id).reward.closed is none)
    expect purse_of(ann) == if worked[0] { 85 } else { 100 }
  })
}

test "pledges and answers that arrive together are all kept" with scenarios {
  set_time_limit(5m)
  play(() => {
    members = [signed_in("admin"), joined("ann")]
    id = asks(members[0])
    attempts = members.flat_map(member => {
      [member.new_call(backing(member, id, 7)), member.new_call(Server.answers.add(id, "Yes."))]
    })

    expect race(attempts).all(it => it)
    shown = sees(members[0], id)
    expect shown.reward.undecided == 14
    expect shown.answers.map(answer => answer.author.name).sorted() == ["Admin", "ann"]
  })
}

test "an invitation that's accepted twice at once brings one purse" with scenarios {
  play(() => {
    accepting = following(invites(signed_in("admin"), "bo"))
    expect race([anonymous().new_call(accepting), anonymous().new_call(accepting)]).has(true)
    expect purse_of(signed_in("bo")) == 100
  })
}
