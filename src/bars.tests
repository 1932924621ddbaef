// A moderator who has hidden a post, restored their own or disabled a backer, and who could gain by
// the closing.
import test_tabs { css }
import server/scenarios { TestClient, kill, move_clock, start }
import ../share/terms { two_weeks }
import ./account { joined, signed_in }
import ./answers
import ./casts { moderators, new_cast }
import ./hiding
import ./main { play }
import ./people { id_of, invited }
import ./races { race }
import ./scenes { asks, backs, closes, outcome, purse_of, replies, rewards, sees, settling, told }

const barred_for_hiding = "You have a stake in this question and have hidden a post in it, so another moderator must close it."

fn award_one_point(id: Int, answer: Int) {
  cy = joined("cy")
  backs(cy, id, 1)
  rewards(cy, id, answer)
}

test "a moderator who hides a rival and then answers can't close, even after restoring it"
    with scenarios, test_tabs {
  play(() => {
    (ann, (mo, max)) = (joined("ann"), moderators())
    id = asks(ann)
    backs(ann, id, 90)
    replies(joined("bo"), id)
    mo.send(Server.hiding.set_answer(id, 1, true))
    replies(mo, id)
    award_one_point(id, 2)
    move_clock(two_weeks)

    for is_hidden in [true, false] {
      mo.send(Server.hiding.set_answer(id, 1, is_hidden))
      kill()
      start([])
      expect outcome(mo, settling(mo, id)) == barred_for_hiding
      tab = mo.open_tab("/questions/{id}")
      expect tab.is_visible(barred_for_hiding) and not tab.is_visible("Close question")
      tab.close()
    }

    for other in [ann, max] {
      expect not other.open_tab("/questions/{id}").is_visible(barred_for_hiding)
    }

    closes(max, id)
    expect purse_of(mo) == 191 and not mo.open_tab("/questions/{id}").is_visible(barred_for_hiding)
  })
}

test "a stake alone bars nobody, but a pledge to a question that they hid does" with scenarios {
  play(() => {
    (ann, (mo, max)) = (joined("ann"), moderators())
    first = asks(ann)
    backs(ann, first, 90)
    replies(mo, first)
    award_one_point(first, 1)
    move_clock(two_weeks)
    closes(mo, first)
    expect purse_of(mo) == 191

    second = asks(joined("bo"))
    backs(mo, second, 10)
    mo.send(Server.hiding.set_question(second, true))
    move_clock(two_weeks)
    expect outcome(mo, settling(mo, second)) == barred_for_hiding
    closes(max, second)
    expect purse_of(mo) == 191
  })
}

test "only a moderator's own hiding of another's answer here counts, while they have a stake"
    with scenarios {
  play(() => {
    (ann, (mo, max)) = (joined("ann"), moderators())
    (id, other) = (asks(ann), asks(ann))
    for author in [ann, mo] { replies(author, id) }
    mo.send(Server.hiding.set_answer(id, 2, true))
    mo.send(Server.hiding.set_question(other, true))

    // Mo's press comes second, and so hides nothing.
    backs(max, id, 5)
    for moderator in [max, mo] { moderator.send(Server.hiding.set_answer(id, 1, true)) }
    mo.send(Server.hiding.set_answer(id, 1, false))
    move_clock(two_weeks)
    expect sees(mo, id).may_close and not sees(max, id).may_close

    rewards(max, id, 1)
    closes(max, id)
  })
}

test "a moderator who has hidden an answer can answer or close, but not both at once"
    with scenarios {
  play(() => {
    (ann, (mo, _)) = (joined("ann"), invited("mo", :moderator))
    id = asks(ann)
    replies(ann, id)
    mo.send(Server.hiding.set_answer(id, 1, true))
    move_clock(two_weeks)
    worked = race([mo.new_call(Server.answers.add(id, "Mine.")), mo.new_call(settling(mo, id))])
    expect worked[0] != worked[1] and worked[0] == (sees(ann, id).reward.closed is none)
  })
}

const barred_for_restoring = "You have restored your own answer to this question after someone else hid it, so another moderator must close it."

test "a moderator who restores their own answer can't close, unless they had hidden it"
    with scenarios, test_tabs {
  (mo_hides, mo_restores) = (each(false, true), each(true, false))
  play(() => {
    (ann, (mo, max)) = (joined("ann"), moderators())
    id = asks(ann)
    backs(ann, id, 90)
    replies(mo, id)
    award_one_point(id, 1)
    (if mo_hides { mo } else { max }).send(Server.hiding.set_answer(id, 1, true))
    (if mo_restores { mo } else { max }).send(Server.hiding.set_answer(id, 1, false))
    move_clock(two_weeks)
    kill()
    start([])

    if mo_restores and not mo_hides {
      expect outcome(mo, settling(mo, id)) == barred_for_restoring
      tab = mo.open_tab("/questions/{id}")
      expect tab.is_visible(barred_for_restoring) and not tab.is_visible("Close question")
      closes(max, id)
      expect told(mo)[0] == "The question was closed. Your answers' share was 90 points."
    } else {
      closes(mo, id)
    }

    expect purse_of(mo) == 191 and sees(mo, id).closing_bar is none
  })
}

test "what counts is whose hiding a moderator undoes, and only on their own answer" with scenarios {
  play(() => {
    (ann, (mo, max)) = (joined("ann"), moderators())
    id = asks(mo)
    for author in [ann, mo] { replies(author, id) }

    // Neither his question, nor Ann's answer, nor an answer of his that isn't hidden.
    max.send(Server.hiding.set_question(id, true))
    mo.send(Server.hiding.set_question(id, false))
    max.send(Server.hiding.set_answer(id, 1, true))
    for number in [1, 2] { mo.send(Server.hiding.set_answer(id, number, false)) }
    for is_hidden in [true, false] { mo.send(Server.hiding.set_answer(id, 2, is_hidden)) }
    expect sees(mo, id).closing_bar is none

    // Mo has hidden it before, and presses Hide again, but this hiding is Max's.
    for moderator in [max, mo] { moderator.send(Server.hiding.set_answer(id, 2, true)) }
    mo.send(Server.hiding.set_answer(id, 2, false))
    expect sees(mo, id).closing_bar == barred_for_restoring
    for is_hidden in [true, false] { mo.send(Server.hiding.set_answer(id, 2, is_hidden)) }
    expect sees(mo, id).closing_bar == barred_for_restoring
  })
}

test "a hidden post names whoever hid it last, to those who can read it and those who can't"
    with scenarios, test_tabs {
  play(() => {
    (ann, bo, (mo, max)) = (joined("ann"), joined("bo"), moderators())
    id = asks(ann)
    replies(bo, id)
    for moderator in [mo, max] { moderator.send(Server.hiding.set_answer(id, 1, true)) }
    for is_hidden in [true, false] { mo.send(Server.hiding.set_question(id, is_hidden)) }
    max.send(Server.hiding.set_question(id, true))

    for reader in [ann, bo] {
      expect reader.open_tab("/questions/{id}").texts(css(".alert")) == [
        "Hidden by max. Only its author and the moderators can read it.",
        "Hidden by mo. Only its author and the moderators can read it.",
      ]
    }
  })
}

const barred_for_disabling = "You have a stake in this question and have disabled one of its backers, so another moderator must close it."

fn sets_disabled(moderator: TestClient, name: Str, is_disabled: Bool) {
  moderator.send(Server.people.set_disabled(id_of(moderator, name), is_disabled))
}

test "a moderator who locks out a backer and then answers can't close, even once she has awarded"
    with scenarios, test_tabs {
  play(() => {
    (bo, cy, (mo, max)) = (joined("bo"), joined("cy"), moderators())
    var ann = joined("ann")
    id = asks(ann)
    backs(ann, id, 90)
    sets_disabled(mo, "ann", true)
    for author in [cy, mo] { replies(author, id) }
    backs(bo, id, 1)
    rewards(bo, id, 2)
    move_clock(two_weeks)
    kill()
    start([])

    expect outcome(mo, settling(mo, id)) == barred_for_disabling
    tab = mo.open_tab("/questions/{id}")
    expect tab.is_visible(barred_for_disabling) and not tab.is_visible("Close question")
    tab.close()

    sets_disabled(mo, "ann", false)
    ann = signed_in("ann")
    expect outcome(mo, settling(mo, id)) == barred_for_disabling
    rewards(ann, id, 1)
    expect outcome(mo, settling(mo, id)) == barred_for_disabling
    expect told(ann) == ["mo wrote answer 2.", "cy wrote answer 1."]

    closes(max, id)
    expect [ann, bo, cy, mo].map(member => purse_of(member)) == [10, 99, 190, 101]
  })
}

test "Close all leaves out just the question where a disabling met a pledge and a stake"
    with scenarios, test_tabs {
  play(() => {
    (cy, (mo, max)) = (joined("cy"), moderators())
    var ann = joined("ann")
    for _ in 0..4 { _ = asks(cy) }
    for id in 2..=4 { replies(mo, id) }
    for (id, points) in [(1, 10), (2, 5), (4, 30)] { backs(ann, id, points) }
    rewards(ann, 2, 1)
    for is_disabled in [true, false] { sets_disabled(mo, "ann", is_disabled) }
    ann = signed_in("ann")
    backs(ann, 3, 20)
    move_clock(two_weeks)

    tab = mo.open_tab("/?show=due")
    tab.click("Close all")
    expect tab.is_visible("Close 3 questions?")
    expect tab.has_text(css("dialog"), "That divides 0 points and returns 30 points.")
    expect tab.has_text(css("dialog"), "leaves out 1 question that another moderator must close.")
    tab.click("Close them")
    expect purse_of(ann) == 65 and purse_of(mo) == 105
    closes(max, 4)
    expect purse_of(ann) == 95
  })
}

test "when two moderators disable a backer at once, only the first is barred" with scenarios {
  play(() => {
    (ann, (mo, max)) = (joined("ann"), moderators())
    id = asks(ann)
    backs(ann, id, 90)
    for moderator in [mo, max] { replies(moderator, id) }
    disabling = Server.people.set_disabled(id_of(mo, "ann"), true)
    expect race([mo.new_call(disabling), max.new_call(disabling)]) == [true, true]
    expect [mo, max].count(it => sees(it, id).closing_bar == barred_for_disabling) == 1
  })
}

fn reasons_shown(moderator: TestClient, id: Int) -> List<Text> {
  tab = moderator.open_tab("/questions/{id}")
  reasons = tab.texts(css(".closing .alert"))
  tab.close()
  reasons
}

test "a moderator who is barred in several ways is told of a restoring first, and then of a hiding"
    with scenarios, test_tabs {
  play(() => {
    (cast, admin) = (new_cast(), signed_in("admin"))
    (mo, max, id) = (cast.mo, cast.max, asks(cast.ann))
    backs(cast.ann, id, 10)
    for author in [cast.cy, mo] { replies(author, id) }

    sets_disabled(mo, "ann", true)
    expect reasons_shown(mo, id) == [barred_for_disabling]
    mo.send(Server.hiding.set_answer(id, 1, true))
    expect reasons_shown(mo, id) == [barred_for_hiding]
    max.send(Server.hiding.set_answer(id, 2, true))
    mo.send(Server.hiding.set_answer(id, 2, false))
    expect reasons_shown(mo, id) == [barred_for_restoring]
    expect outcome(mo, settling(mo, id)) == "A question stays open for at least two weeks."

    admin.send(Server.people.set_role(id_of(admin, "mo"), :member))
    expect reasons_shown(mo, id).is_empty()
    admin.send(Server.people.set_role(id_of(admin, "mo"), :moderator))
    move_clock(two_weeks)
    expect outcome(mo, settling(mo, id)) == barred_for_restoring
    expect outcome(max, settling(max, id)) == "accepted"
  })
}
