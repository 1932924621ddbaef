import calls { Edit }
import test_tabs { css }
import server/scenarios { becomes_true, wait }
import ../share/terms { two_weeks }
import ./account { joined, signed_in }
import ./answers
import ./casts { contested_question, moderators }
import ./comments
import ./main { play }
import ./questions
import ./scenes { asks, awarding, backing, backs, closes, outcome, purse_of, replies, sees }

test "a hidden question leaves the board, until it's restored" with scenarios, test_tabs {
  play(() => {
    (ann, bo) = (joined("ann"), joined("bo"))
    id = asks(ann, "Cheap watches?")
    (board, moderator) = (bo.open_tab("/"), signed_in("admin").open_tab("/questions/{id}"))

    moderator.click("Hide question")
    expect becomes_true(5s, () => board.is_visible("Open 0"))
    expect sees(bo, id).wording.title == "A hidden question"
    expect sees(ann, id).wording.title == "Cheap watches?"
    moderator.visit("/")
    moderator.click("A hidden question")
    expect moderator.texts(css("h1")) == ["Cheap watches?"]

    moderator.click("Restore question")
    expect becomes_true(5s, () => board.is_visible("Cheap watches?"))
  })
}

test "a hidden question takes nothing new, and its pledges still come back" with scenarios {
  play(() => {
    (ann, admin) = (joined("ann"), signed_in("admin"))
    id = asks(ann)
    backs(ann, id, 10)
    expect ann.send(Server.hiding.set_question(id, true)) fails e and e.kind is :forbidden
    admin.send(Server.hiding.set_question(id, true))

    refusal = "A moderator has hidden this question."
    for call in [
      backing(ann, id, 1),
      Server.answers.add(id, "Hm."),
      Server.comments.add(id, none, "Hm."),
    ] {
      expect outcome(ann, call) == refusal
    }

    wording = sees(ann, id).wording
    expect outcome(ann, Server.questions.reword(id, Edit.of(wording, wording))) == refusal
    wait(two_weeks)
    closes(admin, id)
    expect purse_of(ann) == 100
  })
}

test "an answer that two moderators hide comes back as it was written" with scenarios, test_tabs {
  play(() => {
    (ann, (mo, max)) = (joined("ann"), moderators())
    replies(joined("bo"), asks(ann), "Rude words.")
    tab = mo.open_tab("/questions/1")
    tab.click("Hide answer 1")
    for moderator in [mo, max] { moderator.send(Server.hiding.set_answer(1, 1, true)) }
    expect not ann.open_tab("/questions/1").screen().contains("Rude")

    tab.click("Restore answer 1")
    expect sees(ann, 1).answers[0].text == "Rude words."
  })
}

test "a hidden answer takes no new award, and keeps only those that it has" with scenarios {
  play(() => {
    (cast, admin) = (contested_question(), signed_in("admin"))
    for number in [1, 2] { admin.send(Server.hiding.set_answer(1, number, true)) }
    for call in [awarding(cast.bo, 1, 2), Server.comments.add(1, 2, "Hm.")] {
      expect outcome(cast.bo, call) == "A moderator has hidden this answer."
    }

    expect not sees(cast.cy, 1).answers[0].may.has(:reword)
    wait(two_weeks)
    closes(admin, 1)
    expect purse_of(cast.di) == 110 and purse_of(cast.ed) == 145
    expect outcome(admin, Server.hiding.set_answer(1, 3, true)) == "accepted"
  })
}
