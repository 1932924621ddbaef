import calls { Edit }
import test_tabs { css }
import server/scenarios { becomes_true, wait }
import ../share/terms { two_weeks }
import ./account { joined, signed_in }
import ./answers
import ./casts { contested_question, moderators }
import ./comments
import ./main { play }
import ./people { id_of, invited }
import ./questions
import ./scenes {
  asks, awarding, backing, backs, board_titles, closes, column, finds, notice_titles, outcome,
  purse_of, replies, sees,
}

test "a hidden question leaves the board, until it's restored" with scenarios, test_tabs {
  play(() => {
    (ann, bo) = (joined("ann"), joined("bo"))
    id = asks(ann, "Cheap watches?")
    (board, moderator) = (bo.open_tab("/"), signed_in("admin").open_tab("/questions/{id}"))

    moderator.click("Hide question")
    expect becomes_true(5s, () => board.is_visible("Open 0"))
    expect sees(bo, id).wording.title == "A hidden question"
    expect sees(ann, id).wording.title == "Cheap watches?"
    moderator.visit("/")
    moderator.click("A hidden question")
    expect moderator.texts(css("h1")) == ["Cheap watches?"]

    moderator.click("Restore question")
    expect becomes_true(5s, () => board.is_visible("Cheap watches?"))
  })
}

test "an asker reads her hidden question's title on its screen and in her notices, and nowhere else"
    with scenarios, test_tabs {
  play(() => {
    (ann, bo, (mo, _)) = (joined("ann"), joined("bo"), invited("mo", :moderator))
    id = asks(ann, "Kiln stalls", ["firing"])
    backs(ann, id, 10)
    replies(bo, id)
    mo.send(Server.hiding.set_question(id, true))

    tab = ann.open_tab("/questions/{id}")
    expect tab.texts(css("h1")) == ["Kiln stalls"]
    expect notice_titles(ann) == ["Kiln stalls", "Kiln stalls"]

    stand_in = "A hidden question"
    tab.visit("/")
    expect board_titles(tab) == [stand_in] and tab.texts(css(".open-pledges a")) == [stand_in]
    expect finds(ann, "kiln").is_empty() and tab.count(css(".topic")) == 0
    tab.visit("/purse")
    expect column(tab, 2)[0] == stand_in and tab.texts(css(".open-pledges a")) == [stand_in]
    profile = "/members/{id_of(mo, "ann")}"
    tab.visit(profile)
    expect tab.texts(css(".asked li")) == [stand_in]
    expect bo.open_tab(profile).is_visible("No questions yet.")

    mo.send(Server.hiding.set_question(id, false))
    tab.visit("/")
    expect finds(ann, "kiln") == [id] and tab.texts(css("aside .topic")) == ["firing 1"]
  })
}

test "a hidden question takes nothing new, and its pledges still come back" with scenarios {
  play(() => {
    (ann, admin) = (joined("ann"), signed_in("admin"))
    id = asks(ann)
    backs(ann, id, 10)
    expect ann.send(Server.hiding.set_question(id, true)) fails e and e.kind is :forbidden
    admin.send(Server.hiding.set_question(id, true))

    refusal = "A moderator has hidden this question."
    for call in [
      backing(ann, id, 1),
      Server.answers.add(id, "Hm."),
      Server.comments.add(id, none, "Hm."),
    ] {
      expect outcome(ann, call) == refusal
    }

    wording = sees(ann, id).wording
    expect outcome(ann, Server.questions.reword(id, Edit.of(wording, wording))) == refusal
    wait(two_weeks)
    closes(admin, id)
    expect purse_of(ann) == 100
  })
}

test "an answer that two moderators hide comes back as it was written" with scenarios, test_tabs {
  play(() => {
    (ann, (mo, max)) = (joined("ann"), moderators())
    replies(joined("bo"), asks(ann), "Rude words.")
    tab = mo.open_tab("/questions/1")
    tab.click("Hide answer 1")
    for moderator in [mo, max] { moderator.send(Server.hiding.set_answer(1, 1, true)) }
    expect not ann.open_tab("/questions/1").screen().contains("Rude")

    tab.click("Restore answer 1")
    expect sees(ann, 1).answers[0].text == "Rude words."
  })
}

test "a hidden answer takes no new award, and keeps only those that it has" with scenarios {
  play(() => {
    (cast, admin) = (contested_question(), signed_in("admin"))
    for number in [1, 2] { admin.send(Server.hiding.set_answer(1, number, true)) }
    for call in [awarding(cast.bo, 1, 2), Server.comments.add(1, 2, "Hm.")] {
      expect outcome(cast.bo, call) == "A moderator has hidden this answer."
    }

    expect not sees(cast.cy, 1).answers[0].may.has(:reword)
    wait(two_weeks)
    closes(admin, 1)
    expect purse_of(cast.di) == 110 and purse_of(cast.ed) == 145
    expect outcome(admin, Server.hiding.set_answer(1, 3, true)) == "accepted"
  })
}
