import test_tabs { css }
import server/scenarios
import ./account { joined, signed_in }
import ./main { play }
import ./scenes { asks, outcome, replies }

test "a comment shows under its own post, until its author deletes it" with scenarios, test_tabs {
  play(() => {
    (ann, bo) = (joined("ann"), joined("bo"))
    (id, other) = (asks(ann), asks(ann))
    for _ in 0..2 { replies(bo, id) }
    bo.send(Server.comments.add(id, none, "Gas or electric?"))
    bo.send(Server.comments.add(other, none, "Elsewhere."))

    tab = ann.open_tab("/questions/{id}")
    tab.click("Comment on answer 2")
    tab.type("Your comment", "Which relay?")
    tab.click("Send")
    expect tab.texts(css(".question .said")) == ["bo Gas or electric?"]
    expect tab.texts(css("#answer-2 .said")) == ["ann Which relay?"]
      and tab.count(css(".said")) == 2

    tab.click("Delete")
    tab.click("Delete it")
    expect tab.texts(css(".said")) == ["bo Gas or electric?"]
  })
}

test "a comment needs a post, and only a moderator deletes someone else's" with scenarios {
  play(() => {
    (ann, bo) = (joined("ann"), joined("bo"))
    id = asks(ann)
    expect outcome(bo, Server.comments.add(id, 1, "Hm.")) == "There's no such answer."
    bo.send(Server.comments.add(id, none, "Hm."))

    deleting = Server.comments.delete(id, ann.send(Server.comments.list(id))[0].id)
    expect outcome(ann, deleting) == "That isn't your comment."
    expect outcome(signed_in("admin"), deleting) == "accepted"
    expect outcome(bo, deleting) == "That comment has already been deleted."
  })
}

test "a member can have 100 comments under a question and its answers" with scenarios {
  play(() => {
    (ann, bo) = (joined("ann"), joined("bo"))
    (id, other) = (asks(ann), asks(ann))
    replies(bo, id)
    for _ in 0..100 { ann.send(Server.comments.add(id, 1, "Thanks.")) }

    one_more = Server.comments.add(id, none, "Hm.")
    expect outcome(ann, one_more) == "You've made as many comments here as one member may."
    expect outcome(bo, one_more) == "accepted"
    expect outcome(ann, Server.comments.add(other, none, "Hm.")) == "accepted"
    ann.send(Server.comments.delete(id, ann.send(Server.comments.list(id))[0].id))
    expect outcome(ann, one_more) == "accepted"
  })
}
