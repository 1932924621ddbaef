import server/access_test { Customer }
import server/scenarios { Reply, TestClient, anonymous, checkpoint, move_clock }
import server/two_worlds
import ../share/terms { two_weeks }
import ./account { joined, mailed_code, signed_in }
import ./main { play }
import ./people { invited }
import ./posts { Wording }
import ./scenes { asks, backs, closes, replies }
import ./answers
import ./questions
import ./hiding
import ./pledges
import ./reset

// This fails if a user can see or change what's another's, or use what's only for staff. It finds
// each export by itself, so list here whatever is meant to be shared.
test "each route keeps users apart" with scenarios {
  set_time_limit(5m)
  access_test.run(play, set_up_users, [
    :shared("/_calls/account/join"),
    :shared("/_calls/reset/*"),
    :shared("/_calls/thread/get"),
    :shared("/_calls/answers/add"),
    :shared("/_calls/pledges/add"),
    :shared("/_calls/awards/give"),
    :shared("/_calls/board/*"),
    :shared("/_calls/topics/list"),
    :shared("/_calls/comments/list"),
    :shared("/_calls/comments/add"),
    :shared("/_calls/standings/*"),
    :shared("/_calls/similar/to"),
  ])
}

// The test above lets a `:shared` route send anything. This one plays a scene twice, changing only
// a secret, and fails if any route then sends an outsider something different.
test "only moderators can tell what a member's email address is" with scenarios {
  set_time_limit(5m)
  two_worlds.run(play, worlds => {
    (admin, (bo, _)) = (signed_in("admin"), invited("bo"))
    _ = worlds.secretly_either(
      owner: admin,
      outsiders: [bo, anonymous()],
      () => admin.post_call(Server.people.invite("Ann", "ann@example.com", :member)),
      () => admin.post_call(Server.people.invite("Ann", "amy@example.com", :member)),
    )
  })
}

test "other members can't tell what a hidden question or answer said" with scenarios {
  set_time_limit(5m)

  // A hidden question refuses some calls before they reach its answer, so try it both ways.
  hides_question = each(true, false)
  two_worlds.run(play, worlds => {
    (admin, ann, bo) = (signed_in("admin"), joined("ann"), joined("bo"))
    _ = worlds.secretly_either(
      owner: ann,
      outsiders: [bo, anonymous()],
      () => post_and_hide(ann, bo, admin, "watches", hides_question),
      () => post_and_hide(ann, bo, admin, "wallets", hides_question),
    )

    // The test can't guess a mailed code. A reset signs its owner out, so these are other accounts.
    reset_password(bo, "cy")
    reset_password(anonymous(), "di")
  })
}

fn reset_password(caller: TestClient, name: Str) {
  (_, since) = (joined(name), checkpoint())
  caller.send(Server.reset.send_link("{name}@example.com"))
  caller.send(Server.reset.set_password(mailed_code(name, since), "another-password"))
}

// The pledge puts the question on the backer's statement, and lets them try an award.
fn post_and_hide(
  author: TestClient,
  backer: TestClient,
  moderator: TestClient,
  secret: Str,
  hides_question: Bool,
) -> Reply {
  word = if hides_question { secret } else { "kilns" }
  wording = Wording { title: word, details: word, topics: [word] }
  id = author.send(Server.questions.ask(wording))
  backer.send(Server.pledges.add(id, calls.Seen.of(wording), 5))
  replies(author, id, secret)
  moderator.send(Server.hiding.set_answer(id, 1, true))
  moderator.post_call(Server.hiding.set_question(id, hides_question))
}

// List what a lower role may use after `except`, so that a route that's added later is refused too.
const only_for_admins = """
  /_calls/people/* except /_calls/people/list /_calls/people/invite /_calls/people/withdraw
  /_calls/people/set_disabled
  """

// This is called for each of two users, on one server. If the test can't make an export work, it
// prints a line to add here, and a release waits for that.
fn set_up_users(name: Str) -> Customer {
  (user, signed_out, admin) =
    (with_changed_password(joined(name)), joined("old-{name}"), signed_in("admin"))
  expect signed_out.post("/_calls/sign_out", "").status() == 204
  ((clerk, _), (leaver, leaver_id)) =
    (invited("clerk-{name}", :moderator), invited("left-{name}", :moderator))
  use_the_board(name, user, clerk)
  Customer {
    people: [user],
    staff: [copy admin, copy clerk],  // They may see every user's data.
    staff_only: ["/_calls/people/*", "/_calls/closing/*", "/_calls/hiding/*"],
    refused: [(signed_out, "/_calls/account/me"), (clerk, only_for_admins)],
    leavers: [(leaver, admin.new_call(Server.people.set_disabled(leaver_id, true)))],
  }
}

// The test doesn't always find this call by itself. It brings a new session.
fn with_changed_password(user: TestClient) -> TestClient {
  user.with_login(user.post_call(Server.account.change_password("a-password", "a-password")))
}

// Makes the calls that the test can't work out by itself.
fn use_the_board(name: Str, user: TestClient, moderator: TestClient) {
  (old_question, id) = (asks(user), asks(user, name))
  backs(user, id, 5)
  replies(user, id, "Yes.")
  _ = user.send(Server.answers.reword(id, 1, calls.Edit.of("Yes.", "No.")))
  moderator.send(Server.hiding.set_answer(id, 1, false))
  replies(moderator, id, "Maybe.")
  move_clock(two_weeks)
  closes(moderator, old_question)
}
