// The server's routes.
import server/backend
import server/http
import ./account
import ./account_mail
import ./answers
import ./awards
import ./board
import ./closing
import ./comments
import ./hiding
import ./notice_mail
import ./notices
import ./people
import ./pledges
import ./purse
import ./questions
import ./reminders
import ./reset
import ./similar
import ./standings
import ./state { database }
import ./thread
import ./topics

pub fn config() -> http.Config {
  http.Config {
    logged_params: ["id"],  // The log shows each mutation's id, so it mustn't be a secret.
  }
}

// A file's add_routes serves its queries and mutations.
pub fn add(edit router: backend.Router) {
  account.add_routes(edit router)
  answers.add_routes(edit router)
  awards.add_routes(edit router)
  board.add_routes(edit router)
  closing.add_routes(edit router)
  comments.add_routes(edit router)
  hiding.add_routes(edit router)
  notices.add_routes(edit router)
  people.add_routes(edit router)
  pledges.add_routes(edit router)
  purse.add_routes(edit router)
  questions.add_routes(edit router)
  reset.add_routes(edit router)
  similar.add_routes(edit router)
  standings.add_routes(edit router)
  thread.add_routes(edit router)
  topics.add_routes(edit router)
  backend.add_sign_out(edit router, database)
  router.background(() => account_mail.send_codes(database))
  router.background(() => account_mail.send_links(database))
  router.background(() => reminders.run())
  router.background(() => notice_mail.run())
}

// Says who sent each request.
pub fn identify(request: backend.Credentials) -> backend.Identity {
  backend.identify(request, database.members())
}
