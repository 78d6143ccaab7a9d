// The server's routes.
import server/backend
import server/http
import ./account
import ./account_mail
import ./briefing
import ./card
import ./cover
import ./facts
import ./impact
import ./notices
import ./people
import ./postings
import ./posts
import ./readiness
import ./reminders
import ./reset
import ./results
import ./state { database }

pub fn config() -> http.Config {
  http.Config {
    logged_params: ["id"],  // The log shows each mutation's id, so it mustn't be a secret.
  }
}

// A file's add_routes serves its queries and mutations.
pub fn add(edit router: backend.Router) {
  account.add_routes(edit router)
  briefing.add_routes(edit router)
  card.add_routes(edit router)
  cover.add_routes(edit router)
  facts.add_routes(edit router)
  impact.add_routes(edit router)
  notices.add_routes(edit router)
  people.add_routes(edit router)
  postings.add_routes(edit router)
  posts.add_routes(edit router)
  readiness.add_routes(edit router)
  reminders.add_routes(edit router)
  reset.add_routes(edit router)
  results.add_routes(edit router)
  backend.add_sign_out(edit router, database)
  router.background(() => account_mail.send_codes(database))
  router.background(() => account_mail.send_links(database))
  router.background(() => reminders.deliver())
}

// Says who sent each request.
pub fn identify(request: backend.Credentials) -> backend.Identity {
  backend.identify(request, database.members())
}
