// The server's routes.
import server/backend
import server/http
import ./account
import ./account_mail
import ./details
import ./disputes
import ./history
import ./inbox
import ./milestones
import ./month_ends
import ./notices
import ./objections
import ./offers
import ./people
import ./reliances
import ./reset
import ./roadmap
import ./state { database }
import ./status
import ./teams

// To keep one user from filling the server, add `calls_per_tenant` (`stet doc OVERLOAD`).
pub fn config() -> http.Config {
  http.Config {
    logged_params: ["id"],  // The log shows each mutation's id, so it mustn't be a secret.
  }
}

// A file's add_routes serves its queries and mutations.
pub fn add(edit router: backend.Router) {
  account.add_routes(edit router)
  details.add_routes(edit router)
  disputes.add_routes(edit router)
  history.add_routes(edit router)
  inbox.add_routes(edit router)
  milestones.add_routes(edit router)
  objections.add_routes(edit router)
  people.add_routes(edit router)
  reliances.add_routes(edit router)
  reset.add_routes(edit router)
  roadmap.add_routes(edit router)
  status.add_routes(edit router)
  teams.add_routes(edit router)

  // Accept all sends each promise as it was seen, and this has room for 10,000 of the longest.
  router.with(http.Options { max_body: 20_000_000 }, group => offers.add_routes(edit group))
  backend.add_sign_out(edit router, database)
  router.background(() => account_mail.send_codes(database))
  router.background(() => account_mail.send_links(database))
  router.background(() => month_ends.watch())
  router.background(() => notices.send_all())
}

// Says who sent each request.
pub fn identify(request: backend.Credentials) -> backend.Identity {
  backend.identify(request, database.members())
}
