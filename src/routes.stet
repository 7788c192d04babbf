// The server's routes.
import server/backend
import server/http
import ./account
import ./account_mail
import ./chargers
import ./claim_lists
import ./claim_page
import ./claims
import ./payroll
import ./people
import ./prices
import ./reset
import ./review
import ./state { database }
import ./tariffs

pub fn config() -> http.Config {
  http.Config {
    logged_params: ["id"],  // The log shows each mutation's id, so it mustn't be a secret.
  }
}

// A file's add_routes serves its queries and mutations.
pub fn add(edit router: backend.Router) {
  account.add_routes(edit router)
  chargers.add_routes(edit router)
  claim_lists.add_routes(edit router)
  claim_page.add_routes(edit router)
  claims.add_routes(edit router)
  payroll.add_routes(edit router)
  people.add_routes(edit router)
  prices.add_routes(edit router)
  reset.add_routes(edit router)
  review.add_routes(edit router)
  tariffs.add_routes(edit router)
  backend.add_sign_out(edit router, database)
  router.background(() => account_mail.send_links(database))
}

// Says who sent each request.
pub fn identify(request: backend.Credentials) -> backend.Identity {
  backend.identify(request, database.members())
}
