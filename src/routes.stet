// The server's routes.
import server/backend
import server/http
import ./account
import ./account_mail
import ./editions
import ./history
import ./offers
import ./pasted_lists
import ./people
import ./plans
import ./pledges
import ./proposals
import ./reset
import ./state { database }
import ./versions

// To keep one user from filling the server, add `calls_per_tenant` (`stet doc OVERLOAD`).
pub fn config() -> http.Config {
  http.Config {
    logged_params: ["id"],  // The log shows each mutation's id, so it mustn't be a secret.
  }
}

// A file's add_routes serves its queries and mutations.
pub fn add(edit router: backend.Router) {
  account.add_routes(edit router)

  // A new promise brings its preview, which lists every offer that it takes up. A few maintainers
  // who tick all of a large edition would take that past the usual 2 MB. So could the titles that
  // one of them sends with an offer.
  router.with(http.Options { max_body: 16_000_000 }, group => {
    editions.add_routes(edit group)
    offers.add_routes(edit group)
  })

  history.add_routes(edit router)
  pasted_lists.add_routes(edit router)
  people.add_routes(edit router)
  plans.add_routes(edit router)
  pledges.add_routes(edit router)
  proposals.add_routes(edit router)
  reset.add_routes(edit router)
  versions.add_routes(edit router)
  backend.add_sign_out(edit router, database)
  router.background(() => account_mail.send_links(database))
}

// Says who sent each request.
pub fn identify(request: backend.Credentials) -> backend.Identity {
  backend.identify(request, database.members())
}
