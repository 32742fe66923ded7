// The server's routes.
import server/backend
import server/http
import ./account
import ./account_mail
import ./builds
import ./comparisons
import ./log
import ./machines
import ./people
import ./reset
import ./setups
import ./state { database }
import ./timings
import ./typical_times

// To keep one user from filling the server, add `calls_per_tenant` (`stet doc OVERLOAD`).
pub fn config() -> http.Config {
  http.Config {
    logged_params: ["id"],  // The log shows each mutation's id, so it mustn't be a secret.
  }
}

// A file's add_routes serves its queries and mutations.
pub fn add(edit router: backend.Router) {
  account.add_routes(edit router)
  builds.add_routes(edit router)
  comparisons.add_routes(edit router)
  log.add_routes(edit router)
  machines.add_routes(edit router)

  // Putting a keeper out takes some 4 KB for each invitation that it withdraws, and the store lets
  // them send 100,000 a day. With the usual limit, that would keep them from being disabled.
  router.with(http.Options { memory: 1 << 30 }, group => people.add_routes(edit group))
  reset.add_routes(edit router)
  setups.add_routes(edit router)
  timings.add_routes(edit router)
  typical_times.add_routes(edit router)
  backend.add_sign_out(edit router, database)
  router.background(() => account_mail.send_links(database))
}

// Says who sent each request.
pub fn identify(request: backend.Credentials) -> backend.Identity {
  backend.identify(request, database.members())
}
