// The server's routes.
import server/backend
import server/http
import ./account
import ./account_mail
import ./catalog
import ./counter
import ./deliveries
import ./demand
import ./folders
import ./last_calls
import ./orders
import ./people
import ./releases
import ./reset
import ./state { database }

// To keep one user from filling the server, add `calls_per_tenant` (`stet doc OVERLOAD`).
pub fn config() -> http.Config {
  http.Config {
    logged_params: ["id"],  // The log shows each mutation's id, so it mustn't be a secret.
  }
}

// A file's add_routes serves its queries and mutations.
pub fn add(edit router: backend.Router) {
  account.add_routes(edit router)
  catalog.add_routes(edit router)
  counter.add_routes(edit router)
  deliveries.add_routes(edit router)
  demand.add_routes(edit router)
  folders.add_routes(edit router)
  last_calls.add_routes(edit router)
  orders.add_routes(edit router)
  people.add_routes(edit router)
  releases.add_routes(edit router)
  reset.add_routes(edit router)
  backend.add_sign_out(edit router, database)
  router.background(() => account_mail.send_codes(database))
  router.background(() => account_mail.send_links(database))
  router.background(() => last_calls.send_mail())
}

// Says who sent each request.
pub fn identify(request: backend.Credentials) -> backend.Identity {
  backend.identify(request, database.members())
}
