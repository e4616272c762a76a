// The server's routes.
import server/backend
import server/http
import ./account
import ./account_mail
import ./board
import ./drops
import ./people
import ./reset
import ./scoring
import ./shortlists
import ./stages
import ./state { database }
import ./team
import ./weighing

// To keep one user from filling the server, add `calls_per_tenant` (`stet doc OVERLOAD`).
pub fn config() -> http.Config {
  http.Config {
    logged_params: ["id"],  // The log shows each mutation's id, so it mustn't be a secret.
  }
}

// A file's add_routes serves its queries and mutations.
pub fn add(edit router: backend.Router) {
  account.add_routes(edit router)
  board.add_routes(edit router)
  drops.add_routes(edit router)
  people.add_routes(edit router)
  reset.add_routes(edit router)
  scoring.add_routes(edit router)
  shortlists.add_routes(edit router)
  stages.add_routes(edit router)
  team.add_routes(edit router)
  weighing.add_routes(edit router)
  backend.add_sign_out(edit router, database)
  router.background(() => account_mail.send_codes(database))
  router.background(() => account_mail.send_links(database))
}

// Says who sent each request.
pub fn identify(request: backend.Credentials) -> backend.Identity {
  backend.identify(request, database.members())
}
