// The server's routes.
import server/backend
import server/http
import ./account
import ./account_mail
import ./board
import ./guides
import ./home
import ./journal
import ./people
import ./preview
import ./reset
import ./sample
import ./split
import ./state { database }
import ./steps
import ./testers
import ./traffic
import ./update
import ./walk

// To keep one user from filling the server, add `calls_per_tenant` (`stet doc OVERLOAD`).
pub fn config() -> http.Config {
  http.Config {
    logged_params: ["id"],  // The log shows each mutation's id, so it mustn't be a secret.
  }
}

// A file's add_routes serves its queries and mutations.
pub fn add(edit router: backend.Router) {
  account.add_routes(edit router)
  board.add_routes(edit router)
  guides.add_routes(edit router)
  home.add_routes(edit router)
  journal.add_routes(edit router)
  people.add_routes(edit router)
  preview.add_routes(edit router)
  reset.add_routes(edit router)
  sample.add_routes(edit router)
  split.add_routes(edit router)
  steps.add_routes(edit router)
  testers.add_routes(edit router)
  traffic.add_routes(edit router)
  update.add_routes(edit router)
  walk.add_routes(edit router)
  backend.add_sign_out(edit router, database)
  router.background(() => account_mail.send_codes(database))
  router.background(() => account_mail.send_links(database))
}

// Says who sent each request.
pub fn identify(request: backend.Credentials) -> backend.Identity {
  backend.identify(request, database.members())
}
