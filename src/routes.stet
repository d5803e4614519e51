// The server's routes.
import server/backend
import server/http
import server/jobs
import ./account
import ./account_mail
import ./confirmations
import ./contacts
import ./customers
import ./deals
import ./dossier
import ./people
import ./pipeline
import ./playbook
import ./reset
import ./state { database }

// To keep one user from filling the server, add `calls_per_tenant` (`stet doc OVERLOAD`).
pub fn config() -> http.Config {
  http.Config {
    logged_params: ["id"],  // The log shows each mutation's id, so it mustn't be a secret.
  }
}

// A file's add_routes serves its queries and mutations.
pub fn add(edit router: backend.Router) {
  account.add_routes(edit router)
  confirmations.add_routes(edit router)
  contacts.add_routes(edit router)
  customers.add_routes(edit router)
  deals.add_routes(edit router)
  dossier.add_routes(edit router)
  people.add_routes(edit router)
  pipeline.add_routes(edit router)
  playbook.add_routes(edit router)
  reset.add_routes(edit router)
  backend.add_sign_out(edit router, database)
  router.background(() => account_mail.send_links(database))

  // Any change catches up with the calendar, so this empty one does that at each midnight in UTC.
  router.background(() => jobs.every(database, "catch up", 24h, (_, _) => {}))
}

// Says who sent each request.
pub fn identify(request: backend.Credentials) -> backend.Identity {
  backend.identify(request, database.members())
}
