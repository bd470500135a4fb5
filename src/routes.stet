// The server's routes.
import server/backend
import server/http
import ./account
import ./account_mail
import ./age_limit
import ./assessments
import ./candidates
import ./consent
import ./downloads
import ./imports
import ./offers
import ./office
import ./openings
import ./people
import ./pipeline
import ./reset
import ./results
import ./state { database }
import ./suggestions

pub fn config() -> http.Config {
  http.Config {
    logged_params: ["id"],  // The log shows each mutation's id, so it mustn't be a secret.
  }
}

// A file's add_routes serves its queries and mutations.
pub fn add(edit router: backend.Router) {
  account.add_routes(edit router)
  age_limit.add_routes(edit router)
  assessments.add_routes(edit router)
  candidates.add_routes(edit router)
  consent.add_routes(edit router)
  downloads.add_routes(edit router)
  imports.add_routes(edit router)
  offers.add_routes(edit router)
  office.add_routes(edit router)
  openings.add_routes(edit router)
  people.add_routes(edit router)
  pipeline.add_routes(edit router)
  reset.add_routes(edit router)
  results.add_routes(edit router)
  suggestions.add_routes(edit router)
  backend.add_sign_out(edit router, database)
  router.background(() => account_mail.send_links(database))
}

// Says who sent each request.
pub fn identify(request: backend.Credentials) -> backend.Identity {
  backend.identify(request, database.members())
}
