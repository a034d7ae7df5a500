// The server's routes.
import server/backend
import server/http
import ./account
import ./account_mail
import ./book_work
import ./books
import ./history
import ./notes
import ./people
import ./press_setup
import ./press_work
import ./presses
import ./reset
import ./sample
import ./state { database }
import ./story
import ./warping

// To keep one user from filling the server, add `calls_per_tenant` (`stet doc OVERLOAD`).
pub fn config() -> http.Config {
  http.Config {
    logged_params: ["id"],  // The log shows each mutation's id, so it mustn't be a secret.
  }
}

// A file's add_routes serves its queries and mutations.
pub fn add(edit router: backend.Router) {
  account.add_routes(edit router)
  book_work.add_routes(edit router)
  books.add_routes(edit router)
  history.add_routes(edit router)
  notes.add_routes(edit router)
  people.add_routes(edit router)
  press_setup.add_routes(edit router)
  press_work.add_routes(edit router)
  presses.add_routes(edit router)
  reset.add_routes(edit router)
  sample.add_routes(edit router)
  story.add_routes(edit router)
  warping.add_routes(edit router)
  backend.add_sign_out(edit router, database)
  router.background(() => account_mail.send_links(database))
}

// Says who sent each request.
pub fn identify(request: backend.Credentials) -> backend.Identity {
  backend.identify(request, database.members())
}
