// The server's routes.
import server/backend
import server/http
import ./account
import ./account_mail
import ./authoring
import ./examples
import ./extensions
import ./homework
import ./mark_book
import ./mark_file
import ./people
import ./problems
import ./reminder_mail
import ./reminders
import ./replay
import ./reset
import ./results
import ./sets
import ./state { database }
import ./working

pub fn config() -> http.Config {
  http.Config {
    logged_params: ["id"],  // The log shows each mutation's id, so it mustn't be a secret.
  }
}

// A file's add_routes serves its queries and mutations.
pub fn add(edit router: backend.Router) {
  account.add_routes(edit router)
  authoring.add_routes(edit router)
  examples.add_routes(edit router)
  extensions.add_routes(edit router)
  homework.add_routes(edit router)
  mark_book.add_routes(edit router)
  mark_file.add_route(edit router)
  people.add_routes(edit router)
  problems.add_routes(edit router)
  reminders.add_routes(edit router)
  replay.add_routes(edit router)
  reset.add_routes(edit router)
  results.add_routes(edit router)
  sets.add_routes(edit router)
  working.add_routes(edit router)
  backend.add_sign_out(edit router, database)
  router.background(() => account_mail.send_codes(database))
  router.background(() => account_mail.send_links(database))
  router.background(() => reminder_mail.send_waiting())
}

// Says who sent each request.
pub fn identify(request: backend.Credentials) -> backend.Identity {
  backend.identify(request, database.members())
}
