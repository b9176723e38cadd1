// The server's routes.
import server/backend
import server/http
import ./account
import ./account_mail
import ./answer_by
import ./answers
import ./ask_mail
import ./chasing
import ./courses
import ./estates
import ./event_reports
import ./events
import ./losses
import ./overdue
import ./people
import ./reminders
import ./reports
import ./requests
import ./reset
import ./state { database }
import ./warnings

pub fn config() -> http.Config {
  http.Config {
    logged_params: ["id"],  // The log shows each mutation's id, so it mustn't be a secret.
  }
}

// A file's add_routes serves its queries and mutations.
pub fn add(edit router: backend.Router) {
  account.add_routes(edit router)
  answers.add_routes(edit router)
  chasing.add_routes(edit router)
  courses.add_routes(edit router)
  estates.add_routes(edit router)
  event_reports.add_routes(edit router)
  events.add_routes(edit router)
  people.add_routes(edit router)
  reminders.add_routes(edit router)
  reports.add_routes(edit router)
  requests.add_routes(edit router)
  reset.add_routes(edit router)
  backend.add_sign_out(edit router, database)
  router.background(() => account_mail.send_codes(database))
  router.background(() => account_mail.send_links(database))
  router.background(() => answer_by.run_when_due())
  router.background(() => ask_mail.send_queued())
  router.background(() => losses.send_queued())
  router.background(() => overdue.send_queued())
  router.background(() => warnings.send_queued())
}

// Says who sent each request.
pub fn identify(request: backend.Credentials) -> backend.Identity {
  backend.identify(request, database.members())
}
