// The server's routes.
import server/backend
import server/http
import ./account
import ./account_mail
import ./amendments
import ./boards
import ./chasing
import ./desk
import ./handover
import ./loans
import ./logbook
import ./mail_sender
import ./missing
import ./people
import ./profile
import ./regions
import ./reminders
import ./reset
import ./returns
import ./state { database }
import ./stuck

pub fn config() -> http.Config {
  http.Config {
    logged_params: ["id"],  // That's a board's, a region's or a member's, and is no secret.
  }
}

// A file's add_routes serves its queries and mutations.
pub fn add(edit router: backend.Router) {
  account.add_routes(edit router)
  amendments.add_routes(edit router)
  boards.add_routes(edit router)
  desk.add_routes(edit router)
  handover.add_routes(edit router)
  loans.add_routes(edit router)
  logbook.add_routes(edit router)
  missing.add_routes(edit router)
  people.add_routes(edit router)
  profile.add_routes(edit router)
  regions.add_routes(edit router)
  reset.add_routes(edit router)
  returns.add_routes(edit router)
  stuck.add_routes(edit router)
  backend.add_sign_out(edit router, database)
  router.background(() => account_mail.send_codes(database))
  router.background(() => account_mail.send_links(database))
  router.background(() => mail_sender.send_queued())
  router.background(() => reminders.watch_holders())
  router.background(() => reminders.watch_lines())
  router.background(() => chasing.watch_boards())
}

// Says who sent each request.
pub fn identify(request: backend.Credentials) -> backend.Identity {
  backend.identify(request, database.members())
}
