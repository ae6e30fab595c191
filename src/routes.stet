// The server's routes.
import server/backend
import server/http
import ./account
import ./account_mail
import ./asking
import ./change_mail
import ./clearances
import ./covering
import ./declining
import ./desk
import ./door
import ./mailing
import ./moving
import ./notice
import ./people
import ./planning
import ./request_mail
import ./reset
import ./ringing
import ./roster
import ./sample
import ./signing
import ./state { database }
import ./timetable
import ./withdrawing

// To keep one user from filling the server, add `calls_per_tenant` (`stet doc OVERLOAD`).
pub fn config() -> http.Config {
  http.Config {
    logged_params: ["id"],  // The log shows each mutation's id, so it mustn't be a secret.
  }
}

// A file's add_routes serves its queries and mutations.
pub fn add(edit router: backend.Router) {
  account.add_routes(edit router)
  asking.add_routes(edit router)
  clearances.add_routes(edit router)
  covering.add_routes(edit router)
  declining.add_routes(edit router)
  desk.add_routes(edit router)
  door.add_routes(edit router)
  moving.add_routes(edit router)
  notice.add_routes(edit router)
  people.add_routes(edit router)
  planning.add_routes(edit router)
  reset.add_routes(edit router)
  ringing.add_routes(edit router)
  roster.add_routes(edit router)
  sample.add_routes(edit router)
  signing.add_routes(edit router)
  timetable.add_routes(edit router)
  withdrawing.add_routes(edit router)
  backend.add_sign_out(edit router, database)
  router.background(() => mailing.warn_of_bad_settings())
  router.background(() => mailing.run(account_mail.send_codes))
  router.background(() => mailing.run(account_mail.send_links))
  router.background(() => mailing.run(change_mail.send_queued))
  router.background(() => mailing.run(request_mail.send_queued))
}

// Says who sent each request.
pub fn identify(request: backend.Credentials) -> backend.Identity {
  backend.identify(request, database.members())
}
