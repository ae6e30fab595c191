// Emails a new request to the people who could take it.
import json { Json }
import server/jobs
import server/saved_state { Tx }
import ../share/request { Request }
import ../share/slot { Slot }
import ../share/words
import ./mail_settings { Mailer }
import ./mailing
import ./change_mail
import ./state { database, State }

data RequestEmail { person_id: Text, slot: Slot, request: Request }

RequestEmail is Json { is_saved = true }

data RequestEmails {}

RequestEmails is jobs.Queue {
  name = "requests"
  Value = RequestEmail
}

// This is for a request that has just been made.
pub fn queue(db: State, edit tx: Tx, slot: Slot, request: Request) {
  // Any that are waiting are about an earlier request for this line, which has ended.
  owner = "{slot.date} {words.hours(slot.hours)} {request.duty.name} {request.cover_for else ""}"
  RequestEmails {}.remove_for(edit tx, owner)
  for member in copy tx.members.list().items {
    email = RequestEmail { person_id: member.id, slot, request }
    if member.id != tx.user_id and is_due(db, tx.now, email) {
      RequestEmails {}.add(edit tx, owner, email)
    }
  }
}

// This is asked when the request is made, and again each time that the email is about to go.
fn is_due(db: State, now: Moment, email: RequestEmail) -> Bool {
  session = db.sessions.get(email.slot) else return false
  session.standing_requests(now).has(email.request)
    and db.could_take(email.person_id, session, email.request)
    and not session.said_no.has(email.person_id)
}

// Sends the emails until the server stops.
pub fn send_queued(mailer: Mailer) {
  // allow(mass-assignment): These are emails that `queue` saved.
  RequestEmails {}.run_calls(database, :one_peer, job => send(mailer, job.value))
}

fn send(mailer: Mailer, email: RequestEmail) {
  member = database.members().get(email.person_id) else return
  if not is_due(database.state(), Clock.now(), email) { return }

  (when, duty) = (words.session(email.slot), email.request.duty)
  wanted = match email.request.cover_for {
    some(_) => "Cover is wanted for a {duty.noun} on {when}."
    none => words.help_wanted(duty, email.slot)
  }

  link: Href = "{mailer.site_url}/mine"
  mailing.post(
    mailer,
    member,
    "Can you help on {when}?",
    "{wanted}\nPlease say whether you can:\n\n{link}\n",
    () => is_due(database.state(), Clock.now(), email),
  )
}
