// Emails a new request to the people who could take it.
import json { Json }
import server/jobs
import server/saved_state { Tx }
import ../share/request { Request }
import ../share/slot { Slot }
import ../share/words
import ./mail_settings
import ./mail_settings { Mailer }
import ./news
import ./state { database, State }

data Appeal { person_id: Text, slot: Slot, request: Request }

Appeal is Json { is_saved = true }

data Appeals {}

Appeals is jobs.Queue {
  name = "requests"
  Value = Appeal
}

// This is for a request that has just been made.
pub fn queue(db: State, edit tx: Tx, slot: Slot, request: Request) {
  // Any that are waiting are about an earlier request for this line, which has ended.
  owner = "{slot.date} {words.hours(slot.hours)} {request.duty.name} {request.cover_for else ""}"
  Appeals {}.remove_for(edit tx, owner)
  for member in copy tx.members.list().items {
    appeal = Appeal { person_id: member.id, slot, request }
    if member.id != tx.user_id and is_due(db, tx.now, appeal) {
      Appeals {}.add(edit tx, owner, appeal)
    }
  }
}

// This is asked when the request is made, and again each time that the email is about to go.
fn is_due(db: State, now: Moment, appeal: Appeal) -> Bool {
  session = db.sessions.get(appeal.slot) else return false
  session.standing_requests(now).has(appeal.request)
    and db.could_take(appeal.person_id, session, appeal.request)
    and not session.said_no.has(appeal.person_id)
}

// Sends the emails until the server stops. account_mail logs what's wrong with the settings.
pub fn send_appeals() {
  (mailer, site_url) = (mail_settings.mailer(), mail_settings.site_url()) catch _ { return }

  // allow(mass-assignment): These are appeals that `queue` saved.
  Appeals {}.run_calls(database, :one_peer, job => send(mailer, site_url, job.value))
}

fn send(mailer: Mailer, site_url: Href, appeal: Appeal) {
  member = database.members().get(appeal.person_id) else return
  if not is_due(database.state(), Clock.now(), appeal) { return }

  (when, noun) = (words.session(appeal.slot), appeal.request.duty.noun)
  wanted = match appeal.request.cover_for {
    some(_) => "Cover is wanted for a {noun} on {when}."
    none => "A {noun} is wanted for {when}."
  }

  link: Href = "{site_url}/mine"
  news.post(
    mailer,
    member,
    "Can you help on {when}?",
    "{wanted}\nPlease say whether you can:\n\n{link}\n",
    () => is_due(database.state(), Clock.now(), appeal),
  )
}
