// Emails people when someone else changes a session that concerns them, so that nobody walks to a
// locked door, or stays at home when they're expected.
import json { Json }
import server/jobs
import server/members { Member }
import server/saved_state { Tx }
import ../share/duty { Duty }
import ../share/slot { Slot }
import ../share/words
import ./access
import ./branch_time
import ./mail_settings { Mailer }
import ./mailing
import ./roles
import ./session { Session }
import ./state { database, State }

data ChangeEmail { person_id: Text, slot: Slot }

ChangeEmail is Json { is_saved = true }

data ChangeEmails {}

ChangeEmails is jobs.Queue {
  name = "session-news"  // A new name would strand the emails that are waiting.
  Value = ChangeEmail
}

// This is part of every change, so no way of closing a session can forget it.
pub fn queue(before: State, after: State, edit tx: Tx) {
  var emails = List<ChangeEmail>()
  accounts =
    tx.members.list().items.filter(member => not member.disabled and member.id != tx.user_id)
  _ = after.sessions.all_changes(before.sessions, (slot, was, is_now) => {
    (some(earlier), some(later)) = (was, is_now) else return true
    for member in accounts {
      if concerns(member.id, roles.is_librarian(member.role), earlier, later) {
        emails.push(ChangeEmail { person_id: member.id, slot })
      }
    }

    true
  })

  // An email replaces any that's still waiting for that person and session, which would say the
  // same.
  for email in emails {
    owner = "{email.person_id} {email.slot.date} {words.hours(email.slot.hours)}"
    ChangeEmails {}.remove_for(edit tx, owner)
    ChangeEmails {}.add(edit tx, owner, email)
  }
}

fn concerns(id: Str, is_librarian: Bool, earlier: Session, later: Session) -> Bool {
  has_new_stamp = earlier.is_open() != later.is_open() or earlier.called_off != later.called_off
  has_closed = earlier.is_open() and not later.is_open()
  earlier.lines.get(id) != later.lines.get(id)
    or (later.lines.has(id) and has_new_stamp)
    or (earlier.wants_cover(id) and not later.wants_cover(id))
    or (is_librarian and has_closed)
}

// Sends the emails until the server stops.
pub fn send_queued(mailer: Mailer) {
  // One person's emails about a session go one at a time, so that none can overtake a slow one.
  options = jobs.Options { max_concurrent_per_owner: 1 }

  // allow(mass-assignment): These are emails that `queue` saved.
  ChangeEmails {}.run_calls(database, :one_peer, job => send(mailer, job.value), options: options)
}

fn send(mailer: Mailer, email: ChangeEmail) {
  member = database.members().get(email.person_id) else return
  text = text_for(email) else return
  link: Href = "{mailer.site_url}/roster?month={email.slot.date.year_month()}"
  subject = "A change to {words.session(email.slot)}"
  mailing.post(mailer, member, subject, "{text}\n\n{link}\n", () => text_for(email) == text)
}

// An email describes the session as it is now, so one that's late is still true. Returns none if
// it's no longer to be sent.
fn text_for(email: ChangeEmail) -> Text? {
  member = try database.members().get(email.person_id)
  if member.disabled or Clock.now() >= branch_time.end_of(email.slot) { return none }
  describe(database.state(), member, email.slot)
}

pub fn describe(db: State, reader: Member, slot: Slot) -> Text {
  session = db.sessions.get(slot) else return "It's no longer on the sheet.\n{about_line(none)}"
  var sentences: List<Text> = [about_stamp(session), about_line(session.lines.get(reader.id))]
  if access.may_see_roster(db, reader.id, reader.role) {
    sentences.push(words.for_collection(session.reserved_books))
    if about_cover(session, reader.id) is some(sentence) { sentences.push(sentence) }
  }

  sentences.join("\n")
}

fn about_stamp(session: Session) -> Text {
  match (session.called_off, session.is_open()) {
    (some(reason), _) => "It has been called off: {reason}"
    (none, true) => "The library will open."
    (none, false) => "As things stand, the library won't open."
  }
}

fn about_line(line: Duty?) -> Text {
  match line {
    some(duty) => "You're down as {duty.noun}."
    none => "Your name isn't on it."
  }
}

// This is only for someone who is expected to come.
fn about_cover(session: Session, id: Str) -> Text? {
  if not session.lines.has(id) or session.called_off is not none { return none }
  if session.wants_cover(id) { "Your request for cover still stands." } else { words.no_request }
}
