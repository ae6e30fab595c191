// Taking a name off a line, once its owner has been told what that will do.
import calls
import calls { Seen }
import server/backend { Tx, User }
import ../share/duty { Duty }
import ../share/slot { Slot }
import ./access
import ./changes
import ./roles
import ./rules
import ./session { Session }
import ./state { State }

// What someone is told before a name comes off. They hand it back to confirm.
pub data Warning {
  slot: Slot,
  person_id: Text,
  duty: Duty,
  closes_library: Bool,
  reserved_books: Int,
}

// The library closes if it's open, and this is its last keyholder or its last desk helper.
pub spec fn Warning.describes(self, session: Session) -> Bool {
  has_partner = any other, duty in session.lines { other != @person_id and duty == @duty }
  session.lines.get(@person_id) == @duty
    and @reserved_books == session.reserved_books
    and @closes_library == (session.is_open() and @duty is not :trainee and not has_partner)
}

pub spec fn Warning.is_true(self, db: State, now: Moment) -> Bool {
  db.sessions.row(@slot) is some(session) and now < session.ends and @describes(session)
}

pub fn warning_for(slot: Slot, session: Session, id: Str, duty: Duty) -> Warning {
  claim result.slot == slot and result.person_id == id and result.duty == duty
  claim if session.lines.get(id) == duty { result.describes(session) }

  Warning {
    slot,
    person_id: id,
    duty,
    closes_library: session.is_open() and not session.without(id).is_open(),
    reserved_books: session.reserved_books,
  }
}

// Two desk helpers may each have been told that the other will stay, so this compares what they
// were told with what's true now.
// allow(mass-assignment): A slot only says which session is meant.
export mutation withdraw(user: User, edit db: State, edit tx: Tx, told: Seen<Warning>) {
  // Nobody is held to a session, however late it is, once they've been told the truth.
  claim succeeds
    == (told.value.is_true(old db, tx.now)
      and (roles.is_librarian(user.role)
        or (told.value.person_id == user.id and (old db).cleared_for(user.id).size > 0)))
  claim if succeeds { was_withdrawn(old db, db, told.value) }

  if not access.viewer(db, user).may_change_line(told.value.person_id) {
    fail calls.forbidden("You can only take your own name off.")
  }

  remove_signature(edit db, tx.now, told)
}

spec fn was_withdrawn(before: State, after: State, told: Warning) -> Bool {
  after.line_of(told.person_id, told.slot) is none
    and changes.only_line_changed(before, after, told.slot, told.person_id)
}

fn remove_signature(edit db: State, now: Moment, told: Seen<Warning>) {
  claim succeeds == told.value.is_true(old db, now)
  claim if succeeds { was_withdrawn(old db, db, told.value) }

  // Whoever withdraws was told the truth, so the library never closes to their surprise.
  claim if succeeds {
    (old db).sessions.row(told.value.slot) is some(before)
      and db.sessions.row(told.value.slot) is some(after)
      and not after.lines.has(told.value.person_id)
      and told.value.closes_library == (before.is_open() and not after.is_open())
      and told.value.reserved_books == before.reserved_books
  }

  (slot, id) = (told.value.slot, told.value.person_id)
  session = access.session_to_change(db, slot, now)
  duty = session.lines.get(id) else fail calls.invalid("That name has already been taken off.")
  told.check_unchanged(
    warning_for(slot, session, id, duty),
    "This session has just changed, so the name is still on it. Please read this again.",
  )
  db.sessions.put(slot, session.without(id))
}
