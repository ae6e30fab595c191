// Taking a name off a line, once its owner has been told what that will do.
import calls
import calls { Seen }
import server/backend { Tx, User }
import ../share/duty { Duty }
import ../share/slot { Slot }
import ./access
import ./session { Session }
import ./state { State }

// What someone is told before a name comes off. They hand it back to confirm.
pub data Warning {
  slot: Slot,
  person_id: Text,
  duty: Duty,
  closes_library: Bool,
  reserved_books: Int,
}

pub fn warning_for(slot: Slot, session: Session, id: Str, duty: Duty) -> Warning {
  Warning {
    slot,
    person_id: id,
    duty,
    closes_library: session.is_open() and not session.without(id).is_open(),
    reserved_books: session.reserved_books,
  }
}

// Two desk helpers may each have been told that the other will stay, so this compares what they
// were told with what's true now.
// allow(mass-assignment): A slot only says which session is meant.
export mutation withdraw(user: User, edit db: State, edit tx: Tx, told: Seen<Warning>) {
  (slot, id) = (told.value.slot, told.value.person_id)
  if not access.viewer(db, user).may_remove(id) {
    fail calls.forbidden("You can only take your own name off.")
  }

  session = access.session_to_change(db, slot, tx.now)
  duty = session.lines.get(id) else fail calls.invalid("That name has already been taken off.")
  told.check_unchanged(
    warning_for(slot, session, id, duty),
    "This session has just changed, so the name is still on it. Please read this again.",
  )
  db.sessions.put(slot, session.without(id))
}
