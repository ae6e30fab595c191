// Taking a name off a line, once its owner has been told what that will do.
import calls
import calls { Seen }
import server/backend { Tx, User }
import ../share/duty { Duty }
import ../share/slot { Slot }
import ./access
import ./session { Session }
import ./state { State }

// What someone is told before a name comes off. They hand it back to confirm.
pub data Warning {
  slot: Slot,
  person_id: Text,
  duty: Duty,
  closes_library: Bool,
  reserved_books: Int,
}

pub fn warning_for(slot: Slot, session: Session, id: Str, duty: Duty) -> Warning {
  Warning {
    slot,
    person_id: id,
    duty,
    closes_library: session.is_open() and not session.without(id).is_open(),
    reserved_books: session.reserved_books,
  }
}

// Two desk helpers may each have been told that the other will stay, so this compares what they
// were told with what's true now.
// allow(mass-assignment): A slot only says which session is meant.
export mutation withdraw(user: User, edit db: State, edit tx: Tx, told: Seen<Warning>) {
  if not access.viewer(db, user).may_remove(told.value.person_id) {
    fail calls.forbidden("You can only take your own name off.")
  }

  remove_signature(edit db, tx.now, told)
}

fn remove_signature(edit db: State, now: Moment, told: Seen<Warning>) {
  // Whoever withdraws was told the truth, so the library never closes to their surprise.
  claim if succeeds {
    (old db).sessions.row(told.value.slot) is some(before)
      and db.sessions.row(told.value.slot) is some(after)
      and not after.lines.has(told.value.person_id)
      and told.value.closes_library == (before.is_open() and not after.is_open())
      and told.value.reserved_books == before.reserved_books
  }

  (slot, id) = (told.value.slot, told.value.person_id)
  session = access.session_to_change(db, slot, now)
  duty = session.lines.get(id) else fail calls.invalid("That name has already been taken off.")
  told.check_unchanged(
    warning_for(slot, session, id, duty),
    "This session has just changed, so the name is still on it. Please read this again.",
  )
  db.sessions.put(slot, session.without(id))
}
