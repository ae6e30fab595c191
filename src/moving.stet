// Giving up one line for another on the same session, in a single step.
import calls
import server/backend { Tx, User }
import ../share/duty { Duty }
import ../share/slot { Slot }
import ../share/words
import ./access
import ./changes
import ./refusals
import ./roles
import ./session { Session }
import ./signing
import ./state { State }
import ./withdrawing { Warning }

type Refusal = called_off | not_on_line | same_role | not_cleared | no_blank_line

// Says why someone can't move from one role to another.
fn refusal(db: State, session: Session, id: Str, from: Duty, to: Duty) -> Refusal? {
  if session.called_off is not none { return :called_off }
  if session.lines.get(id) != from { return :not_on_line }
  if to == from { return :same_role }
  if not db.is_cleared(id, to) { return :not_cleared }
  if session.taken(to) >= to.lines { return :no_blank_line }
  none
}

// The roles that they could move to, so that the sheet offers just what would be accepted.
pub fn choices(db: State, session: Session, id: Str, from: Duty) -> List<Duty> {
  claim every to: Duty {
    result.has(to) == (refusal(db, session, id, from, to) is none)
  }

  Duty.all.filter(to => refusal(db, session, id, from, to) is none)
}

table explain(reason: Refusal) -> Str {
  :called_off    => refusals.called_off
  :not_on_line   => refusals.not_on_line
  :same_role     => "That name is already down for that role."
  :not_cleared   => refusals.not_cleared
  :no_blank_line => "Someone else has that line, so the name is still where it was."
}

pub spec fn has_line_for(
  db: State,
  now: Moment,
  slot: Slot,
  id: Str,
  from: Duty,
  to: Duty,
) -> Bool {
  db.sessions.row(slot) is some(session)
    and now < session.ends
    and session.called_off is none
    and session.lines.get(id) == from
    and to != from
    and db.is_cleared(id, to)
    and session.taken(to) < to.lines
}

// Whether this is an open session's last keyholder or desk helper, and `shown` doesn't say that it
// will close, with the true count of books.
spec fn lacks_warning(db: State, shown: Warning) -> Bool {
  db.sessions.row(shown.slot) is some(session)
    and session.is_open()
    and shown.duty is not :trainee
    and (every id, duty in session.lines { id == shown.person_id or duty != shown.duty })
    and not (shown.closes_library and shown.reserved_books == session.reserved_books)
}

// `shown` is the page's warning for the old line. It says whose that is and in which role, and
// giving it up closes the library just when withdrawing would. Returns whether the move opened it.
// allow(mass-assignment): A slot only says which session is meant.
export mutation move(user: User, edit db: State, edit tx: Tx, shown: Warning, to: Duty) -> Bool {
  claim succeeds
    == (has_line_for(old db, tx.now, shown.slot, shown.person_id, shown.duty, to)
      and not lacks_warning(old db, shown)
      and (roles.is_librarian(user.role) or shown.person_id == user.id))
  claim if fails { identical(db, old db) }
  claim if succeeds {
    changes.only_line_given(old db, db, shown.slot, shown.person_id, to)
      and result == (db.is_stamped_open(shown.slot) and not (old db).is_stamped_open(shown.slot))
  }

  // The library never closes to the mover's surprise.
  claim if (old db).is_stamped_open(shown.slot) and not db.is_stamped_open(shown.slot) {
    shown.closes_library
      and db.sessions.row(shown.slot)?.reserved_books == some(shown.reserved_books)
  }

  // And a page that's up to date only says that it will close if it does.
  claim if succeeds and shown.is_true(old db, tx.now) and shown.closes_library {
    not db.is_stamped_open(shown.slot)
  }

  if not access.viewer(db, user).may_change_line(shown.person_id) {
    fail calls.forbidden("You can only move your own name.")
  }

  session = access.session_to_change(db, shown.slot, tx.now)
  if refusal(db, session, shown.person_id, shown.duty, to) is some(reason) {
    fail calls.invalid(explain(reason))
  }

  moved = session.with_move(shown.person_id, to)
  was_warned = shown.closes_library and shown.reserved_books == session.reserved_books
  if session.is_open() and not moved.is_open() and not was_warned {
    fail calls.invalid(
      "This session has just changed, so the name is still where it was. Moving it would close the library. {words.for_collection(session.reserved_books)}"
    )
  }

  db.sessions.put(shown.slot, moved)
  moved.is_open() and not session.is_open()
}
