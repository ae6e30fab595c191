// Giving up one line for another on the same session, in a single step.
import calls
import server/backend { Tx, User }
import ../share/duty { Duty }
import ../share/words
import ./access
import ./session { Session }
import ./signing
import ./state { State }
import ./withdrawing { Warning }

pub type Refusal = called_off | not_on_line | same_role | not_cleared | no_blank_line

// Says why someone can't move from one role to another. The sheet asks too, so it offers just what
// would be accepted.
pub fn refusal(db: State, session: Session, id: Str, from: Duty, to: Duty) -> Refusal? {
  if session.called_off is not none { return :called_off }
  if session.lines.get(id) != from { return :not_on_line }
  if to == from { return :same_role }
  if not db.is_cleared(id, to) { return :not_cleared }
  if session.taken(to) >= to.lines { return :no_blank_line }
  none
}

table explain(reason: Refusal) -> Str {
  :called_off    => signing.explain(:called_off)
  :not_on_line   => "That name is no longer on that line."
  :same_role     => "That name is already down for that role."
  :not_cleared   => signing.explain(:not_cleared)
  :no_blank_line => "Someone else has that line, so the name is still where it was."
}

// `shown` is the page's warning for the old line. It says whose that is and in which role, and
// giving it up closes the library just when withdrawing would. Returns whether the move opened it.
// allow(mass-assignment): A slot only says which session is meant.
export mutation move(user: User, edit db: State, edit tx: Tx, shown: Warning, to: Duty) -> Bool {
  if not access.viewer(db, user).may_remove(shown.person_id) {
    fail calls.forbidden("You can only move your own name.")
  }

  session = access.session_to_change(db, shown.slot, tx.now)
  if refusal(db, session, shown.person_id, shown.duty, to) is some(reason) {
    fail calls.invalid(explain(reason))
  }

  moved = session.with_move(shown.person_id, to)
  was_warned = shown.closes_library and shown.reserved_books == session.reserved_books
  if session.is_open() and not moved.is_open() and not was_warned {
    fail calls.invalid(
      "This session has just changed, so the name is still where it was. Moving it would close the library. {words.books_due(session.reserved_books)} for collection then."
    )
  }

  db.sessions.put(shown.slot, moved)
  moved.is_open() and not session.is_open()
}
