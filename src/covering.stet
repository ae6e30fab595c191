// Taking over a line whose owner has asked for cover.
import calls
import server/backend { Tx, User }
import ../share/duty { Duty }
import ../share/request { Request }
import ../share/slot { Slot }
import ./access
import ./signing
import ./state { State }

// `relieved` may have moved to another line since the page was drawn, so this takes the role too.
// allow(mass-assignment): A slot only says which session is meant.
export mutation take_over(
  user: User,
  edit db: State,
  edit tx: Tx,
  slot: Slot,
  duty: Duty,
  relieved: Text,
) {
  _ = access.viewer(db, user)
  replace_name(edit db, tx.now, slot, duty, relieved, tx.user_id)
}

pub fn replace_name(edit db: State, now: Moment, slot: Slot, duty: Duty, relieved: Str, id: Str) {
  session = access.session_to_change(db, slot, now)
  if not session.requests.has(Request { duty, cover_for: relieved }) {
    fail calls.invalid(
      "That line has gone. Someone else has taken it, or cover is no longer wanted."
    )
  }

  if not db.is_cleared(id, duty) { fail calls.invalid(signing.explain(:not_cleared)) }
  if session.lines.has(id) { fail calls.invalid(signing.explain(:already_signed)) }
  db.sessions.put(slot, session.with_cover(relieved, id, duty))
}
