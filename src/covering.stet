// Taking over a line whose owner has asked for cover.
import calls
import server/backend { Tx, User }
import ../share/duty { Duty }
import ../share/request { Request }
import ../share/slot { Slot }
import ./access
import ./rules
import ./signing
import ./state { State }

// `relieved` may have moved to another line since the page was drawn, so this takes the role too.
// allow(mass-assignment): A slot only says which session is meant.
export mutation take_over(
  user: User,
  edit db: State,
  edit tx: Tx,
  slot: Slot,
  duty: Duty,
  relieved: Text,
) {
  claim if user.id == tx.user_id {
    succeeds == (old db).asks(user.id, slot, Request { duty, cover_for: relieved }, tx.now)
  }

  claim if succeeds { was_covered(old db, db, slot, duty, relieved, tx.user_id) }

  _ = access.viewer(db, user)
  replace_name(edit db, tx.now, slot, duty, relieved, tx.user_id)
}

// `id` has the line that `relieved` had and wanted cover for. The stamp is as it was, and so is
// every other line.
pub spec fn was_covered(
  before: State,
  after: State,
  slot: Slot,
  duty: Duty,
  relieved: Str,
  id: Str,
) -> Bool {
  rules.only_session_changed(before, after, slot)
    and before.sessions.row(slot) is some(earlier)
    and after.sessions.row(slot) is some(later)
    and earlier.requests.has(Request { duty, cover_for: relieved })
    and earlier.lines.get(relieved) == duty
    and later.lines.get(id) == duty
    and not later.lines.has(relieved)
    and later.is_open() == earlier.is_open()
    and later.has_same_plan(earlier)
    and later.carries_on(earlier, none)
    and rules.is_covered_by(id, earlier, later)
    and every other: Text {
      other == id or other == relieved or later.lines.get(other) == earlier.lines.get(other)
    }
}

pub fn replace_name(edit db: State, now: Moment, slot: Slot, duty: Duty, relieved: Str, id: Str) {
  claim succeeds == (old db).asks(id, slot, Request { duty, cover_for: relieved }, now)
  claim if succeeds { was_covered(old db, db, slot, duty, relieved, id) }

  session = access.session_to_change(db, slot, now)
  if not session.requests.has(Request { duty, cover_for: relieved }) {
    fail calls.invalid(
      "That line has gone. Someone else has taken it, or cover is no longer wanted."
    )
  }

  if not db.is_cleared(id, duty) { fail calls.invalid(signing.explain(:not_cleared)) }
  if session.lines.has(id) { fail calls.invalid(signing.explain(:already_signed)) }
  db.sessions.put(slot, session.with_cover(relieved, id, duty))
}
