// Taking over a line whose owner has asked for cover.
import calls
import server/backend { Tx, User }
import ../share/request { Request }
import ../share/slot { Slot }
import ./access
import ./changes
import ./refusals
import ./rules
import ./signing
import ./state { State }

// A request has its role, so it won't take another line that its owner has since moved to.
// allow(mass-assignment): These only say which line is meant.
export mutation take_over(user: User, edit db: State, edit tx: Tx, slot: Slot, request: Request) {
  claim if user.id == tx.user_id {
    succeeds == has_line_for(old db, tx.now, slot, request, user.id)
  }

  claim if succeeds { was_covered(old db, db, slot, request, tx.user_id) }

  _ = access.viewer(db, user)
  replace_name(edit db, tx.now, slot, request, tx.user_id)
}

// A request for help has no line to take over, and is answered by signing.
pub spec fn has_line_for(db: State, now: Moment, slot: Slot, request: Request, id: Str) -> Bool {
  request.cover_for is not none and db.asks(id, slot, request, now)
}

// `id` has the line that this request wanted cover for. The stamp is as it was, and so is every
// other line.
pub spec fn was_covered(
  before: State,
  after: State,
  slot: Slot,
  request: Request,
  id: Str,
) -> Bool {
  changes.only_session_changed(before, after, slot)
    and request.cover_for is some(relieved)
    and before.sessions.row(slot) is some(earlier)
    and after.sessions.row(slot) is some(later)
    and earlier.requests.has(request)
    and earlier.lines.get(relieved) == request.duty
    and later.lines.get(id) == request.duty
    and not later.lines.has(relieved)
    and later.is_open() == earlier.is_open()
    and later.has_same_plan(earlier)
    and later.carries_on(earlier, none)
    and rules.is_covered_by(id, earlier, later)
    and every other: Text {
      other == id or other == relieved or later.lines.get(other) == earlier.lines.get(other)
    }
}

const has_gone = "That line has gone. Someone else has taken it, or cover is no longer wanted."

pub fn replace_name(edit db: State, now: Moment, slot: Slot, request: Request, id: Str) {
  claim succeeds == has_line_for(old db, now, slot, request, id)
  claim if succeeds { was_covered(old db, db, slot, request, id) }

  session = access.session_to_change(db, slot, now)
  relieved = request.cover_for else fail calls.invalid(has_gone)
  if not session.requests.has(request) { fail calls.invalid(has_gone) }
  if not db.is_cleared(id, request.duty) { fail calls.invalid(refusals.not_cleared) }
  if session.lines.has(id) { fail calls.invalid(refusals.already_signed) }
  db.sessions.put(slot, session.with_cover(relieved, id, request.duty))
}
