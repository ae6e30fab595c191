// Ways for a claim to say what a mutation has changed, and that it has changed nothing else. None
// of this runs.
import ../share/duty { Duty }
import ../share/request { Request }
import ../share/slot { Slot }
import ./branch_time
import ./session { Session }
import ./state { Sessions, State }

// ## Changes to many sessions
// A mutation that loops over sessions claims one of these, from which `State.rules` follows.

// Nothing has happened but that some coming sessions were added, each within the rules.
pub spec fn only_added(before: Sessions, db: State, now: Moment) -> Bool {
  every slot: Slot {
    identical(db.sessions.row(slot), before.row(slot))
      or (before.row(slot) is none
        and db.sessions.row(slot) is some(added)
        and now < added.ends
        and added.ends == branch_time.end_of(slot)
        and is_fairly_signed(db, added))
  }
}

pub spec fn is_fairly_signed(db: State, session: Session) -> Bool {
  (every id, duty in session.lines { db.is_cleared(id, duty) })
    and (every duty: Duty { session.taken(duty) <= duty.lines })
    and session.requests.is_empty()
    and session.said_no.is_empty()
}

// Nothing has happened but that these people came off the coming sessions, in `lost` or in any
// role.
pub spec fn only_dropped(
  before: Sessions,
  after: Sessions,
  now: Moment,
  ids: [Text],
  lost: Duty?,
) -> Bool {
  every slot: Slot {
    if before.row(slot) is some(earlier) and now < earlier.ends {
      after.row(slot) is some(later) and later.is_thinned_from(earlier, ids, lost)
    } else {
      identical(after.row(slot), before.row(slot))
    }
  }
}

// Nothing has happened but that some coming sessions have lost the sample's count of books.
pub spec fn only_sample_counts_cleared(before: Sessions, after: Sessions, now: Moment) -> Bool {
  every slot: Slot {
    identical(after.row(slot), before.row(slot))
      or (before.row(slot) is some(earlier)
        and after.row(slot) is some(later)
        and now < earlier.ends
        and earlier.has_sample_count
        and identical(later, Session { ..earlier, reserved_books: 0, has_sample_count: false }))
  }
}

// ## Changes to one session

// Nothing at all has changed, apart from this person's line on this session and what that settles.
pub spec fn only_line_changed(before: State, after: State, slot: Slot, id: Str) -> Bool {
  only_session_changed(before, after, slot)
    and before.sessions.row(slot) is some(earlier)
    and after.sessions.row(slot) is some(later)
    and later.has_same_plan(earlier)
    and later.carries_on(earlier, none)
    and every other: Text {
      other == id or later.lines.get(other) == earlier.lines.get(other)
    }
}

// Whether by signing or by a move, this person now has this line, and that's all that has changed.
pub spec fn only_line_given(before: State, after: State, slot: Slot, id: Str, duty: Duty) -> Bool {
  after.line_of(id, slot) == duty and only_line_changed(before, after, slot, id)
}

// Nothing at all has changed, apart from whether this session has this request.
pub spec fn only_request_changed(
  before: State,
  after: State,
  slot: Slot,
  request: Request,
) -> Bool {
  only_session_changed(before, after, slot)
    and before.sessions.row(slot) is some(earlier)
    and after.sessions.row(slot) is some(later)
    and later.has_same_plan(earlier)
    and identical(later.lines, earlier.lines)
    and identical(later.said_no, earlier.said_no)
    and every other: Request {
      other == request or later.requests.has(other) == earlier.requests.has(other)
    }
}

// This person has said no to this session, and nothing else at all has changed.
pub spec fn only_no_added(before: State, after: State, slot: Slot, id: Str) -> Bool {
  only_session_changed(before, after, slot)
    and before.sessions.row(slot) is some(earlier)
    and after.sessions.row(slot) is some(later)
    and later.has_same_plan(earlier)
    and identical(later.lines, earlier.lines)
    and later.requests == earlier.requests
    and every other: Text {
      later.said_no.has(other) == (other == id or earlier.said_no.has(other))
    }
}

// Nothing at all has changed, apart from this session.
pub spec fn only_session_changed(before: State, after: State, slot: Slot) -> Bool {
  identical(after, State { ..before, sessions: after.sessions })
    and after.sessions.differs_only_at(before.sessions, slot)
}
