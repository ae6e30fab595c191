// What `State.rules` asks of every change. Each test compares the State before it with the one
// after.
import server/private_rows
import ../share/duty { Duty }
import ../share/request { Request }
import ../share/slot { Slot }
import ./branch_time
import ./session { Session }
import ./state { Sessions, State }

pub fn names_in_use_stay(before: State, after: State) -> Bool {
  after.contacts.all_changes(before.contacts, (id, was, is_now) => {
    earlier = was else return true
    reader = private_rows.read_as(id)
    earlier.read(reader)?.name == is_now?.read(reader)?.name or not before.has_role_or_line(id)
  })
}

pub fn same_clearances(before: State, after: State) -> Bool {
  after.volunteers.all_changes(before.volunteers, (_, _, _) => false)
}

pub fn same_timetable(before: State, after: State) -> Bool {
  after.usual_week == before.usual_week
    and after.door_notices.all_changes(before.door_notices, (_, _, _) => false)
    and after.sheets.all_changes(before.sheets, (_, _, _) => false)
    and after.sessions.all_changes(before.sessions, (_, was, is_now) => {
      was is some(earlier) and is_now is some(later) and earlier.has_same_plan(later)
    })
}

pub fn only_own_line(before: State, after: State, user_id: Str) -> Bool {
  after.sessions.all_changes(before.sessions, (_, was, is_now) => {
    (some(earlier), some(later)) = (was, is_now) else return false
    (earlier.is_within(later, user_id) and later.is_within(earlier, user_id))
      or is_covered_by(user_id, earlier, later)
  })
}

// Whether this newcomer has taken a line that wanted cover, and no other name has changed.
pub fn is_covered_by(id: Str, earlier: Session, later: Session) -> Bool {
  earlier.requests.any(request => {
    relieved = request.cover_for else return false
    not earlier.lines.has(id)
      and later.lines.get(id) == request.duty
      and not later.lines.has(relieved)
      and earlier.is_within(later, relieved)
      and later.is_within(earlier, id)
  })
}

// This binds the librarian too. Only cover, and a line that goes with its role, are let off.
pub fn one_name_at_a_time(before: State, after: State) -> Bool {
  after.sessions.all_changes(before.sessions, (_, was, is_now) => {
    earlier = was else return true
    later = is_now else return earlier.lines.is_empty()
    keeps_others(after, earlier, later, none)
      or (earlier.has_same_plan(later)
        and (earlier.lines.any((id, _) => keeps_others(after, earlier, later, id))
          or later.lines.any((id, _) => {
            keeps_others(after, earlier, later, id) or is_covered_by(id, earlier, later)
          })))
  })
}

fn keeps_others(db: State, earlier: Session, later: Session, apart_from: Str?) -> Bool {
  later.lines.all((id, duty) => apart_from == id or earlier.lines.get(id) == duty)
    and earlier.lines.all((id, duty) => {
      apart_from == id or later.lines.has(id) or not db.is_cleared(id, duty)
    })
}

pub fn only_own_requests(before: State, after: State, user_id: Str) -> Bool {
  after.sessions.all_changes(before.sessions, (_, was, is_now) => {
    was is some(earlier) and is_now is some(later) and later.carries_on(earlier, user_id)
  })
}

// So asking, cancelling and saying no can't change a stamp or a line, and nothing else can bring
// a request back or lose one that's still needed.
pub fn requests_come_alone(before: State, after: State) -> Bool {
  after.sessions.all_changes(before.sessions, (_, was, is_now) => {
    later = is_now else return true
    earlier = was else return later.requests.is_empty() and later.said_no.is_empty()
    later.carries_on(earlier, none)
      or (earlier.has_same_plan(later) and earlier.lines == later.lines)
  })
}

pub fn signers_are_cleared(before: State, after: State) -> Bool {
  after.sessions.all_changes(before.sessions, (_, was, is_now) => {
    later = is_now else return true
    later.lines.all((id, duty) => {
      after.is_cleared(id, duty) or (was is some(earlier) and earlier.lines.get(id) == duty)
    })
  })
}

pub fn lines_go_with_roles(before: State, after: State, now: Moment) -> Bool {
  after.volunteers.all_changes(before.volunteers, (id, _, _) => {
    after.sessions.all().values().all(session => {
      duty = session.lines.get(id) else return true
      session.has_ended(now) or after.is_cleared(id, duty) or not before.is_cleared(id, duty)
    })
  })
}

pub fn within_lines(before: State, after: State) -> Bool {
  after.sessions.all_changes(before.sessions, (_, was, is_now) => {
    later = is_now else return true
    Duty.all.all(duty => later.taken(duty) <= max(duty.lines, was?.taken(duty) else 0))
  })
}

pub fn past_is_fixed(before: State, after: State, now: Moment) -> Bool {
  after.sessions.all_old_rows(before.sessions, session => now < session.ends)
    and after.sessions.all_new_values(before.sessions, session => session.ends, ends => now < ends)
}

// This isn't an invariant, since a release with newer time zone rules would then refuse to start.
pub fn ends_at_closing_time(before: State, after: State) -> Bool {
  after.sessions.all_changes(before.sessions, (slot, was, is_now) => {
    later = is_now else return true
    later.ends == (was?.ends else branch_time.end_of(slot))
  })
}

// ## For the proofs
// A mutation that edits many sessions claims one of these, from which the rules above follow.

// Nothing has happened but that some coming sessions were added, each within the rules.
pub spec fn only_added(before: Sessions, db: State, now: Moment) -> Bool {
  every slot: Slot {
    identical(db.sessions.row(slot), before.row(slot))
      or (before.row(slot) is none
        and db.sessions.row(slot) is some(added)
        and now < added.ends
        and added.ends == branch_time.end_of(slot)
        and is_fairly_signed(db, added))
  }
}

pub spec fn is_fairly_signed(db: State, session: Session) -> Bool {
  (every id, duty in session.lines { db.is_cleared(id, duty) })
    and (every duty: Duty { session.taken(duty) <= duty.lines })
    and session.requests.is_empty()
    and session.said_no.is_empty()
}

// Nothing has happened but that these people came off the coming sessions, in `lost` or in any
// role.
pub spec fn only_dropped(
  before: Sessions,
  after: Sessions,
  now: Moment,
  ids: [Text],
  lost: Duty?,
) -> Bool {
  every slot: Slot {
    if before.row(slot) is some(earlier) and now < earlier.ends {
      after.row(slot) is some(later) and later.is_thinned_from(earlier, ids, lost)
    } else {
      identical(after.row(slot), before.row(slot))
    }
  }
}

// Nothing has happened but that some coming sessions have lost the sample's count of books.
pub spec fn only_sample_counts_cleared(before: Sessions, after: Sessions, now: Moment) -> Bool {
  every slot: Slot {
    identical(after.row(slot), before.row(slot))
      or (before.row(slot) is some(earlier)
        and after.row(slot) is some(later)
        and now < earlier.ends
        and earlier.has_sample_count
        and identical(later, Session { ..earlier, reserved_books: 0, has_sample_count: false }))
  }
}

// ## For the claims on signing and withdrawing

// Nothing at all has changed, apart from this person's line on this session and what that settles.
pub spec fn only_line_changed(before: State, after: State, slot: Slot, id: Str) -> Bool {
  only_session_changed(before, after, slot)
    and before.sessions.row(slot) is some(earlier)
    and after.sessions.row(slot) is some(later)
    and later.has_same_plan(earlier)
    and later.carries_on(earlier, none)
    and every other: Text {
      other == id or later.lines.get(other) == earlier.lines.get(other)
    }
}

// ## For the claims on asking and saying no

// Nothing at all has changed, apart from whether this session has this request.
pub spec fn only_request_changed(
  before: State,
  after: State,
  slot: Slot,
  request: Request,
) -> Bool {
  only_session_changed(before, after, slot)
    and before.sessions.row(slot) is some(earlier)
    and after.sessions.row(slot) is some(later)
    and later.has_same_plan(earlier)
    and identical(later.lines, earlier.lines)
    and identical(later.said_no, earlier.said_no)
    and every other: Request {
      other == request or later.requests.has(other) == earlier.requests.has(other)
    }
}

// This person has said no to this session, and nothing else at all has changed.
pub spec fn only_no_added(before: State, after: State, slot: Slot, id: Str) -> Bool {
  only_session_changed(before, after, slot)
    and before.sessions.row(slot) is some(earlier)
    and after.sessions.row(slot) is some(later)
    and later.has_same_plan(earlier)
    and identical(later.lines, earlier.lines)
    and later.requests == earlier.requests
    and every other: Text {
      later.said_no.has(other) == (other == id or earlier.said_no.has(other))
    }
}

pub spec fn only_session_changed(before: State, after: State, slot: Slot) -> Bool {
  identical(after, State { ..before, sessions: after.sessions })
    and after.sessions.differs_only_at(before.sessions, slot)
}
