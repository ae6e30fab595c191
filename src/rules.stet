// What `State.rules` asks of every change. Each test compares the State before it with the one
// after.
import server/private_rows
import ../share/duty { Duty }
import ./branch_time
import ./session { Session }
import ./state { State }

pub fn names_in_use_stay(before: State, after: State) -> Bool {
  after.contacts.all_changes(before.contacts, (id, was, is_now) => {
    earlier = was else return true
    reader = private_rows.read_as(id)
    earlier.read(reader)?.name == is_now?.read(reader)?.name or not before.has_role_or_line(id)
  })
}

pub fn same_clearances(before: State, after: State) -> Bool {
  after.volunteers.all_changes(before.volunteers, (_, _, _) => false)
}

pub fn same_timetable(before: State, after: State) -> Bool {
  after.usual_week == before.usual_week
    and after.door_notices.all_changes(before.door_notices, (_, _, _) => false)
    and after.sheets.all_changes(before.sheets, (_, _, _) => false)
    and after.sessions.all_changes(before.sessions, (_, was, is_now) => {
      was is some(earlier) and is_now is some(later) and earlier.has_same_plan(later)
    })
}

pub fn only_own_line(before: State, after: State, user_id: Str) -> Bool {
  after.sessions.all_changes(before.sessions, (_, was, is_now) => {
    (some(earlier), some(later)) = (was, is_now) else return false
    (earlier.is_within(later, user_id) and later.is_within(earlier, user_id))
      or is_covered_by(user_id, earlier, later)
  })
}

// Whether this newcomer has taken a line that wanted cover, and no other name has changed.
pub fn is_covered_by(id: Str, earlier: Session, later: Session) -> Bool {
  earlier.requests.any(request => {
    relieved = request.cover_for else return false
    not earlier.lines.has(id)
      and later.lines.get(id) == request.duty
      and not later.lines.has(relieved)
      and earlier.is_within(later, relieved)
      and later.is_within(earlier, id)
  })
}

// This binds the librarian too. Only cover, and a line that goes with its role, are let off.
pub fn one_name_at_a_time(before: State, after: State) -> Bool {
  after.sessions.all_changes(before.sessions, (_, was, is_now) => {
    earlier = was else return true
    later = is_now else return earlier.lines.is_empty()
    keeps_others(after, earlier, later, none)
      or (earlier.has_same_plan(later)
        and (earlier.lines.any((id, _) => keeps_others(after, earlier, later, id))
          or later.lines.any((id, _) => {
            keeps_others(after, earlier, later, id) or is_covered_by(id, earlier, later)
          })))
  })
}

fn keeps_others(db: State, earlier: Session, later: Session, apart_from: Str?) -> Bool {
  later.lines.all((id, duty) => apart_from == id or earlier.lines.get(id) == duty)
    and earlier.lines.all((id, duty) => {
      apart_from == id or later.lines.has(id) or not db.is_cleared(id, duty)
    })
}

pub fn only_own_requests(before: State, after: State, user_id: Str) -> Bool {
  after.sessions.all_changes(before.sessions, (_, was, is_now) => {
    was is some(earlier) and is_now is some(later) and later.carries_on(earlier, user_id)
  })
}

// So asking, cancelling and saying no can't change a stamp or a line, and nothing else can bring
// a request back or lose one that's still needed.
pub fn requests_come_alone(before: State, after: State) -> Bool {
  after.sessions.all_changes(before.sessions, (_, was, is_now) => {
    later = is_now else return true
    earlier = was else return later.requests.is_empty() and later.said_no.is_empty()
    later.carries_on(earlier, none)
      or (earlier.has_same_plan(later) and earlier.lines == later.lines)
  })
}

pub fn signers_are_cleared(before: State, after: State) -> Bool {
  after.sessions.all_changes(before.sessions, (_, was, is_now) => {
    later = is_now else return true
    later.lines.all((id, duty) => {
      after.is_cleared(id, duty) or (was is some(earlier) and earlier.lines.get(id) == duty)
    })
  })
}

pub fn lines_go_with_roles(before: State, after: State, now: Moment) -> Bool {
  after.volunteers.all_changes(before.volunteers, (id, _, _) => {
    after.sessions.all().values().all(session => {
      duty = session.lines.get(id) else return true
      session.has_ended(now) or after.is_cleared(id, duty) or not before.is_cleared(id, duty)
    })
  })
}

pub fn within_lines(before: State, after: State) -> Bool {
  after.sessions.all_changes(before.sessions, (_, was, is_now) => {
    later = is_now else return true
    Duty.all.all(duty => later.taken(duty) <= max(duty.lines, was?.taken(duty) else 0))
  })
}

pub fn past_is_fixed(before: State, after: State, now: Moment) -> Bool {
  after.sessions.all_old_rows(before.sessions, session => now < session.ends)
    and after.sessions.all_new_values(before.sessions, session => session.ends, ends => now < ends)
}

// This isn't an invariant, since a release with newer time zone rules would then refuse to start.
pub fn ends_at_closing_time(before: State, after: State) -> Bool {
  after.sessions.all_changes(before.sessions, (slot, was, is_now) => {
    later = is_now else return true
    later.ends == (was?.ends else branch_time.end_of(slot))
  })
}
