// The librarian decides which sessions are on each month's sheet.
import calls
import time
import server/backend { Staff, Tx }
import ../share/slot { Hours }
import ./branch_time
import ./changes
import ./invariants
import ./refusals
import ./rules
import ./session { Session }
import ./state { State }
import ./usual_week
import ./usual_week { UsualSession, Weekday }

pub fn may_put_up(month: time.YearMonth, now: Moment) -> Bool {
  0 <= branch_time.today(now).year_month().months_until(month) <= 12
}

export mutation put_up(_: Staff, edit db: State, edit tx: Tx, month: time.YearMonth) {
  if not may_put_up(month, tx.now) {
    fail calls.invalid("A sheet can go up for this month, or for up to a year ahead.")
  }

  rule_sheet(edit db, month, tx.now)
}

// Leaves a sheet that's already up as it is, so that a second press can't bring back a session
// which was removed.
fn rule_sheet(edit db: State, month: time.YearMonth, now: Moment) {
  claim identical(db.volunteers, old db.volunteers) and identical(db.contacts, old db.contacts)
  claim changes.only_added(old db.sessions, db, now)
  claim if invariants.has_no_overlap(old db) { invariants.has_no_overlap(db) }

  if db.is_up(month) { return }
  db.sheets.insert(month.first_day(), now)
  for slot in usual_week.slots_in(month, db.usual_week) {
    invariant changes.only_added(old db.sessions, db, now)
    invariant if invariants.has_no_overlap(old db) { invariants.has_no_overlap(db) }

    ends = branch_time.end_of(slot)
    if now < ends and not db.sessions.has(slot) and db.clash_with(slot) is none {
      db.sessions.insert(slot, Session { ends })
    }
  }
}

pub fn hours_between(opens: time.TimeOfDay, closes: time.TimeOfDay) -> Hours {
  (first, last) = (opens.hour * 60 + opens.minute, closes.hour * 60 + closes.minute)
  if last <= first {
    fail calls.invalid("It has to close later than it opens.", field: "closes")
  }

  Hours { opens: first, closes: last }
}

// ## The usual week

pub data Usual { weekday: Weekday, hours: Hours }

export query usual(_: Staff, db: State) -> List<Usual> {
  db.usual_week.map(it => Usual { weekday: it.weekday, hours: it.hours })
}

export mutation add_usual(
  _: Staff,
  edit db: State,
  weekday: Weekday,
  opens: time.TimeOfDay,
  closes: time.TimeOfDay,
) {
  hours = hours_between(opens, closes)
  if db.usual_week.first_where(it => it.weekday == weekday and it.hours.overlaps(hours))
      is some(other) {
    fail calls.invalid(refusals.overlaps(other.hours))
  }

  db.usual_week.push(UsualSession { weekday, hours })
  db.usual_week.sort_by(it => (it.weekday, it.hours.opens))
}

// allow(mass-assignment): The hours only say which session is meant.
export mutation drop_usual(_: Staff, edit db: State, dropped: Usual) {
  db.usual_week.retain(it => it.weekday != dropped.weekday or it.hours != dropped.hours)
}
