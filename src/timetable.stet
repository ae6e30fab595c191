// The librarian decides which sessions are on each month's sheet.
import calls
import time
import server/backend { Staff, Tx }
import ../share/slot { Hours }
import ./branch_time
import ./session { Session }
import ./state { State }
import ./usual_week

pub fn may_put_up(month: time.YearMonth, now: Moment) -> Bool {
  0 <= branch_time.today(now).year_month().months_until(month) <= 12
}

export mutation put_up(_: Staff, edit db: State, edit tx: Tx, month: time.YearMonth) {
  if not may_put_up(month, tx.now) {
    fail calls.invalid("A sheet can go up for this month, or for up to a year ahead.")
  }

  rule_sheet(edit db, month, tx.now)
}

// Leaves a sheet that's already up as it is, so that a second press can't bring back a session
// which was removed.
pub fn rule_sheet(edit db: State, month: time.YearMonth, now: Moment) {
  if db.is_up(month) { return }
  db.sheets.insert(month.first_day(), now)
  for slot in usual_week.slots_in(month, db.usual_week) {
    ends = branch_time.end_of(slot)
    if now < ends and not db.sessions.has(slot) { db.sessions.insert(slot, Session { ends }) }
  }
}

pub fn hours_between(opens: time.TimeOfDay, closes: time.TimeOfDay) -> Hours {
  (first, last) = (opens.hour * 60 + opens.minute, closes.hour * 60 + closes.minute)
  if last <= first {
    fail calls.invalid("It has to close later than it opens.", field: "closes")
  }

  Hours { opens: first, closes: last }
}
