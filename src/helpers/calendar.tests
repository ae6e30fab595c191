// The sessions and times that scenes use.
import time
import server/scenarios { wait }
import ../../share/slot { Hours, Slot }

// A scene starts at nine on Monday 1 March 2027.
pub const march = time.YearMonth { year: 2027, month: 3 }

// Returns the three-hour session that starts at this hour on a day in March 2027.
pub fn at(day: time.Day, hour: time.Hour) -> Slot {
  date = time.Date { year: 2027, month: 3, day }
  Slot { date, hours: Hours { opens: hour * 60, closes: (hour + 3) * 60 } }
}

pub const tuesday = at(2, 10)

pub const wednesday = at(3, 10)

pub fn oclock(hour: time.Hour) -> time.TimeOfDay { time.TimeOfDay.of(hour, 0, 0) else never }

// ## Waiting
// These don't ask branch_time, which is among the code that they check.

// This is in UTC, which the branch's clock shows until it goes forward on 28 March.
pub fn in_march(day: time.Day, hour: time.Hour) -> Moment {
  at(day, 0).date.start_of_day() + 1h * hour
}

pub fn opens_at(slot: Slot) -> Moment { in_winter(slot.date, slot.hours.opens) }

pub fn closes_at(slot: Slot) -> Moment { in_winter(slot.date, slot.hours.closes) }

pub fn last_minute(slot: Slot) -> Moment { closes_at(slot) - 1m }

fn in_winter(date: time.Date, minute: Int) -> Moment {
  require date < at(28, 0).date

  date.start_of_day() + 1m * minute
}

pub fn wait_until(moment: Moment) { wait(moment - Clock.now()) }
