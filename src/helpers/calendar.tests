// The sessions and times that scenes use.
import time
import ../../share/slot { Hours, Slot }

// A scene starts at nine on Monday 1 March 2027.
pub const march = time.YearMonth { year: 2027, month: 3 }

// Returns the three-hour session that starts at this hour on a day in March 2027.
pub fn at(day: time.Day, hour: time.Hour) -> Slot {
  date = time.Date { year: 2027, month: 3, day }
  Slot { date, hours: Hours { opens: hour * 60, closes: (hour + 3) * 60 } }
}

pub const tuesday = at(2, 10)

pub const wednesday = at(3, 10)

pub fn oclock(hour: time.Hour) -> time.TimeOfDay { time.TimeOfDay.of(hour, 0, 0) else never }
