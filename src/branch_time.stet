// The branch's own calendar and clock, which differ from the server's in summer.
import time
import tzdata
import zone
import ../share/branch
import ../share/slot { Hours, Minute, Slot }

fn branch_zone() -> zone.Zone {
  tzdata.load(branch.time_zone) else panic("the branch's time zone is in IANA's database")
}

pub fn today(now: Moment) -> time.Date { branch_zone().to_local(now).date }

pub fn start_of(slot: Slot) -> Moment {
  claim is_last_time_shown(result, slot.date, slot.hours.opens)

  moment_at(slot.date, slot.hours.opens)
}

pub fn end_of(slot: Slot) -> Moment {
  // The rule on a session's end and the code that keeps it both call this, so this pins it down.
  claim is_last_time_shown(result, slot.date, slot.hours.closes)

  moment_at(slot.date, slot.hours.closes)
}

// Whether this is the last moment at which the branch's clock shows that time, if it ever does.
spec fn is_last_time_shown(moment: Moment, date: time.Date, minute: Minute) -> Bool {
  every other: Moment {
    if 0 < date.year < 9999 and clock_shows(other, date, minute) {
      other <= moment and clock_shows(moment, date, minute)
    }
  }
}

spec fn clock_shows(moment: Moment, date: time.Date, minute: Minute) -> Bool {
  moment.micros() + branch_zone().offset_at(moment).seconds * 1_000_000
    == date.start_of_day().micros() + minute * 60_000_000
}

fn moment_at(date: time.Date, minute: Minute) -> Moment {
  clock = time.TimeOfDay.from_ms_since_midnight(minute * 60_000)
  match branch_zone().to_moment(zone.LocalTime { date, time: clock }) {
    :unique(moment) | :ambiguous(_, moment) | :skipped(_, moment) => moment
  }
}

test "a session ends by the branch's clock, on both sides of the clocks going forward" {
  morning = Hours { opens: 10 * 60, closes: 13 * 60 }
  ends = [27, 28].map(day => end_of(Slot {
    date: time.Date { year: 2027, month: 3, day },
    hours: morning,
  }))

  expect ends.map(moment => time.time_of_day(moment).hour) == [13, 12]
}

test "a time on a night when the clocks change takes its later reading" {
  (month, day) = each((3, 28), (10, 31))
  date = time.Date.of(2027, month, day) else never
  expect moment_at(date, 60 + 30) == date.start_of_day() + 1h + 30m
}

test "in summer the day starts an hour before it does in UTC" {
  expect "{today(time.parse("2027-01-31T23:30:00Z") else never)}" == "2027-01-31"
  expect "{today(time.parse("2027-06-30T23:30:00Z") else never)}" == "2027-07-01"
}
