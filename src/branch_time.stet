// The branch's own calendar and clock, which differ from the server's in summer.
import time
import tzdata
import zone
import ../share/branch
import ../share/slot { Hours, Minute, Slot }

fn branch_zone() -> zone.Zone {
  tzdata.load(branch.time_zone) else panic("the branch's time zone is in IANA's database")
}

pub fn today(now: Moment) -> time.Date { branch_zone().to_local(now).date }

pub fn start_of(slot: Slot) -> Moment { moment_at(slot.date, slot.hours.opens) }

pub fn end_of(slot: Slot) -> Moment { moment_at(slot.date, slot.hours.closes) }

fn moment_at(date: time.Date, minute: Minute) -> Moment {
  clock = time.TimeOfDay.from_ms_since_midnight(minute * 60_000)
  match branch_zone().to_moment(zone.LocalTime { date, time: clock }) {
    :unique(moment) | :ambiguous(_, moment) | :skipped(_, moment) => moment
  }
}

test "a session ends by the branch's clock, on both sides of the clocks going forward" {
  morning = Hours { opens: 10 * 60, closes: 13 * 60 }
  ends = [27, 28].map(day => end_of(Slot {
    date: time.Date { year: 2027, month: 3, day },
    hours: morning,
  }))

  expect ends.map(moment => time.time_of_day(moment).hour) == [13, 12]
}

test "in summer the day starts an hour before it does in UTC" {
  expect "{today(time.parse("2027-01-31T23:30:00Z") else never)}" == "2027-01-31"
  expect "{today(time.parse("2027-06-30T23:30:00Z") else never)}" == "2027-07-01"
}
