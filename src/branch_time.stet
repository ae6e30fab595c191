// The branch's own calendar and clock, which differ from the server's in summer.
import time
import tzdata
import zone
import ../share/branch

fn branch_zone() -> zone.Zone {
  tzdata.load(branch.time_zone) else panic("the branch's time zone is in IANA's database")
}

pub fn today(now: Moment) -> time.Date { branch_zone().to_local(now).date }

test "in summer the day starts an hour before it does in UTC" {
  expect "{today(time.parse("2027-01-31T23:30:00Z") else never)}" == "2027-01-31"
  expect "{today(time.parse("2027-06-30T23:30:00Z") else never)}" == "2027-07-01"
}
