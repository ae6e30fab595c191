// The sessions that the branch tries to run each week. A month's sheet is ruled from them.
import time
import ../share/slot { Hours, Slot }

// Monday is 1.
pub type Weekday = Int where 1 <= it <= 7

pub data UsualSession { weekday: Weekday, hours: Hours }

pub const first_usual_week: List<UsualSession> = [
  usual(1, 14, 17),
  usual(2, 10, 13),
  usual(2, 14, 17),
  usual(3, 10, 13),
  usual(4, 16, 19),
  usual(5, 10, 13),
  usual(6, 10, 13),
]

fn usual(weekday: Weekday, from_hour: time.Hour, to_hour: time.Hour) -> UsualSession {
  UsualSession { weekday, hours: Hours { opens: from_hour * 60, closes: to_hour * 60 } }
}

pub fn slots_in(month: time.YearMonth, week: [UsualSession]) -> List<Slot> {
  month.first_day().through(month.last_day()).flat_map(date => {
    week.filter(it => it.weekday == date.weekday()).map(it => Slot { date, hours: it.hours })
  })
}

test "a leap February has its fifth Tuesday" {
  slots = slots_in(time.YearMonth { year: 2028, month: 2 }, [usual(2, 10, 13)])
  expect slots.map(slot => slot.date.day) == [1, 8, 15, 22, 29]
}
