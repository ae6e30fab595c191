// Paper doesn't follow the roster. So the librarian says which notice she has put on the door, and
// is told when it's no longer true.
import calls
import time
import server/backend { Now, Staff }
import ../share/slot { Slot }
import ./branch_time
import ./notice
import ./state { State }

// Both lists leave out the sessions that are over, since it's too late to correct those.
pub data DoorCheck { is_posted: Bool, now_closed: List<Slot> = [], now_open: List<Slot> = [] }

export query compare(_: Staff, db: State, now: Now, day: time.Date) -> DoorCheck {
  on_paper = db.door_notices.get(day.monday()) else return DoorCheck { is_posted: false }
  open = notice.open_slots(db, day.monday())
  DoorCheck {
    is_posted: true,
    now_closed: on_paper.filter(slot => not open.has(slot) and now < branch_time.end_of(slot)),
    now_open: open.filter(slot => not on_paper.has(slot) and now < branch_time.end_of(slot)),
  }
}

// The Mondays of this week, and of each later one whose notice has gone up early.
pub fn weeks_to_check(db: State, today: time.Date) -> List<time.Date> {
  [today.monday()] + db.door_notices.all().after(today.monday()).keys()
}

// `printed` is what the page showed when it was printed, which the roster may have left behind.
// allow(mass-assignment): This records what's on the paper, and only the librarian has seen that.
export mutation post(_: Staff, edit db: State, day: time.Date, printed: List<Slot>) {
  if printed.any(slot => slot.date.monday() != day.monday()) {
    fail calls.invalid("A notice has the hours for just one week.")
  }

  db.door_notices.put(day.monday(), printed)
}
