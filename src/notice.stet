// The public notice. It's worked out from the roster at each request, and never saved.
import time
import server/backend { Now, User }
import server/private_rows
import ../share/slot { Minute, Slot }
import ./branch_time
import ./sample
import ./session { Session }
import ./state { State }

pub data Closure { slot: Slot, reason: Text }

// `unarranged` has the week's days, from today on, whose month has no sheet yet.
pub data Notice {
  today: time.Date,
  monday: time.Date,
  open: List<Slot>,
  closures: List<Closure>,
  unarranged: List<time.Date>,
  is_sample: Bool,
}

// Gives the week that `day` is in, or else this week.
export query week(_user: User?, db: State, now: Now, day: time.Date?) -> Notice by anyone {
  claim succeeds and result.monday == (day else branch_time.today(now)).monday()
  claim succeeds and every slot: Slot {
    result.open.has(slot) == (is_in_week(slot, result.monday) and db.is_stamped_open(slot))
  }

  // The rest says nothing of who has signed, or of the books.
  claim succeeds and result.today == branch_time.today(now)
  claim succeeds and are_closures(result.closures, db, result.monday)
  claim succeeds and are_unarranged(result.unarranged, db, result.monday, result.today)
  claim succeeds and result.is_sample == sample.is_loaded(db)

  // No invented person can be put on a line without the public being warned.
  claim succeeds and if sample.has_cleared_villager(db) { result.is_sample }

  claim never uses private_rows.read_as

  today = branch_time.today(now)
  monday = (day else today).monday()
  Notice {
    today,
    monday,
    open: open_slots(db, monday),
    closures: closures(db, monday),
    unarranged: unarranged_days(db, monday, today),
    is_sample: sample.is_loaded(db),
  }
}

fn sessions_in_week(db: State, monday: time.Date) -> List<(Slot, Session)> {
  claim every (slot, session) in result {
    is_in_week(slot, monday) and identical(db.sessions.row(slot), some(session))
  }

  claim every slot: Slot {
    if is_in_week(slot, monday) and db.sessions.row(slot) is not none {
      any entry in result { entry.0 == slot }
    }
  }

  db.sessions_between(monday, sunday_after(monday))
}

// This doesn't call `sunday_after`, or a slip there would change the claims along with the code.
pub spec fn is_in_week(slot: Slot, monday: time.Date) -> Bool {
  0 <= slot.date.day_number() - monday.day_number() < 7
}

// The calendar's last week is cut short.
fn sunday_after(monday: time.Date) -> time.Date { monday.plus_days(6) else monday.with_day(31) }

pub fn open_slots(db: State, monday: time.Date) -> List<Slot> {
  claim every slot: Slot {
    result.has(slot) == (is_in_week(slot, monday) and db.is_stamped_open(slot))
  }

  sessions_in_week(db, monday).filter(((_, session)) => session.is_open()).map(((slot, _)) => slot)
}

fn closures(db: State, monday: time.Date) -> List<Closure> {
  claim are_closures(result, db, monday)

  sessions_in_week(db, monday)
    .filter_map(((slot, session)) => { some(Closure { slot, reason: try session.called_off }) })
}

// Whether these are just the week's sessions that are called off, each with the librarian's reason.
spec fn are_closures(listed: [Closure], db: State, monday: time.Date) -> Bool {
  (every closure in listed {
    is_in_week(closure.slot, monday)
      and db.sessions.row(closure.slot)?.called_off is some(reason)
      and closure.reason == reason
  })
    and every slot: Slot {
      if is_in_week(slot, monday)
          and db.sessions.row(slot) is some(session)
          and session.called_off is not none {
        any closure in listed { closure.slot == slot }
      }
    }
}

fn unarranged_days(db: State, monday: time.Date, today: time.Date) -> List<time.Date> {
  claim are_unarranged(result, db, monday, today)

  monday.through(sunday_after(monday))
    .filter(date => date >= today and not db.is_up(date.year_month()))
}

// This doesn't call `State.is_up`, or a slip there would change the claims along with the code.
spec fn are_unarranged(
  listed: [time.Date],
  db: State,
  monday: time.Date,
  today: time.Date,
) -> Bool {
  every date: time.Date {
    listed.has(date)
      == (0 <= date.day_number() - monday.day_number() < 7
        and date >= today
        and db.sheets.row(date.with_day(1)) is none)
  }
}

pub type Opening = now(slot: Slot, until: Minute) | later(Slot) | none_planned

// Answers whoever is wondering whether to set off.
export query next_opening(_user: User?, db: State, now: Now) -> Opening by anyone {
  // Nobody is sent to a locked door, or told to wait for a later opening than the next.
  claim succeeds and match result {
    :now(slot, _) => is_next_to_open(db, slot, now) and now >= branch_time.start_of(slot)
    :later(slot) => is_next_to_open(db, slot, now) and now < branch_time.start_of(slot)
    :none_planned => every slot: Slot { not is_yet_to_close(db, slot, now) }
  }

  claim never uses private_rows.read_as

  (slot, _) = db.coming_sessions(now).first_where(((_, session)) => session.is_open())
    else return :none_planned
  if now >= branch_time.start_of(slot) { :now(slot, closing_time(db, slot)) } else { :later(slot) }
}

// The library stays open through any open sessions that follow straight on from this one.
fn closing_time(db: State, slot: Slot) -> Minute {
  var closes = slot.hours.closes
  for (next, session) in db.sessions_between(slot.date, slot.date) {
    if next.hours.opens == closes and session.is_open() { closes = next.hours.closes }
  }

  closes
}

spec fn is_yet_to_close(db: State, slot: Slot, now: Moment) -> Bool {
  db.is_stamped_open(slot) and db.is_coming(slot, now)
}

spec fn is_next_to_open(db: State, slot: Slot, now: Moment) -> Bool {
  is_yet_to_close(db, slot, now)
    and every other: Slot { not (other < slot and is_yet_to_close(db, other, now)) }
}
