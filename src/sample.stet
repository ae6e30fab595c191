// An invented village, for trying the roster out. Its people have no accounts, and are written in
// by the same rules as anyone else.
import calls
import time
import server/backend { Staff, Tx }
import ../share/duty { Duty }
import ../share/slot { Slot }
import ./branch_time
import ./changes
import ./clearances
import ./invariants
import ./rules
import ./session { BookCount, Session }
import ./signing
import ./state { Contact, Name, State, Volunteer }
import ./usual_week

data Villager { name: Name, cleared_for: List<Duty> }

const villagers: List<Villager> = [
  Villager { name: "Margaret Ellery", cleared_for: [:keyholder, :desk] },
  Villager { name: "Tom Okafor", cleared_for: [:keyholder, :desk] },
  Villager { name: "Gwen Pritchard", cleared_for: [:keyholder] },
  Villager { name: "Harold Finch", cleared_for: [:keyholder, :desk] },
  Villager { name: "Priya Raman", cleared_for: [:keyholder, :desk] },
  Villager { name: "Joan Whitlock", cleared_for: [:desk] },
  Villager { name: "Dennis Arkwright", cleared_for: [:desk] },
  Villager { name: "Beth Sandoval", cleared_for: [:desk] },
  Villager { name: "Colin Marsh", cleared_for: [:desk] },
  Villager { name: "Ewa Kowalska", cleared_for: [:desk] },
  Villager { name: "Alfie Dunn", cleared_for: [:trainee] },
  Villager { name: "Noor Haddad", cleared_for: [:trainee] },
]

// The coming sessions take these in turn, so that every kind of row shows in the first week or two.
const crews: List<List<Duty>> = [
  [:keyholder, :desk, :desk],
  [:keyholder, :desk, :trainee],
  [:keyholder],
  [:keyholder, :desk],
  [:desk, :trainee],
  [],
  [:keyholder, :desk, :desk, :trainee],
  [:keyholder, :desk],
  [:desk, :desk],
  [:keyholder, :desk],
  [:keyholder, :trainee],
]

fn id_for(position: Int) -> Text { "sample-{position}" }

// Reservations are only made a few weeks ahead.
const sessions_with_books = 21

fn invented_books(slot: Slot) -> BookCount { (slot.date.day * 7 + slot.hours.opens / 60) % 13 }

// Invented names mustn't stamp a real roster Open, so this is only for a branch that has none.
pub fn may_load(db: State) -> Bool { db.sheets.size() == 0 }

export mutation load(_: Staff, edit db: State, edit tx: Tx) {
  if not may_load(db) {
    fail calls.invalid("The sample is only for a roster that has no sheets.")
  }

  add_villagers(edit db)
  this_month = branch_time.today(tx.now).year_month()
  add_sheets(edit db, this_month.through(this_month.plus_months(1) else this_month), tx.now)
}

fn add_villagers(edit db: State) {
  claim if invariants.knows_everyone(old db) { invariants.knows_everyone(db) }
  claim identical(db.sessions, old db.sessions)
  claim every id: Text {
    (old db).volunteers.row(id) is none or db.volunteers.row(id) == (old db).volunteers.row(id)
  }

  for position, villager in villagers {
    invariant if invariants.knows_everyone(old db) { invariants.knows_everyone(db) }

    id = id_for(position)
    if db.volunteers.has(id) { continue }
    db.put_contact(id, Contact { name: villager.name, phone: "01632 960{100 + position * 37}" })
    db.volunteers.put(id, Volunteer { cleared_for: villager.cleared_for })
  }
}

fn add_sheets(edit db: State, months: [time.YearMonth], now: Moment) {
  claim identical(db.volunteers, old db.volunteers) and identical(db.contacts, old db.contacts)
  claim changes.only_added(old db.sessions, db, now)
  claim if invariants.has_no_overlap(old db) { invariants.has_no_overlap(db) }

  for month in months { db.sheets.put(month.first_day(), now) }
  slots = months.flat_map(month => usual_week.slots_in(month, db.usual_week))
  for turn, slot in slots.filter(it => now < branch_time.end_of(it)) {
    invariant changes.only_added(old db.sessions, db, now)
    invariant if invariants.has_no_overlap(old db) { invariants.has_no_overlap(db) }

    session = invented_session(db, slot, turn)
    if not db.sessions.has(slot) and db.clash_with(slot) is none and not session.has_ended(now) {
      db.sessions.insert(slot, session)
    }
  }
}

// The sheet thins out as it goes on, as a real one does.
fn invented_session(db: State, slot: Slot, turn: Size) -> Session {
  claim changes.is_fairly_signed(db, result) and result.ends == branch_time.end_of(slot)

  var session = Session { ends: branch_time.end_of(slot) }
  if turn < sessions_with_books {
    session.reserved_books = invented_books(slot)
    session.has_sample_count = true
  } else if turn % 3 != 0 {
    return session
  }

  for duty in crews[turn % crews.size] {
    invariant changes.is_fairly_signed(db, session)

    free = villager_ids().filter(id => signing.refusal(db, session, id, duty) is none)
    session = session.with_signature(free[turn * 3 % free.size], duty)
  }

  session
}

fn villager_ids() -> List<Text> { List.filled_by(villagers.size, id_for) }

pub fn is_loaded(db: State) -> Bool {
  villager_ids().any(id => db.volunteers.get(id)?.has_left == false)
}

pub spec fn has_cleared_villager(db: State) -> Bool {
  any position in 0..villagers.size { not db.cleared_for(id_for(position)).is_empty() }
}

// The sheets stay, with any real names and counts that have been put on them.
export mutation remove(_: Staff, edit db: State, edit tx: Tx) {
  if not is_loaded(db) { return }
  ids = villager_ids()
  retire(edit db, tx.now, ids)
  clear_invented_books(edit db, tx.now)
  clearances.drop_lines(edit db, tx.now, ids, none)
}

fn retire(edit db: State, now: Moment, ids: [Text]) {
  claim identical(db.sessions, old db.sessions)
  claim every id: Text {
    if ids.has(id) { is_retired(old db, db, now, id) } else { is_untouched(old db, db, id) }
  }

  for done, id in ids {
    invariant every other: Text {
      if ids[..done].has(other) {
        is_retired(old db, db, now, other)
      } else {
        is_untouched(old db, db, other)
      }
    }

    // A session that's over never changes, so a villager who is on one is kept, as having left.
    if db.sessions.all().values().any(session => session.has_ended(now) and session.lines.has(id)) {
      db.volunteers.put(id, Volunteer { has_left: true })
    } else {
      db.contacts.remove(id)
      db.volunteers.remove(id)
    }
  }
}

spec fn is_retired(before: State, after: State, now: Moment, id: Str) -> Bool {
  if any slot: Slot {
    before.line_of(id, slot) is not none and not before.is_coming(slot, now)
  } {
    after.cleared_for(id).is_empty() and identical(after.contacts.row(id), before.contacts.row(id))
  } else {
    after.volunteers.row(id) is none and after.contacts.row(id) is none
  }
}

spec fn is_untouched(before: State, after: State, id: Str) -> Bool {
  identical(after.volunteers.row(id), before.volunteers.row(id))
    and identical(after.contacts.row(id), before.contacts.row(id))
}

fn clear_invented_books(edit db: State, now: Moment) {
  claim identical(db.volunteers, old db.volunteers) and identical(db.contacts, old db.contacts)
  claim changes.only_sample_counts_cleared(old db.sessions, db.sessions, now)

  for slot in db.sessions.all().keys() {
    invariant changes.only_sample_counts_cleared(old db.sessions, db.sessions, now)

    session = db.sessions.get(slot) else continue
    if not session.has_ended(now) and session.has_sample_count {
      db.sessions.put(slot, Session { ..session, reserved_books: 0, has_sample_count: false })
    }
  }
}
