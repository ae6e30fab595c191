// An invented village, for trying the roster out. Its people have no accounts, and are written in
// by the same rules as anyone else.
import calls
import server/backend { Staff, Tx }
import ../share/duty { Duty }
import ../share/slot { Slot }
import ./branch_time
import ./clearances
import ./session { BookCount }
import ./signing
import ./state { Contact, Name, State, Volunteer }
import ./timetable

data Villager { name: Name, cleared_for: List<Duty> }

const villagers: List<Villager> = [
  Villager { name: "Margaret Ellery", cleared_for: [:keyholder, :desk] },
  Villager { name: "Tom Okafor", cleared_for: [:keyholder, :desk] },
  Villager { name: "Gwen Pritchard", cleared_for: [:keyholder] },
  Villager { name: "Harold Finch", cleared_for: [:keyholder, :desk] },
  Villager { name: "Priya Raman", cleared_for: [:keyholder, :desk] },
  Villager { name: "Joan Whitlock", cleared_for: [:desk] },
  Villager { name: "Dennis Arkwright", cleared_for: [:desk] },
  Villager { name: "Beth Sandoval", cleared_for: [:desk] },
  Villager { name: "Colin Marsh", cleared_for: [:desk] },
  Villager { name: "Ewa Kowalska", cleared_for: [:desk] },
  Villager { name: "Alfie Dunn", cleared_for: [:trainee] },
  Villager { name: "Noor Haddad", cleared_for: [:trainee] },
]

// The coming sessions take these in turn, so that every kind of row shows in the first week or two.
const crews: List<List<Duty>> = [
  [:keyholder, :desk, :desk],
  [:keyholder, :desk, :trainee],
  [:keyholder],
  [:keyholder, :desk],
  [:desk, :trainee],
  [],
  [:keyholder, :desk, :desk, :trainee],
  [:keyholder, :desk],
  [:desk, :desk],
  [:keyholder, :desk],
  [:keyholder, :trainee],
]

fn id_for(position: Int) -> Text { "sample-{position}" }

// Reservations are only made a few weeks ahead.
const sessions_with_books = 21

fn invented_books(slot: Slot) -> BookCount { (slot.date.day * 7 + slot.hours.opens / 60) % 13 }

// Invented names mustn't stamp a real roster Open, so this is only for a branch that has none.
pub fn may_load(db: State) -> Bool { db.sheets.size() == 0 }

export mutation load(_: Staff, edit db: State, edit tx: Tx) {
  if not may_load(db) {
    fail calls.invalid("The sample is only for a roster that has no sheets.")
  }

  for position, villager in villagers {
    id = id_for(position)
    db.put_contact(id, Contact { name: villager.name, phone: "01632 960{100 + position * 37}" })
    db.volunteers.put(id, Volunteer { cleared_for: villager.cleared_for })
  }

  this_month = branch_time.today(tx.now).year_month()
  timetable.rule_sheet(edit db, this_month, tx.now)
  timetable.rule_sheet(edit db, this_month.plus_months(1) else this_month, tx.now)
  for turn, slot in db.sessions.all().keys() { fill_in(edit db, tx.now, slot, turn) }
}

// The sheet thins out as it goes on, as a real one does.
fn fill_in(edit db: State, now: Moment, slot: Slot, turn: Int) {
  if turn < sessions_with_books {
    _ = db.sessions.update(slot, session => { session.reserved_books = invented_books(slot) })
  } else if turn % 3 != 0 {
    return
  }

  for duty in crews[turn % crews.size] {
    session = db.sessions.get(slot) else return
    free = List.filled_by(villagers.size, id_for)
      .filter(id => signing.refusal(db, session, id, duty) is none)
    _ = signing.add_signature(edit db, now, slot, free[turn * 3 % free.size], duty)
  }
}

fn villager_ids() -> List<Text> { List.filled_by(villagers.size, id_for) }

pub fn is_loaded(db: State) -> Bool {
  villager_ids().any(id => db.volunteers.get(id)?.has_left == false)
}

// The sheets stay, with any real names and counts that have been put on them.
export mutation remove(_: Staff, edit db: State, edit tx: Tx) {
  if not is_loaded(db) { return }
  for id in villager_ids() { see_off(edit db, tx.now, id) }
  for slot in db.sessions.all().keys() {
    _ = db.sessions.update(slot, session => {
      if not session.has_ended(tx.now) and session.reserved_books == invented_books(slot) {
        session.reserved_books = 0
      }
    })
  }
}

// A session that's over never changes, so a villager who is on one is kept, as having left.
fn see_off(edit db: State, now: Moment, id: Str) {
  clearances.put_volunteer(edit db, now, id, Volunteer { has_left: true })
  if not db.sessions.all().values().any(session => session.lines.has(id)) {
    db.contacts.remove(id)
    db.volunteers.remove(id)
  }
}
