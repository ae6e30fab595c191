// What the librarian does to a single session.
import calls
import calls { Edit, Seen }
import time
import server/backend { Staff, Tx }
import ../share/slot { Slot }
import ../share/words
import ./access
import ./branch_time
import ./refusals
import ./session { Session }
import ./state { State }
import ./timetable

pub type BookCount = session.BookCount
pub type Reason = session.Reason

export mutation add(
  _: Staff,
  edit db: State,
  edit tx: Tx,
  date: time.Date,
  opens: time.TimeOfDay,
  closes: time.TimeOfDay,
) {
  slot = Slot { date, hours: timetable.hours_between(opens, closes) }
  ends = branch_time.end_of(slot)
  if ends <= tx.now {
    fail calls.invalid("That time has already passed.", field: "date")
  }

  if not db.is_up(date.year_month()) {
    fail calls.invalid(
      "Put up the sheet for {words.month(date.year_month())} first.",
      field: "date",
    )
  }

  if db.sessions.has(slot) { fail calls.invalid("That session is already on the sheet.") }
  check_no_overlap(db, slot)
  db.sessions.insert(slot, Session { ends })
}

fn check_no_overlap(db: State, slot: Slot) {
  if db.clash_with(slot) is some(other) { fail calls.invalid(refusals.overlaps(other.hours)) }
}

// allow(mass-assignment): A slot only says which session is meant.
export mutation set_books(
  _: Staff,
  edit db: State,
  edit tx: Tx,
  slot: Slot,
  count: Edit<BookCount>,
) -> BookCount {
  claim if succeeds {
    (old db).sessions.row(slot) is some(was) and only_put(old db, db, slot, Session {
      ..was,
      reserved_books: result,
      has_sample_count: false,
    })
  }

  var saved = access.session_to_change(db, slot, tx.now)
  saved.reserved_books = count.over(saved.reserved_books)
  saved.has_sample_count = false
  db.sessions.put(slot, saved)
  saved.reserved_books
}

// The names stay, so that their owners see what has happened, and it can be put back on. Its
// requests end.
// allow(mass-assignment): A slot only says which session is meant.
export mutation call_off(_: Staff, edit db: State, edit tx: Tx, slot: Slot, reason: Reason) {
  claim if succeeds {
    (old db).sessions.row(slot) is some(was)
      and only_put(old db, db, slot, Session { ..was, called_off: reason, requests: [] })
  }

  saved = access.session_to_change(db, slot, tx.now)
  db.sessions.put(slot, Session { ..saved, called_off: reason, requests: [] })
}

// allow(mass-assignment): A slot only says which session is meant.
export mutation put_back(_: Staff, edit db: State, edit tx: Tx, slot: Slot) {
  claim if succeeds {
    (old db).sessions.row(slot) is some(was)
      and only_put(old db, db, slot, Session { ..was, called_off: none })
  }

  var saved = access.session_to_change(db, slot, tx.now)
  check_no_overlap(db, slot)
  saved.called_off = none
  db.sessions.put(slot, saved)
}

// allow(mass-assignment): A slot only says which session is meant.
export mutation remove(_: Staff, edit db: State, edit tx: Tx, slot: Slot, books: Seen<BookCount>) {
  // Its count goes with it, so the librarian has to have been shown that.
  claim succeeds
    == ((old db).sessions.row(slot) is some(blank)
      and tx.now < blank.ends
      and blank.lines.is_empty()
      and blank.reserved_books == books.value)

  saved = access.session_to_change(db, slot, tx.now)
  if not saved.lines.is_empty() {
    fail calls.invalid("Someone has signed for that session, so call it off instead.")
  }

  books.check_unchanged(
    saved.reserved_books,
    "Its count of books has just changed, so it's still on the sheet.",
  )
  db.sessions.remove(slot)
}

// This is now the slot's session, and no other has changed.
spec fn only_put(before: State, after: State, slot: Slot, saved: Session) -> Bool {
  identical(after.sessions.row(slot), some(saved))
    and after.sessions.differs_only_at(before.sessions, slot)
}
