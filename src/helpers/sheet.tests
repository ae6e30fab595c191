// Sets up March's sheet, changes it and reads it back, all without a page.
import calls { Edit, Seen }
import server/scenarios { TestClient }
import ../../share/duty { Duty }
import ../../share/slot { Slot }
import ../planning { BookCount }
import ../roster { Row }
import ../signing
import ../timetable
import ../withdrawing { Warning }
import ./accounts { invited, signed_in }
import ./calendar { march }

// Puts up March's sheet, and returns the librarian.
pub fn put_up_march() -> TestClient {
  librarian = signed_in("librarian")
  librarian.send(Server.timetable.put_up(march))
  librarian
}

// Returns a new volunteer, who is cleared for this role alone and has signed for these sessions.
pub fn signed_up(name: Str, duty: Duty, slots: [Slot]) -> TestClient {
  (volunteer, _) = invited(name, [duty])
  for slot in slots { _ = volunteer.send(Server.signing.sign(slot, duty)) }
  volunteer
}

// Records that this many books are due at a session that had none.
pub fn reserve(librarian: TestClient, slot: Slot, count: BookCount) {
  _ = librarian.send(Server.planning.set_books(slot, Edit.of(0, count)))
}

pub fn row_for(viewer: TestClient, slot: Slot) -> Row {
  rows = viewer.send(Server.roster.sheet(slot.date.year_month())).rows
  copy (rows.first_where(row => row.slot == slot) else panic("that isn't on the sheet"))
}

pub fn names_on(viewer: TestClient, slot: Slot) -> List<Text> {
  row_for(viewer, slot).signatures.map(signature => signature.name)
}

// Returns what a volunteer would be told now about their own line.
pub fn own_warning(volunteer: TestClient, slot: Slot) -> Warning {
  mine = row_for(volunteer, slot).signatures.first_where(signature => signature.is_mine)
  copy (mine?.warning else panic("they have no line to withdraw from"))
}

pub fn withdraw_from(volunteer: TestClient, slot: Slot) {
  volunteer.send(Server.withdrawing.withdraw(Seen.of(own_warning(volunteer, slot))))
}
