// For the lines that nobody takes: whom the librarian could ring, and noting what they say.
import calls
import server/backend { Staff, Tx, User }
import ../share/duty { Duty }
import ../share/request { Request }
import ../share/slot { Slot }
import ../share/vacancy { Vacancy }
import ./access
import ./changes
import ./covering
import ./rules
import ./session { Session }
import ./signing
import ./state { State }

pub data Candidate {
  key id: Text,
  name: Text,
  phone: Text,
  sessions_that_month: Int,
  has_said_no: Bool,
}

fn is_listed(db: State, session: Session, id: Str, vacancy: Vacancy) -> Bool {
  match vacancy {
    :blank(duty) => signing.refusal(db, session, id, duty) is none
    :cover(request) => session.requests.has(request) and db.could_take(id, session, request)
  }
}

// Those who have done least that month come first, so that the same few aren't always asked.
// Any who have said no come last.
// allow(mass-assignment): These only say which line is meant.
export query candidates(staff: Staff, db: State, slot: Slot, vacancy: Vacancy) -> List<Candidate> {
  session = db.sessions.get(slot) else return []
  month = slot.date.year_month()
  that_month = db.sessions_between(month.first_day(), month.last_day())
  free = db.volunteers.all().keys().filter(id => is_listed(db, session, id, vacancy))
  found = free.map(id => {
    contact = access.contact_of(db, User.of_staff(staff), id)
    Candidate {
      id,
      name: contact.name,
      phone: contact.phone,
      sessions_that_month: that_month.count(
        ((_, other)) => other.called_off is none and other.lines.has(id)
      ),
      has_said_no: session.said_no.has(id),
    }
  })

  found.sorted_by(it => (it.has_said_no, it.sessions_that_month, it.name[..]))
}

// allow(mass-assignment): A slot only says which session is meant.
export mutation note_no(_: Staff, edit db: State, edit tx: Tx, slot: Slot, id: Text) {
  claim succeeds
    == ((any duty: Duty { signing.has_line_for(old db, tx.now, slot, id, duty) })
      or any request: Request { (old db).asks(id, slot, request, tx.now) })
  claim if succeeds { changes.only_no_added(old db, db, slot, id) }

  session = access.session_to_change(db, slot, tx.now)
  is_on_a_list = Duty.all.any(duty => is_listed(db, session, id, :blank(duty)))
    or session.requests.any(request => is_listed(db, session, id, Vacancy.of(request)))
  if not is_on_a_list {
    fail calls.invalid("They're no longer on the list for that session.")
  }

  db.sessions.put(slot, session.with_no(id))
}

// Returns whether that opened the library.
// allow(mass-assignment): A slot only says which session is meant.
export mutation write_in(
  _: Staff,
  edit db: State,
  edit tx: Tx,
  slot: Slot,
  duty: Duty,
  id: Text,
) -> Bool {
  claim succeeds == signing.has_line_for(old db, tx.now, slot, id, duty)
  claim if succeeds { changes.only_line_given(old db, db, slot, id, duty) }

  signing.add_signature(edit db, tx.now, slot, id, duty)
}

// allow(mass-assignment): These only say which line is meant.
export mutation write_in_cover(
  _: Staff,
  edit db: State,
  edit tx: Tx,
  slot: Slot,
  request: Request,
  id: Text,
) {
  claim succeeds == covering.has_line_for(old db, tx.now, slot, request, id)
  claim if succeeds { covering.was_covered(old db, db, slot, request, id) }

  covering.replace_name(edit db, tx.now, slot, request, id)
}
