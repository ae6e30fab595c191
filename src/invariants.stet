// What's true of the saved rows at all times. Each spec function says it of a whole State, and the
// tests below it, which `State.invariants` runs, look only at the rows that a change has touched.
// They're inline so that a proof can get from their passing to the spec function.
import ../share/slot { Slot }
import ./state { State }

// One name without a contact would take its month's sheet down for everyone.
pub spec fn knows_everyone(db: State) -> Bool {
  (every id: Text {
    if db.contacts.row(id) is some(contact) {
      contact.owner == id
    } else {
      db.volunteers.row(id) is none
    }
  })
    and every slot: Slot {
      if db.sessions.row(slot) is some(session) {
        every id, _ in session.lines { db.contacts.row(id) is not none }
      }
    }
}

pub inline fn contacts_are_filed(before: State, after: State) -> Bool {
  after.contacts.all_changes(before.contacts, (id, _, is_now) => {
    contact = is_now else return true
    contact.owner == id
  })
}

pub inline fn names_have_contacts(before: State, after: State) -> Bool {
  after.volunteers.all_changes(
    before.volunteers,
    (id, _, is_now) => is_now is none or after.contacts.has(id),
  )
    and after.sessions.all_changes(before.sessions, (_, _, is_now) => {
      session = is_now else return true
      session.lines.all((id, _) => after.contacts.has(id))
    })
}

pub inline fn used_contacts_stay(before: State, after: State) -> Bool {
  after.contacts.all_changes(before.contacts, (id, _, is_now) => {
    is_now is not none
      or (not after.volunteers.has(id)
        and after.sessions.all().values().all(session => not session.lines.has(id)))
  })
}

// Otherwise someone could be counted on in two sessions at once.
pub spec fn has_no_overlap(db: State) -> Bool {
  every slot: Slot {
    if db.is_going_ahead(slot) { db.has_room_for(slot) }
  }
}

pub inline fn sessions_are_apart(before: State, after: State) -> Bool {
  // A start has no `before`, and its proof can't follow `clash_with` through `all_changes`.
  if before.sessions.size() == 0 { return all_are_apart(after) }
  after.sessions.all_changes(before.sessions, (slot, _, is_now) => {
    session = is_now else return true
    session.called_off is not none or after.clash_with(slot) is none
  })
}

fn all_are_apart(db: State) -> Bool {
  claim result == has_no_overlap(db)

  slots = db.sessions.all().keys()
  for done, slot in slots {
    invariant every i in 0..done { not db.is_going_ahead(slots[i]) or db.has_room_for(slots[i]) }

    session = db.sessions.get(slot) else continue
    if session.called_off is none and db.clash_with(slot) is not none { return false }
  }

  true
}

pub proof fn new_state_is_valid() { claim knows_everyone(State {}) and has_no_overlap(State {}) }
