// The librarian says who may take each role. Losing a role takes its coming lines with it, or the
// library could be stamped Open on the name of someone who has handed back their key.
import calls
import calls { Seen }
import server/backend { Now, Staff, Tx }
import server/members
import ../share/duty { Duty }
import ../share/slot { Slot }
import ./changes
import ./refusals
import ./roles { Role }
import ./rules
import ./state { database, State, Volunteer }
import ./withdrawing
import ./withdrawing { Warning }

fn volunteer(db: State, id: Str) -> Volunteer {
  if not db.contacts.has(id) { fail calls.not_found(refusals.no_such_person) }

  db.volunteers.get(id) else Volunteer {}
}

export mutation clear(_: Staff, edit db: State, id: Text, duty: Duty) {
  // Nobody gets a key by being cleared for the desk.
  claim if succeeds {
    db.volunteers.differs_only_at((old db).volunteers, id) and every other: Duty {
      db.is_cleared(id, other) == (other == duty or (old db).is_cleared(id, other))
    }
  }

  saved = volunteer(db, id)
  if saved.has_left { fail calls.invalid(refusals.has_left) }

  cleared_for = Duty.all.filter(other => other == duty or saved.cleared_for.has(other))
  db.volunteers.put(id, Volunteer { cleared_for })
}

// The lines that someone would lose with this role, or with all their roles if `duty` is none.
export query at_stake(_: Staff, db: State, now: Now, id: Text, duty: Duty?) -> List<Warning> {
  claim succeeds and are_at_stake(result, db, now, id, duty)

  warnings(db, now, id, duty)
}

spec fn are_at_stake(told: [Warning], db: State, now: Moment, id: Str, lost: Duty?) -> Bool {
  (every warning in told {
    warning.is_true(db, now) and warning.person_id == id and (lost is none or lost == warning.duty)
  })
    and every slot: Slot {
      if db.is_coming(slot, now)
          and db.line_of(id, slot) is some(duty)
          and (lost is none or lost == duty) {
        any warning in told { warning.slot == slot }
      }
    }
}

fn warnings(db: State, now: Moment, id: Str, duty: Duty?) -> List<Warning> {
  claim are_at_stake(result, db, now, id, duty)

  db.coming_sessions(now).filter_map(((slot, session)) => {
    taken = try session.lines.get(id)
    if duty is none or duty == taken {
      withdrawing.warning_for(slot, session, id, taken)
    } else {
      none
    }
  })
}

const changed_since =
  "Their sessions have just changed, so nothing was done. Please read this again."

// allow(mass-assignment): What the librarian was told is only compared.
export mutation revoke(
  _: Staff,
  edit db: State,
  edit tx: Tx,
  id: Text,
  duty: Duty,
  told: Seen<List<Warning>>,
) {
  claim succeeds == ((old db).contacts.has(id) and told.value == warnings(old db, tx.now, id, duty))
  claim if succeeds { went_as_told(old db, db, tx.now, told.value) }
  claim if succeeds {
    every other: Duty {
      db.is_cleared(id, other) == (other != duty and (old db).is_cleared(id, other))
    }
  }

  var saved = volunteer(db, id)
  told.check_unchanged(warnings(db, tx.now, id, duty), changed_since)
  saved.cleared_for.retain(other => other != duty)
  db.volunteers.put(id, saved)
  drop_lines(edit db, tx.now, [id], duty)
}

// They lose every role and can't sign in. Their name stays on the sessions that they did.
// allow(mass-assignment): What the librarian was told is only compared.
export mutation mark_left(
  staff: Staff,
  edit db: State,
  edit tx: Tx,
  id: Text,
  told: Seen<List<Warning>>,
) {
  claim if succeeds {
    went_as_told(old db, db, tx.now, told.value) and db.cleared_for(id).is_empty()
  }

  _ = volunteer(db, id)
  if tx.members.get(id) is not none {
    members.set_role(edit tx, id, Role.volunteer.rank(), members.as_staff(staff), database)
    members.disable(edit tx, id, members.as_staff(staff), database)
  }

  told.check_unchanged(warnings(db, tx.now, id, none), changed_since)
  db.volunteers.put(id, Volunteer { has_left: true })
  drop_lines(edit db, tx.now, [id], none)
}

export mutation welcome_back(staff: Staff, edit db: State, edit tx: Tx, id: Text) {
  claim every person: Text {
    every duty: Duty {
      db.is_cleared(person, duty) == (old db).is_cleared(person, duty)
    }
  }

  if not volunteer(db, id).has_left { return }
  if tx.members.get(id) is not none {
    members.enable(edit tx, id, members.as_staff(staff), database)
  }

  db.volunteers.put(id, Volunteer {})
}

// Takes these people off their coming lines in one role, or in all of them if `lost` is none.
pub fn drop_lines(edit db: State, now: Moment, ids: [Text], lost: Duty?) {
  claim identical(db, State { ..old db, sessions: db.sessions })
  claim changes.only_dropped(old db.sessions, db.sessions, now, ids, lost)

  coming = db.coming_sessions(now)
  for done, (slot, session) in coming {
    invariant every other: Slot {
      identical(db.sessions.row(other), (old db).sessions.row(other))
        or is_dropped(old db, db, now, other, ids, lost)
    }

    invariant every i in 0..done { is_dropped(old db, db, now, coming[i].0, ids, lost) }

    db.sessions.put(slot, session.thinned(ids, lost))
  }
}

spec fn is_dropped(
  before: State,
  after: State,
  now: Moment,
  slot: Slot,
  ids: [Text],
  lost: Duty?,
) -> Bool {
  before.sessions.row(slot) is some(earlier)
    and now < earlier.ends
    and after.sessions.row(slot) is some(later)
    and later.is_thinned_from(earlier, ids, lost)
}

// The lines that went are exactly those that the librarian was shown, and what she was told of each
// was true.
spec fn went_as_told(before: State, after: State, now: Moment, told: [Warning]) -> Bool {
  (every warning in told {
    warning.is_true(before, now) and after.line_of(warning.person_id, warning.slot) is none
  })
    and every slot: Slot {
      every id: Text {
        after.line_of(id, slot) == before.line_of(id, slot)
          or any warning in told { warning.slot == slot and warning.person_id == id }
      }
    }
}
