// The librarian says who may take each role. Losing a role takes its coming lines with it, or the
// library could be stamped Open on the name of someone who has handed back their key.
import calls
import calls { Seen }
import server/backend { Now, Staff, Tx }
import server/members
import ../share/duty { Duty }
import ../share/slot { Slot }
import ./roles { Role }
import ./rules
import ./state { database, State, Volunteer }
import ./withdrawing
import ./withdrawing { Warning }

fn volunteer(db: State, id: Str) -> Volunteer {
  if not db.contacts.has(id) {
    fail calls.not_found("That person is no longer on the list.")
  }

  db.volunteers.get(id) else Volunteer {}
}

export mutation clear(_: Staff, edit db: State, id: Text, duty: Duty) {
  saved = volunteer(db, id)
  if saved.has_left {
    fail calls.invalid("They've left, so welcome them back first.")
  }

  cleared_for = Duty.all.filter(other => other == duty or saved.cleared_for.has(other))
  db.volunteers.put(id, Volunteer { cleared_for })
}

// The lines that someone would lose with this role, or with all their roles if `duty` is none.
export query at_stake(_: Staff, db: State, now: Now, id: Text, duty: Duty?) -> List<Warning> {
  warnings(db, now, id, duty)
}

fn warnings(db: State, now: Moment, id: Str, duty: Duty?) -> List<Warning> {
  db.coming_sessions(now).filter_map(((slot, session)) => {
    taken = try session.lines.get(id)
    if duty is none or duty == taken {
      withdrawing.warning_for(slot, session, id, taken)
    } else {
      none
    }
  })
}

const changed_since =
  "Their sessions have just changed, so nothing was done. Please read this again."

// allow(mass-assignment): What the librarian was told is only compared.
export mutation revoke(
  _: Staff,
  edit db: State,
  edit tx: Tx,
  id: Text,
  duty: Duty,
  told: Seen<List<Warning>>,
) {
  var saved = volunteer(db, id)
  told.check_unchanged(warnings(db, tx.now, id, duty), changed_since)
  saved.cleared_for.retain(other => other != duty)
  db.volunteers.put(id, saved)
  drop_uncleared_lines(edit db, tx.now)
}

// They lose every role and can't sign in. Their name stays on the sessions that they did.
// allow(mass-assignment): What the librarian was told is only compared.
export mutation mark_left(
  staff: Staff,
  edit db: State,
  edit tx: Tx,
  id: Text,
  told: Seen<List<Warning>>,
) {
  _ = volunteer(db, id)
  if tx.members.get(id) is not none {
    members.set_role(edit tx, id, Role.volunteer.rank(), members.as_staff(staff), database)
    members.disable(edit tx, id, members.as_staff(staff), database)
  }

  told.check_unchanged(warnings(db, tx.now, id, none), changed_since)
  db.volunteers.put(id, Volunteer { has_left: true })
  drop_uncleared_lines(edit db, tx.now)
}

export mutation welcome_back(staff: Staff, edit db: State, edit tx: Tx, id: Text) {
  if not volunteer(db, id).has_left { return }
  if tx.members.get(id) is not none {
    members.enable(edit tx, id, members.as_staff(staff), database)
  }

  db.volunteers.put(id, Volunteer {})
}

// Takes names off the coming lines that their clearances no longer cover.
pub fn drop_uncleared_lines(edit db: State, now: Moment) {
  claim identical(db.volunteers, old db.volunteers)
  claim rules.only_thinned(old db.sessions, db.sessions, now)
  claim every slot: Slot { is_covered(db, slot, now) }

  slots = db.sessions.all().keys()
  for done, slot in slots {
    invariant rules.only_thinned(old db.sessions, db.sessions, now)
    invariant every i in 0..done { is_covered(db, slots[i], now) }

    var session = db.sessions.get(slot) else continue
    if session.has_ended(now) { continue }
    session.lines.retain((id, duty) => db.is_cleared(id, duty))
    db.sessions.put(slot, session)
  }
}

spec fn is_covered(db: State, slot: Slot, now: Moment) -> Bool {
  if db.sessions.row(slot) is some(session) and now < session.ends {
    every id, duty in session.lines { db.is_cleared(id, duty) }
  }
}
