// Putting a name on a line.
import calls
import server/backend { Tx, User }
import ../share/duty { Duty }
import ../share/slot { Slot }
import ./access
import ./changes
import ./refusals
import ./rules
import ./session { Session }
import ./state { State }

pub type Refusal = not_cleared | called_off | already_signed | line_taken

// Says why someone can't take this role. The sheet asks too, so it offers just what would be
// accepted.
pub fn refusal(db: State, session: Session, id: Str, duty: Duty) -> Refusal? {
  if not db.is_cleared(id, duty) { return :not_cleared }
  if session.called_off is not none { return :called_off }
  if session.lines.has(id) { return :already_signed }
  if session.taken(duty) >= duty.lines { return :line_taken }
  none
}

table explain(reason: Refusal) -> Str {
  :not_cleared    => refusals.not_cleared
  :called_off     => refusals.called_off
  :already_signed => refusals.already_signed
  :line_taken     => "Someone else has just taken that line."
}

// The rules would all hold if everyone were refused, so this says exactly who gets a line.
pub spec fn has_line_for(db: State, now: Moment, slot: Slot, id: Str, duty: Duty) -> Bool {
  db.sessions.row(slot) is some(session)
    and now < session.ends
    and session.called_off is none
    and db.is_cleared(id, duty)
    and not session.lines.has(id)
    and session.taken(duty) < duty.lines
}

// Returns whether this was the signature that opened the library.
pub fn add_signature(edit db: State, now: Moment, slot: Slot, id: Str, duty: Duty) -> Bool {
  claim succeeds == has_line_for(old db, now, slot, id, duty)
  claim if succeeds {
    changes.only_line_given(old db, db, slot, id, duty)
      and result == (db.is_stamped_open(slot) and not (old db).is_stamped_open(slot))
  }

  session = access.session_to_change(db, slot, now)
  if refusal(db, session, id, duty) is some(reason) { fail calls.invalid(explain(reason)) }
  db.sessions.put(slot, session.with_signature(id, duty))
  session.deciding_duty() == duty
}

// This asks for a role and not for one of its lines, so two desk helpers who press the same blank
// line both get one.
// allow(mass-assignment): A slot only says which session is meant.
export mutation sign(user: User, edit db: State, edit tx: Tx, slot: Slot, duty: Duty) -> Bool {
  claim if user.id == tx.user_id {
    succeeds == has_line_for(old db, tx.now, slot, user.id, duty)
  }

  claim if succeeds { changes.only_line_given(old db, db, slot, tx.user_id, duty) }

  _ = access.viewer(db, user)
  add_signature(edit db, tx.now, slot, tx.user_id, duty)
}
