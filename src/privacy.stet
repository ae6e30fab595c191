// Proves that a reply doesn't depend on what its caller may not see. Each function makes a call
// twice, with different secrets, and compares the replies or the refusals. Nothing calls this code.
import calls { Seen }
import time
import server/backend { Now, Tx, User }
import server/members { Member }
import ../share/duty { Duty }
import ../share/request { Request }
import ../share/slot { Slot }
import ./access
import ./account
import ./asking
import ./change_mail
import ./covering
import ./declining
import ./moving
import ./notice
import ./roles { Role }
import ./roster
import ./session { Session }
import ./signing
import ./state { Contact, Phone, State }
import ./withdrawing
import ./withdrawing { Warning }

type Outcome<T, E> = replied(T) | refused(E)

fn outcome<T, E>(call: fn() -> T fails E) -> Outcome<T, E> {
  :replied(call() catch failure { return :refused(failure) })
}

// These don't ask access.stet, or a mistake there would change the rule along with the code.
fn may_know_phone(user: User, id: Str) -> Bool {
  user.id == id or user.role >= Role.librarian.rank()
}

fn is_waiting(db: State, user: User) -> Bool { has_no_role(db, user.id, user.role) }

fn has_no_role(db: State, id: Str, rank: Int) -> Bool {
  rank < Role.librarian.rank() and (db.volunteers.get(id)?.cleared_for.size else 0) == 0
}

// Someone who isn't cleared gets the same answer from the roster, whatever is saved.
pub fn roster_is_hidden(
  db: State,
  other_db: State,
  user: User,
  now: Now,
  month: time.YearMonth?,
) -> ProofOnly<Bool> fails nothing {
  claim result

  if not is_waiting(db, user) or not is_waiting(other_db, user) { return proof_only(true) }
  sheets = (
    outcome(() => roster.sheet(user, db, now, month)),
    outcome(() => roster.sheet(user, other_db, now, month)),
  )
  lists =
    (outcome(() => roster.mine(user, db, now)), outcome(() => roster.mine(user, other_db, now)))
  proof_only(identical(sheets.0, sheets.1) and identical(lists.0, lists.1))
}

// Nor can they find anything out by trying to sign, withdraw or move.
pub fn refusals_hide_roster(
  edit db: State,
  edit other_db: State,
  edit tx: Tx,
  user: User,
  slot: Slot,
  duty: Duty,
  told: Seen<Warning>,
) -> ProofOnly<Bool> fails nothing {
  claim result

  if not is_waiting(db, user) or not is_waiting(other_db, user) { return proof_only(true) }
  signed = outcome(() => signing.sign(user, edit db, edit tx, slot, duty))
  other_signed = outcome(() => signing.sign(user, edit other_db, edit tx, slot, duty))
  withdrawn = outcome(() => withdrawing.withdraw(user, edit db, edit tx, told))
  other_withdrawn = outcome(() => withdrawing.withdraw(user, edit other_db, edit tx, told))
  moved = outcome(() => moving.move(user, edit db, edit tx, told.value, duty))
  other_moved = outcome(() => moving.move(user, edit other_db, edit tx, told.value, duty))
  proof_only(identical((signed, withdrawn, moved), (other_signed, other_withdrawn, other_moved)))
}

// Nor by trying to ask, cancel, take a line over or say no.
pub fn refusals_hide_requests(
  edit db: State,
  edit other_db: State,
  edit tx: Tx,
  user: User,
  slot: Slot,
  request: Request,
) -> ProofOnly<Bool> fails nothing {
  claim result

  if not is_waiting(db, user) or not is_waiting(other_db, user) { return proof_only(true) }
  replies = (
    outcome(() => asking.ask(user, edit db, edit tx, slot, request)),
    outcome(() => asking.cancel(user, edit db, edit tx, slot, request)),
    outcome(() => covering.take_over(user, edit db, edit tx, slot, request)),
    outcome(() => declining.say_no(user, edit db, edit tx, slot)),
  )
  other_replies = (
    outcome(() => asking.ask(user, edit other_db, edit tx, slot, request)),
    outcome(() => asking.cancel(user, edit other_db, edit tx, slot, request)),
    outcome(() => covering.take_over(user, edit other_db, edit tx, slot, request)),
    outcome(() => declining.say_no(user, edit other_db, edit tx, slot)),
  )
  proof_only(identical(replies, other_replies))
}

// Someone else's no makes no difference to a row, which is all that the sheet and My sessions show
// of a session.
pub proof fn row_hides_noes(
  db: State,
  viewer: access.Viewer,
  now: Moment,
  slot: Slot,
  session: Session,
  id: Text,
) {
  require id != viewer.id and not session.lines.has(id)
  claim if roster.row(db, viewer, now, slot, session) returns first {
    if roster.row(db, viewer, now, slot, session.with_no(id)) returns second {
      identical(first, second)
    }
  }

  prove every signer, duty in session.lines {
    identical(
      moving.choices(db, session, signer, duty),
      moving.choices(db, session.with_no(id), signer, duty),
    )
  }
}

// An email tells them only their own line and what the notice shows, whatever else is on a session.
pub fn email_hides_roster(
  edit db: State,
  reader: Member,
  slot: Slot,
  session: Session,
  other: Session,
) -> ProofOnly<Bool> fails nothing {
  claim result

  look_alike = session.is_open() == other.is_open()
    and session.called_off == other.called_off
    and session.lines.get(reader.id) == other.lines.get(reader.id)
  if not has_no_role(db, reader.id, reader.role) or not look_alike { return proof_only(true) }
  db.sessions.put(slot, session)
  before = change_mail.describe(db, reader, slot)
  db.sessions.put(slot, other)
  proof_only(before == change_mail.describe(db, reader, slot))
}

// Someone else's phone number makes no difference to a volunteer's sheet.
pub fn sheet_hides_phone(
  edit db: State,
  user: User,
  now: Now,
  month: time.YearMonth?,
  id: Str,
  contact: Contact,
  other_phone: Phone,
) -> ProofOnly<Bool> fails nothing {
  claim result

  if may_know_phone(user, id) { return proof_only(true) }
  db.put_contact(id, contact)
  before = outcome(() => roster.sheet(user, db, now, month))
  spec first_db = db
  db.put_contact(id, Contact { ..contact, phone: other_phone })
  after = outcome(() => roster.sheet(user, db, now, month))
  if before is :replied(sheet) and outcome(() => access.viewer(db, user)) is :replied(viewer) {
    sessions = db.sessions_between(sheet.month.first_day(), sheet.month.last_day())
    proof same_rows(first_db, db, viewer, now, sessions)
  }

  proof_only(identical(before, after))
}

// Nor to the list of their own sessions.
pub fn own_list_hides_phone(
  edit db: State,
  user: User,
  now: Now,
  id: Str,
  contact: Contact,
  other_phone: Phone,
) -> ProofOnly<Bool> fails nothing {
  claim result

  if may_know_phone(user, id) { return proof_only(true) }
  db.put_contact(id, contact)
  before = outcome(() => roster.mine(user, db, now))
  spec first_db = db
  db.put_contact(id, Contact { ..contact, phone: other_phone })
  after = outcome(() => roster.mine(user, db, now))
  if before is :replied(first)
      and after is :replied(second)
      and outcome(() => access.viewer(db, user)) is :replied(viewer) {
    sessions = db.coming_sessions(now)
    prove identical(first_db.coming_sessions(now), sessions)
    proof same_rows(first_db, db, viewer, now, sessions)
    prove identical(
      roster.rows_for(first_db, viewer, now, sessions),
      roster.rows_for(db, viewer, now, sessions),
    )
    prove identical(first, second)
  }

  proof_only(identical(before, after))
}

// Nor to their account.
pub fn account_hides_phone(
  edit db: State,
  user: User,
  id: Str,
  contact: Contact,
  other_phone: Phone,
) -> ProofOnly<Bool> fails nothing {
  claim result

  if may_know_phone(user, id) { return proof_only(true) }
  db.put_contact(id, contact)
  before = outcome(() => account.me(user, db))
  db.put_contact(id, Contact { ..contact, phone: other_phone })
  after = outcome(() => account.me(user, db))
  proof_only(identical(before, after))
}

// ## For the proofs
// The prover can't compare two lists of rows by itself, since each row has a list of names.

spec fn have_same_names(db: State, other_db: State, viewer: access.Viewer) -> Bool {
  identical(other_db, State { ..db, contacts: other_db.contacts }) and every id: Text {
    if access.name_of(db, viewer, id) returns name {
      if access.name_of(other_db, viewer, id) returns other_name { name == other_name }
    }
  }
}

proof fn same_row(
  db: State,
  other_db: State,
  viewer: access.Viewer,
  now: Moment,
  slot: Slot,
  session: Session,
) {
  require have_same_names(db, other_db, viewer)
  claim if roster.row(db, viewer, now, slot, session) returns first {
    if roster.row(other_db, viewer, now, slot, session) returns second { identical(first, second) }
  }

  prove every id, duty in session.lines {
    identical(moving.choices(db, session, id, duty), moving.choices(other_db, session, id, duty))
  }

  prove if roster.row(db, viewer, now, slot, session) returns first {
    if roster.row(other_db, viewer, now, slot, session) returns second {
      every i in 0..first.signatures.size { identical(first.signatures[i], second.signatures[i]) }
    }
  }
}

proof fn same_rows(
  db: State,
  other_db: State,
  viewer: access.Viewer,
  now: Moment,
  sessions: [(Slot, Session)],
) {
  require have_same_names(db, other_db, viewer)
  claim if roster.rows_for(db, viewer, now, sessions) returns first {
    if roster.rows_for(other_db, viewer, now, sessions) returns second { identical(first, second) }
  }

  prove every (slot, session) in sessions {
    if roster.row(db, viewer, now, slot, session) returns first {
      if roster.row(other_db, viewer, now, slot, session) returns second {
        identical(first, second)
      }
    }
  } by {
    same_row(db, other_db, viewer, now, slot, session)
  }
}
