// What the server saves, and the rules that it follows. Rows are held in memory, and each change is
// synced to a log on disk before the reply is sent.
import time
import server/members
import server/private_rows { Private }
import server/saved_state
import server/store
import ../share/duty { Duty }
import ../share/request { Request }
import ../share/slot { Slot }
import ./change_mail
import ./invariants
import ./roles
import ./roles { Role }
import ./rules
import ./session { Session }
import ./usual_week { first_usual_week, UsualSession }

// A form shows the message that follows each `where`.
pub type Name = Text
  where not it.is_blank() and it.char_count() <= 60, "Enter a name of up to 60 characters."

pub type Phone = Text where it.char_count() <= 30, "Enter a number of up to 30 characters."

pub data Contact { name: Name, phone: Phone = "" }

pub data Volunteer { cleared_for: List<Duty> = [], has_left: Bool = false }
  where not has_left or cleared_for.is_empty()

// `day` is the date's number, and `ends` is in microseconds. A proof can follow a range of Ints.
pub data SessionIndexes { day: store.Index<Int>, ends: store.Index<Int> }

pub SessionIndexes is store.Indexes<Slot, Session> {
  fn add_keys(edit self, slot: Slot, session: Session) {
    @day.add(slot.date.day_number())
    @ends.add(session.ends.micros())
  }
}

pub type Sessions = store.Table<Slot, Session, store.InMemory, SessionIndexes>

// Contacts and volunteers go by a person's id, which is their account's if they have one.
pub type State {
  pub contacts: store.Table<Text, Private<Contact>> = store.Table(),
  pub volunteers: store.Table<Text, Volunteer> = store.Table(),
  pub sessions: Sessions = store.Table(),

  // When each month's sheet was put up, by the month's first day.
  pub sheets: store.Table<time.Date, Moment> = store.Table(),
  pub usual_week: List<UsualSession> = first_usual_week,

  // The hours that were last printed for each week, by its Monday. The public never sees these.
  pub door_notices: store.Table<time.Date, List<Slot>> = store.Table(),
}

pub State is store.Tables

pub const database = saved_state.Database<State>.new()

// Users sign in with an email address that they've shown is theirs. Their session is in a cookie.
pub const store_options: saved_state.Options = saved_state.Options {
  members: members.Options {
    token_transport: :cookie,
    names: :confirmed_emails,
    // So that a librarian who leaves can be removed by another.
    top_role: Role.librarian.rank(),
  },
}

pub State is saved_state.Stored {
  keeps_members = true
  keeps_jobs = true
  staff_role = Role.librarian.rank()  // The lowest rank for an export that takes `Staff`.

  fn add_to_change(before: State, edit after: State, edit tx: saved_state.Tx) {
    change_mail.queue(before, after, edit tx)
  }

  // This runs after every change, whichever mutation, job or sign-up made it. If a rule is broken,
  // nothing is saved. Each `proved require` says that no change can break that rule.
  fn rules(before: State, after: State, edit tx: saved_state.Tx) {
    // A new table won't compile until it's listed here, as a reminder to give it a rule.
    State { contacts, volunteers: _, sessions: _, sheets: _, usual_week: _, door_notices: _ } =
      after
    is_librarian = roles.is_librarian(tx.role)

    own_contact = contacts.all_changes(before.contacts, (id, _, _) => id == tx.user_id)
    kept_contacts =
      tx.keeps_rule("only the librarian edits someone else's details", is_librarian or own_contact)
    proved require kept_contacts

    kept_names = tx.keeps_rule(
      "only the librarian renames someone who has a role or a line",
      is_librarian or rules.names_in_use_stay(before, after),
    )
    proved require kept_names

    kept_clearances = tx.keeps_rule(
      "only the librarian clears people",
      is_librarian or rules.same_clearances(before, after),
    )
    proved require kept_clearances

    kept_timetable = tx.keeps_rule(
      "only the librarian sets the timetable and counts the books",
      is_librarian or rules.same_timetable(before, after),
    )
    proved require kept_timetable

    kept_lines = tx.keeps_rule(
      "a volunteer writes and removes only their own name, unless they're the cover",
      is_librarian or rules.only_own_line(before, after, tx.user_id),
    )
    proved require kept_lines

    kept_signers = tx.keeps_rule(
      "nobody takes a role that they aren't cleared for",
      rules.signers_are_cleared(before, after),
    )
    proved require kept_signers

    kept_roles = tx.keeps_rule(
      "nobody keeps a coming line in a role that they've lost",
      rules.lines_go_with_roles(before, after, tx.now),
    )
    proved require kept_roles

    kept_limits = tx.keeps_rule(
      "nobody signs for a role whose lines are full",
      rules.within_lines(before, after),
    )
    proved require kept_limits

    kept_past = tx.keeps_rule(
      "a session that has ended never changes",
      rules.past_is_fixed(before, after, tx.now),
    )
    proved require kept_past

    kept_ends =
      tx.keeps_rule("a session ends when its hours say", rules.ends_at_closing_time(before, after))
    proved require kept_ends

    kept_others = tx.keeps_rule(
      "names come and go one at a time, and stay through any other change to a session",
      rules.one_name_at_a_time(before, after),
    )
    proved require kept_others

    kept_askers = tx.keeps_rule(
      "a volunteer asks for cover, cancels and says no only for themselves",
      is_librarian or rules.only_own_requests(before, after, tx.user_id),
    )
    proved require kept_askers

    kept_requests = tx.keeps_rule(
      "asking, cancelling and saying no are never part of another change to a session",
      rules.requests_come_alone(before, after),
    )
    proved require kept_requests

    // This proves that every change keeps the invariants below.
    if not tx.skips_proof {
      proved require if invariants.knows_everyone(before) { invariants.knows_everyone(after) }
      proved require if invariants.has_no_overlap(before) { invariants.has_no_overlap(after) }
    }
  }

  // These are true of the rows themselves, so a start also tests those that another release saved.
  fn invariants(before: State, after: State, edit checks: saved_state.Checks) {
    checks.guard_rule(
      "a contact is saved under its owner's id",
      invariants.contacts_are_filed(before, after),
    )
    checks.guard_rule(
      "every volunteer and every name on a line has a contact",
      invariants.names_have_contacts(before, after),
    )
    checks.guard_rule(
      "a contact that's in use isn't removed",
      invariants.used_contacts_stay(before, after),
    )
    proved require if invariants.knows_everyone(before) and checks.have_passed() {
      invariants.knows_everyone(after)
    }

    checks.guard_rule(
      "sessions that are going ahead don't overlap",
      invariants.sessions_are_apart(before, after),
    )
    proved require if invariants.has_no_overlap(before) and checks.have_passed() {
      invariants.has_no_overlap(after)
    }
  }
}

// The sessions from one day to another, including both, in order.
pub fn State.sessions_between(self, first: time.Date, last: time.Date) -> List<(Slot, Session)> {
  claim every (slot, session) in result {
    first.day_number() <= slot.date.day_number() <= last.day_number()
      and identical(@sessions.row(slot), some(session))
  }

  claim every slot: Slot {
    if first.day_number() <= slot.date.day_number() <= last.day_number()
        and @sessions.row(slot) is not none {
      any entry in result { entry.0 == slot }
    }
  }

  @sessions.all_by(it => it.day).from(first.day_number()).through(last.day_number()).to_list()
}

// The sessions that are still to end, in order.
pub fn State.coming_sessions(self, now: Moment) -> List<(Slot, Session)> {
  claim every (slot, session) in result {
    now < session.ends and identical(@sessions.row(slot), some(session))
  }

  claim every slot: Slot {
    if @is_coming(slot, now) {
      any entry in result { entry.0 == slot }
    }
  }

  claim every j in 0..result.size {
    every i in 0..j { not (result[j].0 < result[i].0) }
  }

  @sessions.all_by(it => it.ends).after(now.micros()).to_list().sorted_by(((slot, _)) => slot)
}

// Finds another session that's going ahead during these hours. One that's called off doesn't count,
// so that other hours can take its place.
pub fn State.clash_with(self, slot: Slot) -> Slot? {
  claim (result is none) == @has_room_for(slot)

  (other, _) = try @sessions_between(slot.date, slot.date).first_where(((other, session)) => {
    other != slot and session.called_off is none and other.hours.overlaps(slot.hours)
  })

  other
}

pub spec fn State.has_room_for(self, slot: Slot) -> Bool {
  every other: Slot {
    if other != slot and other.date == slot.date and @is_going_ahead(other) {
      other.hours.closes <= slot.hours.opens or slot.hours.closes <= other.hours.opens
    }
  }
}

pub spec fn State.is_going_ahead(self, slot: Slot) -> Bool {
  @sessions.row(slot) is some(session) and session.called_off is none
}

pub spec fn State.is_coming(self, slot: Slot, now: Moment) -> Bool {
  @sessions.row(slot) is some(session) and now < session.ends
}

pub spec fn State.is_stamped_open(self, slot: Slot) -> Bool {
  @sessions.row(slot) is some(session) and session.is_open()
}

pub spec fn State.has_request(self, slot: Slot, request: Request) -> Bool {
  @sessions.row(slot) is some(session) and session.requests.has(request)
}

// Whether this request stands, and this person is cleared for it and isn't on its session.
pub spec fn State.asks(self, id: Str, slot: Slot, request: Request, now: Moment) -> Bool {
  @is_coming(slot, now)
    and @has_request(slot, request)
    and @is_cleared(id, request.duty)
    and @line_of(id, slot) is none
}

pub spec fn State.line_of(self, id: Str, slot: Slot) -> Duty? {
  (try @sessions.row(slot)).lines.get(id)
}

pub fn State.cleared_for(self, id: Str) -> List<Duty> { @volunteers.get(id)?.cleared_for else [] }

pub fn State.is_cleared(self, id: Str, duty: Duty) -> Bool {
  // The rules and the mutations both call this, so only this claim would notice a mistake in it.
  claim result == (@volunteers.row(id) is some(volunteer) and volunteer.cleared_for.has(duty))

  @cleared_for(id).has(duty)
}

// Whether a request on this session is put to this person.
pub fn State.could_take(self, id: Str, session: Session, request: Request) -> Bool {
  @is_cleared(id, request.duty) and not session.lines.has(id)
}

// Any line counts, even on a session that's over or called off.
pub fn State.has_role_or_line(self, id: Str) -> Bool {
  // The rules and the mutations both call this, so only this claim would notice a mistake in it.
  claim result
    == ((any duty: Duty { @is_cleared(id, duty) })
      or any slot: Slot { @line_of(id, slot) is not none })

  not @cleared_for(id).is_empty() or @sessions.all().values().any(session => session.lines.has(id))
}

// This is for a new account. It panics rather than write over someone's name.
pub fn State.add_contact(edit self, id: Str, contact: Contact) {
  @contacts.insert(id, Private(id, contact))
}

pub fn State.put_contact(edit self, id: Str, contact: Contact) {
  @contacts.put(id, Private(id, contact))
}

pub fn State.is_up(self, month: time.YearMonth) -> Bool { @sheets.has(month.first_day()) }
