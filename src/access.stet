// Who may see and do what. The librarian's own exports take `Staff`, and need no test here.
import calls
import server/backend { User }
import server/private_rows
import ../share/request { Request }
import ../share/slot { Slot }
import ./invariants
import ./refusals
import ./roles
import ./session { Session }
import ./state { Contact, State }

// Anyone can join, so an account alone isn't enough to see who holds the keys.
pub fn may_see_roster(db: State, id: Str, rank: Int) -> Bool {
  roles.is_librarian(rank) or not db.cleared_for(id).is_empty()
}

// A caller who may see the roster. Only `viewer` makes one, so a query can't skip the test.
pub check Viewer { pub readonly id: Text, pub readonly is_librarian: Bool }

pub fn viewer(db: State, user: User) -> Viewer {
  claim succeeds == (roles.is_librarian(user.role) or db.cleared_for(user.id).size > 0)

  if not may_see_roster(db, user.id, user.role) {
    fail calls.forbidden(
      "The librarian hasn't cleared you for a role yet. You'll see the roster once they have."
    )
  }

  Viewer { id: user.id, is_librarian: roles.is_librarian(user.role) }
}

// Whether they may take this person's name off, or move it.
pub fn Viewer.may_change_line(self, person_id: Str) -> Bool { person_id == @id or @is_librarian }

// Whoever may make a request may cancel it too.
pub fn Viewer.may_ask(self, request: Request) -> Bool { request.cover_for == @id or @is_librarian }

pub fn name_of(db: State, _viewer: Viewer, id: Str) -> Text {
  stored = db.contacts.get(id) else panic("everyone on the roster has a contact")
  stored.read(private_rows.read_as(id))?.name else panic("a contact is saved under its owner's id")
}

// Proves that no name on a line can reach either of those panics. Nothing calls it.
pub fn finds_each_signer(db: State, viewer: Viewer, slot: Slot, id: Str) -> Text {
  proved require invariants.knows_everyone(db) and db.line_of(id, slot) is not none
  claim never panics

  name_of(db, viewer, id)
}

// Someone's name and phone number, which are for them and the librarian.
pub fn contact_of(db: State, user: User, id: Str) -> Contact {
  claim succeeds == (db.contacts.has(id) and (id == user.id or roles.is_librarian(user.role)))

  if id != user.id and not roles.is_librarian(user.role) { fail calls.not_found() }
  stored = db.contacts.get(id) else fail calls.not_found(refusals.no_such_person)
  stored.read(private_rows.read_as(id)) else panic("a contact is saved under its owner's id")
}

// Others go by a name once it has a role or a line, so a new one could pass as someone else.
pub fn may_rename(db: State, user: User, id: Str) -> Bool {
  roles.is_librarian(user.role) or (id == user.id and not db.has_role_or_line(id))
}

// The screen that asks may be out of date, so the session may have gone or ended since.
pub fn session_to_change(db: State, slot: Slot, now: Moment) -> Session {
  session =
    db.sessions.get(slot) else fail calls.not_found("That session is no longer on the sheet.")
  if session.has_ended(now) {
    fail calls.invalid("That session is over, so it can't be changed.")
  }

  session
}
