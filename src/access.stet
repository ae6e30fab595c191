// Who may see and do what. Every test of who the caller is belongs here.
import calls
import server/backend { User }
import server/private_rows
import ./roles
import ./state { Contact, State }

// Anyone can join, so an account alone isn't enough to see who holds the keys.
pub fn may_see_roster(db: State, user: User) -> Bool {
  roles.is_librarian(user.role) or not db.cleared_for(user.id).is_empty()
}

// Someone's name and phone number, which are for them and the librarian.
pub fn contact_of(db: State, user: User, id: Str) -> Contact {
  claim if succeeds { id == user.id or roles.is_librarian(user.role) }

  if id != user.id and not roles.is_librarian(user.role) { fail calls.not_found() }
  stored = db.contacts.get(id) else fail calls.not_found("That person is no longer on the list.")
  stored.read(private_rows.read_as(id)) else panic("a contact is saved under its owner's id")
}
