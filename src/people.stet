// The librarian's list of volunteers.
//
// Nothing here sets a password or an address, since whoever can do that can sign in as anyone.
// People choose their own passwords, by a link that's mailed to them.
import calls
import server/backend { After, Staff, Tx, User }
import server/members
import server/password_reset
import ../share/duty { Duty }
import ./account
import ./account { Details, Name, Phone }
import ./account_mail
import ./refusals
import ./roles
import ./roles { Role }
import ./state { Contact, database, State, Volunteer }

// If the role went to whoever joined first, a stranger could take over a new server. If no
// librarian can sign in, a new ADMIN_EMAIL adds another.
pub fn add_first_librarian() {
  members.add_admin_from_env_with(
    "ADMIN_EMAIL",
    "ADMIN_PASSWORD",
    database,
    Role.librarian.rank(),
    (draft, librarian) => draft.state.add_contact(librarian.id, Contact { name: "The librarian" }),
  )
}

// Someone who is `by_phone` has no account, so the librarian writes their name in for them.
pub type Standing = librarian | volunteer | waiting | invited | by_phone | left

pub data Person {
  key id: Text,
  details: Details,
  email: Text?,
  standing: Standing,
  cleared_for: List<Duty>,
  is_me: Bool,
}

export query list(staff: Staff) -> List<Person> {
  (db, accounts) = (database.state(), database.members())
  db.contacts.all().keys().map(id => Person {
    id,
    details: account.details_of(db, User.of_staff(staff), id),
    email: accounts.get(id)?.name,
    standing: standing_of(accounts.get(id), db.volunteers.get(id) else Volunteer {}),
    cleared_for: db.cleared_for(id),
    is_me: id == staff.id,
  })
}

fn standing_of(member: members.Member?, volunteer: Volunteer) -> Standing {
  if volunteer.has_left { return :left }
  known = member else return :by_phone
  if known.invited { return :invited }
  if roles.is_librarian(known.role) { return :librarian }
  if volunteer.cleared_for.is_empty() { :waiting } else { :volunteer }
}

// Someone who has an email address is sent a link. Checking the mail settings needs a port, which a
// transaction can't use, so Newcomer's `save` is that.
export mutation add(_: Staff, name: Name, phone: Phone, email: Text?) -> After<Newcomer, Text> {
  if email is not none { account_mail.check_can_send() }
  After(Newcomer { contact: Contact { name, phone }, email })
}

data Newcomer { contact: Contact, email: Text? }

Newcomer is backend.Change {
  fn save(self, staff: Staff, edit db: State, edit tx: Tx) -> Text {
    // A newcomer takes nobody's place, and so gets nobody's roles or lines.
    claim if succeeds {
      (old db).contacts.row(result) is none
        and db.contacts.differs_only_at((old db).contacts, result)
        and identical(db, State { ..old db, contacts: db.contacts })
    }

    id = match @email {
      some(email) =>
        Text(password_reset.invite(edit tx, email, members.as_staff(staff), database).id)
      none => tx.new_id()
    }

    // Inviting an address twice gives the same account. Failing takes the second invitation back.
    if db.contacts.has(id) {
      fail calls.invalid("Someone has already been invited at that address.", field: "email")
    }

    db.put_contact(id, @contact)
    id
  }
}

// Sends a new link to someone who hasn't accepted their invitation.
export mutation invite_again(_: Staff, id: Text) -> After<Invitee, ()> {
  account_mail.check_can_send()
  After(Invitee { id })
}

data Invitee { id: Text }

Invitee is backend.Change {
  fn save(self, staff: Staff, edit _db: State, edit tx: Tx) {
    member = tx.members.get(@id) else fail calls.not_found("That person has no email address.")
    _ = password_reset.invite(edit tx, member.name, members.as_staff(staff), database)
  }
}

// Nobody can change their own role, so a librarian is always left.
export mutation set_role(staff: Staff, edit db: State, edit tx: Tx, id: Text, role: Role) {
  if role is :librarian and db.volunteers.get(id)?.has_left == true {
    fail calls.invalid(refusals.has_left)
  }

  members.set_role(edit tx, id, role.rank(), members.as_staff(staff), database)
}
