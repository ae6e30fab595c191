// Joining, signing in, and a user's own account.
import calls
import calls { Edit }
import server/backend { Password, Session, User }
import ./access
import ./account_mail
import ./roles
import ./state { Contact, database, State }

pub type Name = state.Name
pub type Phone = state.Phone

pub data Details { name: Name, phone: Phone }

pub data Me {
  id: Text,
  details: Details,
  is_librarian: Bool,
  may_see_roster: Bool,
  may_rename: Bool,
}

pub fn details_of(db: State, user: User, id: Str) -> Details {
  contact = access.contact_of(db, user, id)
  Details { name: contact.name, phone: contact.phone }
}

// Gives none for a visitor.
export query me(user: User?, db: State) -> Me? by anyone {
  known = try user
  Me {
    id: known.id,
    details: details_of(db, known, known.id),
    is_librarian: roles.is_librarian(known.role),
    may_see_roster: access.may_see_roster(db, known.id, known.role),
    may_rename: access.may_rename(db, known, known.id),
  }
}

export mutation set_details(
  user: User,
  edit db: State,
  id: Text,
  change: Edit<Details>,
) -> Details {
  // The rule on names would hold if everyone were refused, so this says whose edit is saved.
  claim if details_of(old db, user, id) returns was {
    if change.over(was) returns typed {
      succeeds
          == (typed.name == was.name
            or roles.is_librarian(user.role)
            or not (old db).has_role_or_line(id))
        and if succeeds { details_of(db, user, id) == typed }
    }
  }

  saved = details_of(db, user, id)
  details = change.over(saved)
  if details.name != saved.name and not access.may_rename(db, user, id) {
    fail calls.forbidden("Only the librarian can change your name now, so nothing was saved.")
  }

  db.put_contact(id, Contact { name: details.name, phone: details.phone })
  details
}

// The page calls this twice: the first call mails a code, and the second brings it. Without that, a
// stranger could take someone's address, and be cleared by a librarian who goes by it.
export mutation join(
  edit session: Session,
  name: Name,
  email: Text,
  password: Password,
  code: Text?,
) by anyone {
  safe to repeat

  account_mail.check_can_send()
  backend.sign_up_with_code(edit session, email, password, code, database, (draft, user) => {
    draft.state.add_contact(user.id, Contact { name })
  })
}

export mutation sign_in(edit session: Session, email: Text, password: Password) by anyone {
  safe to repeat

  backend.sign_in(edit session, email, password, database)
}

export mutation change_password(
  edit session: Session,
  user: User,
  old_password: Password,
  new_password: Password,
) {
  backend.change_password(edit session, user, old_password, new_password, database, (_, _) => {})
}
