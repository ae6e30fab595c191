// Asking for cover or for help, and cancelling that.
import calls
import server/backend { Tx, User }
import ../share/request { Request }
import ../share/slot { Slot }
import ./access
import ./changes
import ./refusals
import ./request_mail
import ./roles
import ./rules
import ./session { Session }
import ./state { State }

// allow(mass-assignment): These only say which line is meant, and whose it is gets checked.
export mutation ask(user: User, edit db: State, edit tx: Tx, slot: Slot, request: Request) {
  claim succeeds
    == (is_theirs(old db, user, request)
      and (old db).sessions.row(slot) is some(was)
      and tx.now < was.ends
      and was.could_need(request))
  claim if succeeds {
    db.has_request(slot, request) and changes.only_request_changed(old db, db, slot, request)
  }

  claim if (old db).has_request(slot, request) {
    identical(db, old db) and request_mail.queue never called
  }

  check_may_ask(db, user, request)
  session = access.session_to_change(db, slot, tx.now)
  if not session.could_need(request) { fail calls.invalid(explain(session, request)) }
  if session.requests.has(request) { return }
  db.sessions.put(slot, Session { ..session, requests: session.requests + [request] })
  request_mail.queue(db, edit tx, slot, request)
}

fn explain(session: Session, request: Request) -> Str {
  if session.called_off is not none { return refusals.called_off }
  if request.cover_for is not none { return refusals.not_on_line }
  "Help can only be asked for where a session has no keyholder, or no desk helper."
}

// One that has ended is refused, or its owner might think that they'd kept a line that was taken.
// allow(mass-assignment): These only say which line is meant, and whose it is gets checked.
export mutation cancel(user: User, edit db: State, edit tx: Tx, slot: Slot, request: Request) {
  claim succeeds
    == (is_theirs(old db, user, request)
      and (old db).is_coming(slot, tx.now)
      and (old db).has_request(slot, request))
  claim if succeeds {
    not db.has_request(slot, request) and changes.only_request_changed(old db, db, slot, request)
  }

  check_may_ask(db, user, request)
  session = access.session_to_change(db, slot, tx.now)
  if not session.requests.has(request) { fail calls.invalid("That request has already ended.") }
  db.sessions.put(slot, Session {
    ..session,
    requests: session.requests.filter(it => it != request),
  })
}

spec fn is_theirs(db: State, user: User, request: Request) -> Bool {
  roles.is_librarian(user.role)
    or (request.cover_for == user.id and db.cleared_for(user.id).size > 0)
}

fn check_may_ask(db: State, user: User, request: Request) {
  if not access.viewer(db, user).may_ask(request) {
    fail calls.forbidden("You can only ask for cover for your own line, or cancel that.")
  }
}
