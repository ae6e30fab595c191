// Saying no, which covers every request on that session, now or later.
import calls
import server/backend { Tx, User }
import ../share/request { Request }
import ../share/slot { Slot }
import ./access
import ./changes
import ./rules
import ./state { State }

// allow(mass-assignment): A slot only says which session is meant.
export mutation say_no(user: User, edit db: State, edit tx: Tx, slot: Slot) {
  claim if user.id == tx.user_id {
    succeeds == any request: Request { (old db).asks(user.id, slot, request, tx.now) }
  }

  claim if succeeds { changes.only_no_added(old db, db, slot, tx.user_id) }

  _ = access.viewer(db, user)
  session = access.session_to_change(db, slot, tx.now)
  if not session.requests.any(request => db.could_take(tx.user_id, session, request)) {
    fail calls.invalid("You're no longer being asked about that session.")
  }

  db.sessions.put(slot, session.with_no(tx.user_id))
}
