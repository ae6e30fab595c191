// Lists the lines that someone would lose with a role, and asks the librarian whether to go ahead.
import calls
import widgets/dialog
import ../../share/duty { Duty }
import ../../share/words
import ../../src/clearances
import ../../src/people { Person }
import ../../src/withdrawing { Warning }

// With no `duty`, the person is leaving and loses every role.
pub view RevokeDialog(person: Person, duty: Duty?, on.close) {
  live at_stake = Server.clearances.at_stake(person.id, duty)
  live title = match duty {
    some(lost) => "Is {person.details.name} no longer a {lost.noun}?"
    none => "Has {person.details.name} left?"
  }

  <dialog.AlertDialog aria-label={@title} on.close={on.close()}>
    <div class="stack">
      <h2>{@title}</h2>
      if duty is none {
        <p>"They'll lose their roles, and won't be able to sign in."</p>
      }
      if @at_stake is some(warnings) {
        <Decision id={person.id} duty={duty} warnings={warnings} on.close={on.close()}/>
      }
    </div>
  </dialog.AlertDialog>
}

view Decision(id: Text, duty: Duty?, warnings: List<Warning>, on.close) {
  live decision = calls.deciding_on(warnings)

  <form
    on.submit={
      match duty {
        some(lost) => await Server.clearances.revoke(id, lost, @decision.seen)
        none => await Server.clearances.mark_left(id, @decision.seen)
      }
      on.close()
    }
  >
    if warnings.is_empty() {
      <p>"No coming session is affected."</p>
    } else {
      <p>"Their name will come off {warnings.size.with_noun("session", "sessions")}."</p>
      <ul class="list">
        for warning in warnings key "{warning.slot}" { <LostLine warning={warning}/> }
      </ul>
    }
    <footer>
      <button class="danger">
        if duty is none { "Mark as left" } else { "Take the role away" }
      </button>
      <button type="button" on.click={on.close()}>"Cancel"</button>
    </footer>
  </form>
}

view LostLine(warning: Warning) {
  <li>
    <div>
      {words.session(warning.slot)}
      " "
      <small>{words.books_due(warning.reserved_books)}</small>
    </div>
    " "
    if warning.closes_library { <span class="badge danger">"Will close"</span> }
  </li>
}
