// The buttons on one person's row.
import icons { Icon }
import widgets/dialog
import widgets/menus
import widgets/toasts
import ../../share/duty { Duty }
import ../../src/clearances
import ../../src/people { Person }
import ./details_form { DetailsForm }
import ./revoke_dialog { RevokeDialog }

pub view Clearances(person: Person) {
  var revoking: Duty? = none

  fn clear(duty: Duty) {
    await Server.clearances.clear(person.id, duty)
    toasts.show("{person.details.name} is cleared as {duty.noun}.", kind: :success)
  }

  <div class="clearances">
    for duty in Duty.all key duty {
      is_cleared = person.cleared_for.has(duty)
      <button
        class="small"
        aria-label="{duty.title}: {person.details.name}"
        aria-pressed={is_cleared}
        on.click={if is_cleared { @revoking = duty } else { await clear(duty) }}
      >
        <Icon name={if is_cleared { icons.check } else { icons.plus }}/>
        {duty.title}
      </button>
    }
  </div>
  if @revoking is some(duty) {
    <RevokeDialog person={person} duty={duty} on.close={@revoking = none}/>
  }
}

pub view PersonMenu(person: Person) {
  live name = person.details.name
  var is_editing = false
  var is_leaving = false

  action invite_again() {
    skip if running

    await Server.people.invite_again(person.id)
    toasts.show("A new link is on its way to {@name}.", kind: :success)
  }

  action make_librarian() {
    skip if running

    detail = "They'll be able to do all that you can, including taking this role from you."
    if await dialog.confirm("Make {@name} a librarian?", detail: detail, accept: "Make librarian") {
      await Server.people.set_role(person.id, :librarian)
    }
  }

  <menus.Menu class="ghost icon small" aria-label="More for {@name}">
    view label() { <Icon name={icons.ellipsis}/> }
    <menus.MenuItem on.click={@is_editing = true}>"Edit their details"</menus.MenuItem>
    if person.standing is :invited {
      <menus.MenuItem on.click={invite_again()}>"Send their invitation again"</menus.MenuItem>
    } else if person.standing is :volunteer | :waiting {
      <menus.MenuItem on.click={make_librarian()}>"Make them a librarian"</menus.MenuItem>
    } else if person.standing is :librarian and not person.is_me {
      <menus.MenuItem on.click={await Server.people.set_role(person.id, :volunteer)}>
        "Make them a volunteer"
      </menus.MenuItem>
    }
    if person.standing is :left {
      <menus.MenuItem on.click={await Server.clearances.welcome_back(person.id)}>
        "Welcome them back"
      </menus.MenuItem>
    } else if not person.is_me {
      <menus.MenuItem on.click={@is_leaving = true}>"They've left"</menus.MenuItem>
    }
  </menus.Menu>
  if @is_leaving {
    <RevokeDialog person={person} duty={none} on.close={@is_leaving = false}/>
  }
  if @is_editing {
    <dialog.Dialog aria-label="Edit their details" on.close={@is_editing = false}>
      <h2>{@name}</h2>
      <DetailsForm
        id={person.id}
        details={person.details}
        may_rename={true}
        on.saved={@is_editing = false}
      >
        <button type="button" on.click={@is_editing = false}>"Cancel"</button>
      </DetailsForm>
    </dialog.Dialog>
  }
}
