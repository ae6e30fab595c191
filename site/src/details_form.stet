// Edits someone's name and phone number.
import editing { Draft }
import widgets/toasts
import ../../src/account { Details }
import ./layout { Field }

pub view DetailsForm(id: Text, details: Details, may_rename: Bool, on.saved, children: view()) {
  var draft = Draft.of(details)

  // A name that was typed before it was locked would otherwise stop the number from being saved.
  task restore_name {
    run while not may_rename

    @draft.name.set(details.name)
  }

  <form
    edits={edit @draft}
    key={id}
    on.submit={
      await Server.account.set_details(id, form)
      toasts.show("The details have been saved.", kind: :success)
      on.saved()
    }
  >
    <div>
      <Field label="Name" value={edit @draft.name} required readonly={not may_rename}/>
      if not may_rename {
        <small class="muted">"To change your name, ask the librarian."</small>
      }
    </div>
    <Field label="Phone" type="tel" value={edit @draft.phone}/>
    <footer><button class="primary">"Save"</button> children()</footer>
  </form>
}
