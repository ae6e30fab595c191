// Edits someone's name and phone number.
import editing { Draft }
import widgets/toasts
import ../../src/account { Details }
import ./layout { Field }

pub view DetailsForm(id: Text, details: Details, on.saved, children: view()) {
  var draft = Draft.of(details)

  <form
    edits={edit @draft}
    key={id}
    on.submit={
      await Server.account.set_details(id, form)
      toasts.show("The details have been saved.", kind: :success)
      on.saved()
    }
  >
    <Field label="Name" value={edit @draft.name} required/>
    <Field label="Phone" type="tel" value={edit @draft.phone}/>
    <footer><button class="primary">"Save"</button> children()</footer>
  </form>
}
