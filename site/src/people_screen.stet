// The librarian's list of volunteers, and what each is cleared for.
import fields
import icons { Icon }
import extra/data_table
import widgets/dialog
import widgets/toasts
import ../../src/account { Name, Phone }
import ../../src/people { Person, Standing }
import ./layout { Field, Shell }
import ./person_controls { Clearances, PersonMenu }

// What the table sorts and searches by.
data Row { id: Text, name: Text, email: Text, phone: Text, standing: Text }

Row is fields.Fields

const columns = [
  data_table.column("name", "Name", also_shows: ["email"]),
  data_table.column("phone", "Phone", sortable: false),
  data_table.column("standing", "Standing", filter: true),
  data_table.column("roles", "Cleared for", has_data: false),
  data_table.actions_column("More"),
]

table describe(standing: Standing) -> Str {
  :librarian => "Librarian"
  :volunteer => "Volunteer"
  :waiting   => "Waiting"
  :invited   => "Invited"
  :by_phone  => "No sign-in"
  :left      => "Has left"
}

view PeopleScreen() at "/people" in Shell {
  live everyone = await Server.people.list()
  live rows = @everyone.map(person => Row {
    id: person.id,
    name: person.details.name,
    email: person.email else "",
    phone: person.details.phone,
    standing: describe(person.standing),
  })

  live table = data_table.table(@rows, row => row.id, columns, default_sort: "name")
  var is_adding = false

  <title>"People"</title>
  <header>
    <hgroup>
      <h1>"People"</h1>
      <p>"Press a role to clear someone for it. They see the roster once they have one."</p>
    </hgroup>
    <button class="primary" on.click={@is_adding = true}>
      <Icon name={icons.user_plus}/>"Add a volunteer"
    </button>
  </header>
  <data_table.DataTable table={@table} label="People">
    view cell(row, field) {
      person = @everyone.first_where(it => it.id == row.id) else return
      <Cell person={person} field={field}/>
    }
  </data_table.DataTable>
  if @is_adding { <AddDialog on.close={@is_adding = false}/> }
}

view Cell(person: Person, field: Str) {
  match field {
    "name" => <div class="two-lines">
      <b>{person.details.name}</b><small>{person.email else ""}</small>
    </div>
    "phone" => "{person.details.phone}"
    "standing" => <span class="badge" class.warning={person.standing is :waiting}>
      {describe(person.standing)}
    </span>
    "roles" => if person.standing is not :left { <Clearances person={person}/> }
    else => <PersonMenu person={person}/>
  }
}

view AddDialog(on.close) {
  <dialog.Dialog aria-label="Add a volunteer" on.close={on.close()}>
    <h2>"Add a volunteer"</h2>
    <form
      on.submit={
        _ = await Server.people.add(form)
        toasts.show("Added. Now clear them for their roles.", kind: :success)
        on.close()
      }
    >
      <Field label="Their name" name="name" required autocomplete="off"/>
      <Field label="Their phone" name="phone" type="tel" autocomplete="off"/>
      <Field label="Their email" name="email" type="email" autocomplete="off"/>
      <p class="muted">
        "We'll email them a link to choose a password. If they have no email, leave it blank, and write their name in for them."
      </p>
      <footer>
        <button class="primary">"Add"</button>
        <button type="button" on.click={on.close()}>"Cancel"</button>
      </footer>
    </form>
  </dialog.Dialog>
}
