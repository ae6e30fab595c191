// The librarian's list of volunteers, and what each is cleared for.
import fields
import icons { Icon }
import extra/data_table { Query }
import widgets/dialog
import widgets/toasts
import ../../src/account { Name, Phone }
import ../../src/people { Person, Standing }
import ./layout { Field, Shell }
import ./person_controls { Clearances, PersonMenu }

// What the table sorts and searches by.
data Entry { id: Text, name: Text, email: Text, phone: Text, standing: Text }

Entry is fields.Fields

const columns = [
  data_table.column("name", "Name", also_shows: ["email"]),
  data_table.column("phone", "Phone", sortable: false),
  data_table.column("standing", "Standing", filter: true),
  data_table.column("roles", "Cleared for", has_data: false),
  data_table.actions_column("More"),
]

table describe(standing: Standing) -> Str {
  :librarian => "Librarian"
  :volunteer => "Volunteer"
  :waiting   => "Waiting"
  :invited   => "Invited"
  :by_phone  => "No sign-in"
  :left      => "Has left"
}

fn entry_for(person: Person, standing: Standing) -> Entry {
  Entry {
    id: person.id,
    name: person.details.name,
    email: person.email else "",
    phone: person.details.phone,
    standing: describe(standing),
  }
}

view PeopleScreen() at "/people" in Shell {
  live everyone = await Server.people.list()
  var is_adding = false

  <title>"People"</title>
  <header>
    <hgroup>
      <h1>"People"</h1>
      <p>"Press a role to clear someone for it. They see the roster once they have one."</p>
    </hgroup>
    <button class="primary" on.click={@is_adding = true}>
      <Icon name={icons.user_plus}/>"Add a volunteer"
    </button>
  </header>
  <PeopleTable everyone={@everyone}/>
  if @is_adding { <AddDialog on.close={@is_adding = false}/> }
}

helper listing(
  entries: List<Entry>,
  query: Query,
  choices: data_table.column_choices,
  on.query: Query,
) {
  pub live table = data_table.table(
    entries,
    entry => entry.id,
    columns,
    query,
    default_sort: "name",
    choices: choices,
    on.query: on.query(value),
  )
}

// A role changes someone's standing, and if that moved their row, the next press would land on
// someone else. So each row is placed by the standing that it had when the list was last arranged.
view PeopleTable(everyone: List<Person>) {
  var query = Query {}
  var placed_as = Map<Text, Standing>()
  live choices = data_table.column_choices()
  live placed = listing(
    everyone.map(it => entry_for(it, @placed_as.get(it.id) else it.standing)),
    @query,
    @choices,
    on.query: show(value),
  )

  // The filter offers and counts the standings as they are now, which is what choosing one gives.
  live current =
    listing(everyone.map(it => entry_for(it, it.standing)), @query, @choices, on.query: show(value))

  task keep_places {
    restart on everyone

    for person in everyone { _ = @placed_as.get_or_insert(person.id, person.standing) }
  }

  fn show(next: Query) {
    if (next.search, next.filter, next.sort) != (@query.search, @query.filter, @query.sort) {
      @placed_as = Map.of(everyone, it => (it.id, it.standing))
    }

    @query = next
  }

  <div class="stack" style.gap="0.75rem">
    <data_table.Toolbar table={@current.table}/>
    <data_table.Table table={@placed.table} label="People">
      view cell(entry, field) {
        person = everyone.first_where(it => it.id == entry.id) else return
        <Cell person={person} field={field}/>
      }
    </data_table.Table>
    <data_table.Footer table={@placed.table}/>
  </div>
}

view Cell(person: Person, field: Str) {
  match field {
    "name" => <div class="two-lines">
      <b>{person.details.name}</b><small>{person.email else ""}</small>
    </div>
    "phone" => "{person.details.phone}"
    "standing" => <span class="badge" class.warning={person.standing is :waiting}>
      {describe(person.standing)}
    </span>
    "roles" => if person.standing is not :left { <Clearances person={person}/> }
    else => <PersonMenu person={person}/>
  }
}

view AddDialog(on.close) {
  <dialog.Dialog aria-label="Add a volunteer" on.close={on.close()}>
    <h2>"Add a volunteer"</h2>
    <form
      on.submit={
        _ = await Server.people.add(form)
        toasts.show("Added. Now clear them for their roles.", kind: :success)
        on.close()
      }
    >
      <Field label="Their name" name="name" required autocomplete="off"/>
      <Field label="Their phone" name="phone" type="tel" autocomplete="off"/>
      <Field label="Their email" name="email" type="email" autocomplete="off"/>
      <p class="muted">
        "We'll email them a link to choose a password. If they have no email, leave it blank, and write their name in for them."
      </p>
      <footer>
        <button class="primary">"Add"</button>
        <button type="button" on.click={on.close()}>"Cancel"</button>
      </footer>
    </form>
  </dialog.Dialog>
}
