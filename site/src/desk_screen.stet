// The librarian's first stop: which sessions are in doubt, and how many readers that affects.
import fields
import extra/data_table
import widgets/dialog
import ../../share/duty { Duty }
import ../../share/slot { Slot }
import ../../share/words
import ../../src/desk { Fortnight }
import ../../src/roster { Row }
import ../../src/sample
import ../../src/timetable
import ./door_status { DoorStatus }
import ./layout { Shell }
import ./ring_dialog { RingDialog }
import ./usual_week { UsualWeek }

view DeskScreen() at "/desk" in Shell {
  live fortnight = await Server.desk.fortnight()
  live usual = await Server.timetable.usual()

  <title>"Librarian's desk"</title>
  <header>
    <hgroup>
      <h1>"Librarian's desk"</h1><p>"The two weeks from {words.day(@fortnight.today)}"</p>
    </hgroup>
  </header>
  <Figures fortnight={@fortnight}/>
  <Reminders fortnight={@fortnight}/>
  <section>
    <h2>"Closed, as things stand"</h2>
    <ClosedSessions rows={@fortnight.closed}/>
  </section>
  <section><UsualWeek sessions={@usual}/></section>
}

view Figures(fortnight: Fortnight) {
  live one_short = fortnight.closed.count(row => row.deciding_duty is not none)
  live stranded = fortnight.closed.sum(row => Int(row.reserved_books))

  <dl class="stats">
    <div><dt>"Stamped Open"</dt><dd>"{fortnight.open} of {fortnight.planned}"</dd></div>
    <div><dt>"One signature short"</dt><dd>"{@one_short}"</dd></div>
    <div><dt>"Books due when closed"</dt><dd>"{@stranded}"</dd></div>
  </dl>
}

view Reminders(fortnight: Fortnight) {
  <DoorStatus day={fortnight.today}><a href="/">"Print the notice"</a></DoorStatus>
  if fortnight.missing_sheet is some(month) {
    <div class="alert warning">
      <p><a href="/roster?month={month}">"The sheet for {words.month(month)} isn't up yet."</a></p>
    </div>
  }
  if fortnight.has_sample { <SampleReminder/> }
  if fortnight.newcomers > 0 {
    <div class="alert">
      <p>
        <a href="/people">
          "{fortnight.newcomers.with_noun("person is", "people are")} waiting to be cleared."
        </a>
      </p>
    </div>
  }
}

view SampleReminder() {
  action remove() {
    skip if running

    detail = "Its names come off every coming session, which may close them. The sheets stay up."
    if await dialog.confirm(
      "Remove the sample village?",
      detail: detail,
      accept: "Remove",
      is_destructive: true,
    ) {
      await Server.sample.remove()
    }
  }

  <div class="alert">
    <p>
      "The sample village is loaded, so the public notice counts invented volunteers. "
      <button class="link" on.click={remove()}>"Remove the sample"</button>
    </p>
  </div>
}

// What the table sorts by. `position` is the session's place in the list, which is in order of
// time.
data Entry { position: Int, books: Int }

Entry is fields.Fields

const columns = [
  data_table.column("position", "Session"),
  data_table.column("signed", "Signed so far", cell_class: "wrap", has_data: false),
  data_table.column("books", "Reserved books"),
  data_table.column("needs", "Needs", has_data: false),
]

view ClosedSessions(rows: List<Row>) {
  live entries =
    List.filled_by(rows.size, i => Entry { position: i, books: rows[i].reserved_books })
  live table =
    data_table.table(@entries, entry => "{entry.position}", columns, default_sort: "position")
  var ringing: (Slot, Duty)? = none

  <data_table.Table
    table={@table}
    label="Closed sessions"
    empty="No session is short of volunteers."
  >
    view cell(entry, field) {
      row = rows.get(entry.position) else return
      match field {
        "position" => <b>{words.session(row.slot)}</b>
        "signed" => "{if row.signatures.is_empty() { "Nobody" } else { words.listed(row.signatures.map(it => it.name)) }}"
        "books" => "{row.reserved_books}"
        else => <Needs row={row} on.ring={@ringing = (row.slot, value)}/>
      }
    }
  </data_table.Table>
  if @table.page_count > 1 { <data_table.Footer table={@table}/> }
  if @ringing is some((slot, duty)) {
    <RingDialog slot={slot} duty={duty} on.close={@ringing = none}/>
  }
}

view Needs(row: Row, on.ring: Duty) {
  if row.called_off is some(reason) {
    <span class="muted">"Called off: {reason}"</span>
  } else {
    <div class="row">
      for duty in [Duty.keyholder, Duty.desk] key duty {
        if row.signatures.any(signature => signature.duty == duty) { continue }
        <button
          class="small"
          class.highlighted={row.deciding_duty == duty}
          aria-label="Find a {duty.noun} for {words.session(row.slot)}"
          on.click={on.ring(duty)}
        >
          "Find a {duty.noun}"
        </button>
      }
    </div>
  }
}
