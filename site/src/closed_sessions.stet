// The desk's table of sessions that aren't stamped Open, with a way to fill each.
import fields
import extra/data_table
import ../../share/duty { Duty }
import ../../share/words
import ../../src/roster { Row }
import ./ring_dialog { RingDialog }

// What the table sorts by. `position` is the session's place in the list, which is in order of
// time. `id` stays the same when others come and go, so that the focus stays with its session.
data Entry { id: Text, position: Int, starts: Moment, books: Int }

Entry is fields.Fields

const columns = [
  data_table.column("starts", "Session"),
  data_table.column("signed", "Signed so far", cell_class: "wrap", has_data: false),
  data_table.column("books", "Reserved books"),
  data_table.column("needs", "Needs", has_data: false),
]

pub view ClosedSessions(rows: List<Row>) {
  live entries = List.filled_by(rows.size, i => Entry {
    id: "{rows[i].slot}",
    position: i,
    starts: rows[i].slot.date.start_of_day() + 1m * rows[i].slot.hours.opens,
    books: rows[i].reserved_books,
  })

  live table = data_table.table(@entries, entry => entry.id, columns, default_sort: "starts")
  var ringing: (Row, Duty)? = none

  <data_table.Table
    table={@table}
    label="Closed sessions"
    empty="No session is short of volunteers."
  >
    view cell(entry, field) {
      row = rows.get(entry.position) else return
      match field {
        "starts" => <b>{words.session(row.slot)}</b>
        "signed" => "{if row.signatures.is_empty() { "Nobody" } else { words.listed(row.signatures.map(it => it.name)) }}"
        "books" => "{row.reserved_books}"
        else => <Needs row={row} on.ring={@ringing = (row, value)}/>
      }
    }
  </data_table.Table>
  if @table.page_count > 1 { <data_table.Footer table={@table}/> }
  if @ringing is some((pressed, duty)) {
    // Its row leaves the table if someone else opens the session meanwhile.
    row = rows.first_where(it => it.slot == pressed.slot) else pressed
    <RingDialog row={row} vacancy={:blank(duty)} on.close={@ringing = none}/>
  }
}

view Needs(row: Row, on.ring: Duty) {
  if row.called_off is some(reason) {
    <span class="muted">"Called off: {reason}"</span>
  } else {
    <div class="row">
      for duty in [Duty.keyholder, Duty.desk] key duty {
        if row.signatures.any(signature => signature.duty == duty) { continue }
        <button
          class="small"
          class.highlighted={row.deciding_duty == duty}
          aria-label="Find a {duty.noun} for {words.session(row.slot)}"
          on.click={on.ring(duty)}
        >
          "Find a {duty.noun}"
        </button>
      }
    </div>
  }
}
