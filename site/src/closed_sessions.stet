// The desk's table of sessions that aren't stamped Open, with a way to fill each.
import extra/data_table
import ../../share/duty { Duty }
import ../../share/words
import ../../src/roster { Row }
import ./desk_table { Pager }
import ./ring_dialog { RingDialog }

const columns = [
  desk_table.session_column,
  data_table.column("signed", "Signed so far", cell_class: "wrap", has_data: false),
  desk_table.books_column,
  data_table.column("needs", "Needs", has_data: false),
]

pub view ClosedSessions(rows: List<Row>) {
  live entries = List.filled_by(rows.size, i => desk_table.entry_for(rows[i], "{rows[i].slot}", i))
  live listed = desk_table.listing(@entries, columns)
  var ringing: (Row, Duty)? = none

  <data_table.Table
    table={@listed.table}
    label="Closed sessions"
    empty="No session is short of volunteers."
  >
    view cell(entry, field) {
      row = rows.get(entry.position) else return
      match field {
        "starts" => <b>{words.session(row.slot)}</b>
        "signed" => "{if row.signatures.is_empty() { "Nobody" } else { words.listed(row.signatures.map(it => it.name)) }}"
        "books" => "{row.reserved_books}"
        else => <Needs row={row} on.ring={@ringing = (row, value)}/>
      }
    }
  </data_table.Table>
  <Pager listed={@listed}/>
  if @ringing is some((pressed, duty)) {
    // Its row leaves the table if someone else opens the session meanwhile.
    row = rows.first_where(it => it.slot == pressed.slot) else pressed
    <RingDialog row={row} vacancy={:blank(duty)} on.close={@ringing = none}/>
  }
}

view Needs(row: Row, on.ring: Duty) {
  if row.called_off is some(reason) {
    <span class="muted">"Called off: {reason}"</span>
  } else {
    <div class="row">
      for duty in [Duty.keyholder, Duty.desk] key duty {
        if row.signatures.any(signature => signature.duty == duty) { continue }
        <button
          class="small"
          class.highlighted={row.deciding_duty == duty}
          aria-label="Find a {duty.noun} for {words.session(row.slot)}"
          on.click={on.ring(duty)}
        >
          "Find a {duty.noun}"
        </button>
      }
    </div>
  }
}
