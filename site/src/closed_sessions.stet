// The desk's table of sessions that aren't stamped Open, with a way to fill each.
import extra/data_table
import ../../share/duty { Duty }
import ../../share/words
import ../../src/roster { Row }
import ./desk_table { DeskTable, Summary }
import ./ring_dialog { RingDialog }

const columns = [
  desk_table.session_column,
  data_table.column("signed", "Signed so far", cell_class: "wrap", has_data: false),
  desk_table.books_column,
  data_table.column("needs", "Needs", has_data: false),
]

fn summarize(row: Row) -> Summary {
  Summary { id: "{row.slot}", slot: row.slot, books: row.reserved_books }
}

pub view ClosedSessions(rows: List<Row>) {
  var ringing: (Row, Duty)? = none

  <DeskTable
    items={rows}
    summarize={summarize}
    columns={columns}
    label="Closed sessions"
    empty="No session is short of volunteers."
  >
    view other_cell(row, field) {
      match field {
        "signed" => "{if row.signatures.is_empty() { "Nobody" } else { words.listed(row.signatures.map(it => it.name)) }}"
        else => <Needs row={row} on.ring={@ringing = (row, value)}/>
      }
    }
  </DeskTable>
  if @ringing is some((pressed, duty)) {
    // Its row leaves the table if someone else opens the session meanwhile.
    row = rows.first_where(it => it.slot == pressed.slot) else pressed
    <RingDialog row={row} vacancy={:blank(duty)} on.close={@ringing = none}/>
  }
}

view Needs(row: Row, on.ring: Duty) {
  if row.called_off is some(reason) {
    <span class="muted">"Called off: {reason}"</span>
  } else {
    <div class="row">
      for duty in [Duty.keyholder, Duty.desk] key duty {
        if row.signatures.any(signature => signature.duty == duty) { continue }
        <button
          class="small"
          class.highlighted={row.deciding_duty == duty}
          aria-label="Find a {duty.noun} for {words.session(row.slot)}"
          on.click={on.ring(duty)}
        >
          "Find a {duty.noun}"
        </button>
      }
    </div>
  }
}
