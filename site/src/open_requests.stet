// The desk's table of requests for cover and help, and how each is getting on.
import extra/data_table
import ../../share/words
import ../../src/desk { OpenRequest }
import ../../src/roster { Signature }
import ./desk_table { Pager }
import ./requests
import ./requests { CancelButton, FindButton }

const columns = [
  desk_table.session_column,
  data_table.column("wanted", "Wanted", cell_class: "wrap", has_data: false),
  desk_table.books_column,
  data_table.column("answers", "Answers", has_data: false),
  data_table.actions_column("Actions", width: 200),
]

pub view OpenRequests(open: List<OpenRequest>) {
  live entries = List.filled_by(open.size, i => {
    desk_table.entry_for(open[i].row, "{open[i].row.slot} {open[i].request}", i)
  })

  live listed = desk_table.listing(@entries, columns)

  <data_table.Table
    table={@listed.table}
    label="Requests"
    empty="Nobody is asking for cover or help."
  >
    view cell(entry, field) {
      item = open.get(entry.position) else return
      match field {
        "starts" => <b>{words.session(item.row.slot)}</b>
        "wanted" => <Wanted item={item}/>
        "books" => "{item.row.reserved_books}"
        "answers" => "{if item.asked == 0 { "Nobody to ask" } else { "{item.said_no} of {item.asked} said no" }}"
        else => {
          <div class="row">
            <FindButton row={item.row} request={item.request}/>
            " "
            <CancelButton row={item.row} request={item.request}/>
          </div>
        }
      }
    }
  </data_table.Table>
  <Pager listed={@listed}/>
}

view Wanted(item: OpenRequest) {
  signature: read Signature? =
    item.row.signatures.first_where(it => requests.cover_for(it) == item.request)

  <div class="two-lines">
    if signature is some(covered) and covered.warning is some(warning) {
      <span>"Cover for {covered.name}, as {covered.duty.noun}"</span>
      " "
      if warning.closes_library {
        <small><b class="danger">"Withdrawing would close the library"</b></small>
      } else {
        <small>"Withdrawing wouldn't close the library"</small>
      }
    } else {
      <span>"A {item.request.duty.noun}"</span>
    }
  </div>
}
