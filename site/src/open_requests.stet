// The desk's table of requests for cover and help, and how each is getting on.
import fields
import extra/data_table
import ../../share/words
import ../../src/desk { OpenRequest }
import ../../src/roster { Signature }
import ./requests
import ./requests { CancelButton, FindButton }

// What the table sorts by. `position` is the request's place in the list, which is in order of
// time. `id` stays the same when others come and go, so that its dialog stays open.
data Entry { id: Text, position: Int, starts: Moment, books: Int }

Entry is fields.Fields

const columns = [
  data_table.column("starts", "Session"),
  data_table.column("wanted", "Wanted", cell_class: "wrap", has_data: false),
  data_table.column("books", "Reserved books"),
  data_table.column("answers", "Answers", has_data: false),
  data_table.actions_column("Actions", width: 200),
]

pub view OpenRequests(open: List<OpenRequest>) {
  live entries = List.filled_by(open.size, i => Entry {
    id: "{open[i].row.slot} {open[i].request}",
    position: i,
    starts: open[i].row.slot.date.start_of_day() + 1m * open[i].row.slot.hours.opens,
    books: open[i].row.reserved_books,
  })

  live table = data_table.table(@entries, entry => entry.id, columns, default_sort: "starts")

  <data_table.Table table={@table} label="Requests" empty="Nobody is asking for cover or help.">
    view cell(entry, field) {
      item = open.get(entry.position) else return
      match field {
        "starts" => <b>{words.session(item.row.slot)}</b>
        "wanted" => <Wanted item={item}/>
        "books" => "{item.row.reserved_books}"
        "answers" => "{if item.asked == 0 { "Nobody to ask" } else { "{item.said_no} of {item.asked} said no" }}"
        else => {
          <div class="row">
            <FindButton row={item.row} request={item.request}/>
            " "
            <CancelButton row={item.row} request={item.request}/>
          </div>
        }
      }
    }
  </data_table.Table>
  if @table.page_count > 1 { <data_table.Footer table={@table}/> }
}

view Wanted(item: OpenRequest) {
  signature: read Signature? =
    item.row.signatures.first_where(it => requests.cover_for(it) == item.request)

  <div class="two-lines">
    if signature is some(covered) and covered.warning is some(warning) {
      <span>"Cover for {covered.name}, as {covered.duty.noun}"</span>
      " "
      if warning.closes_library {
        <small><b class="danger">"Withdrawing would close the library"</b></small>
      } else {
        <small>"Withdrawing wouldn't close the library"</small>
      }
    } else {
      <span>"A {item.request.duty.noun}"</span>
    }
  </div>
}
