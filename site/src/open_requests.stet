// The desk's table of requests for cover and help, and how each is getting on.
import extra/data_table
import ../../src/desk { OpenRequest }
import ../../src/roster { Signature }
import ./desk_table { DeskTable, Summary }
import ./requests
import ./requests { CancelButton, FindButton }

const columns = [
  desk_table.session_column,
  data_table.column("wanted", "Wanted", cell_class: "wrap", has_data: false),
  desk_table.books_column,
  data_table.column("answers", "Answers", has_data: false),
  data_table.actions_column("Actions", width: 200),
]

fn summarize(item: OpenRequest) -> Summary {
  slot = item.row.slot
  Summary { id: "{slot} {item.request}", slot, books: item.row.reserved_books }
}

pub view OpenRequests(open: List<OpenRequest>) {
  <DeskTable
    items={open}
    summarize={summarize}
    columns={columns}
    label="Requests"
    empty="Nobody is asking for cover or help."
  >
    view other_cell(item, field) {
      match field {
        "wanted" => <Wanted item={item}/>
        "answers" => "{if item.asked == 0 { "Nobody to ask" } else { "{item.said_no} of {item.asked} said no" }}"
        else => {
          <div class="row">
            <FindButton row={item.row} request={item.request}/>
            " "
            <CancelButton row={item.row} request={item.request}/>
          </div>
        }
      }
    }
  </DeskTable>
}

view Wanted(item: OpenRequest) {
  signature: read Signature? =
    item.row.signatures.first_where(it => requests.cover_for(it) == item.request)

  <div class="two-lines">
    if signature is some(covered) and covered.warning is some(warning) {
      <span>"Cover for {covered.name}, as {covered.duty.noun}"</span>
      " "
      if warning.closes_library {
        <small><b class="danger">"Withdrawing would close the library"</b></small>
      } else {
        <small>"Withdrawing wouldn't close the library"</small>
      }
    } else {
      <span>"A {item.request.duty.noun}"</span>
    }
  </div>
}
