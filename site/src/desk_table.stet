// A table on the desk, in which each item is about a session. It sorts by time or by books.
import fields
import extra/data_table { Column }
import ../../share/slot { Slot }
import ../../share/words

// A table's columns include these two, whose cells are drawn here.
pub const session_column = data_table.column("starts", "Session")
pub const books_column = data_table.column("books", "Reserved books")

// `id` has to stay the same when other items come and go, so that the focus and any open dialog
// stay with this one.
pub data Summary { id: Text, slot: Slot, books: Int }

// What the table sorts by. `position` is the item's place in the list.
data Entry { id: Text, position: Int, starts: Moment, books: Int }

Entry is fields.Fields

// `items` are in order of time, and `other_cell` draws the rest of the columns.
pub view DeskTable<T: Copy + Owned>(
  items: List<T>,
  summarize: fn(T) -> Summary,
  columns: [Column],
  label: Str,
  empty: Str,
  other_cell: view(T, Text),
) {
  live summaries = items.map(item => summarize(item))
  live entries = List.filled_by(@summaries.size, position => {
    Summary { id, slot, books } = @summaries[position]
    Entry { id, position, starts: slot.date.start_of_day() + 1m * slot.hours.opens, books }
  })

  live table = data_table.table(@entries, entry => entry.id, columns, default_sort: "starts")

  <data_table.Table table={@table} label={label} empty={empty}>
    view cell(entry, field) {
      item = items.get(entry.position) else return
      match field {
        "starts" => <b>{words.session(summarize(item).slot)}</b>
        "books" => "{entry.books}"
        else => other_cell(item, field)
      }
    }
  </data_table.Table>
  if @table.page_count > 1 { <data_table.Footer table={@table}/> }
}
