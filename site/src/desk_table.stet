// What the desk's tables share. Each item is about a session, and they sort by time or by books.
import fields
import extra/data_table { Column }
import ../../src/roster { Row }

// What the table sorts by. `position` is the item's place in its list, which is in order of time.
pub data Entry { id: Text, position: Int, starts: Moment, books: Int }

pub Entry is fields.Fields

// `id` has to stay the same when other items come and go, so that the focus and any open dialog
// stay with this one.
pub fn entry_for(row: Row, id: Str, position: Int) -> Entry {
  starts = row.slot.date.start_of_day() + 1m * row.slot.hours.opens
  Entry { id, position, starts, books: row.reserved_books }
}

pub const session_column = data_table.column("starts", "Session")
pub const books_column = data_table.column("books", "Reserved books")

pub helper listing(entries: List<Entry>, columns: [Column]) {
  pub live table = data_table.table(entries, entry => entry.id, columns, default_sort: "starts")
}

pub view Pager(listed: listing) {
  if listed.table.page_count > 1 { <data_table.Footer table={listed.table}/> }
}
