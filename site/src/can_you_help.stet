// The requests that a volunteer is asked to answer.
import ../../share/request { Request }
import ../../share/words
import ../../src/declining
import ../../src/roster { Row }
import ./lines
import ./requests

pub view CanYouHelp(rows: List<Row>) {
  <h2>"Can you help?"</h2>
  if rows.is_empty() {
    <p class="empty">"Nobody is asking for a line that you could take."</p>
  }
  <ul class="list appeals">
    for row in rows key "{row.slot}" {
      for request in row.asked_of_me key "{request}" { <Appeal row={row} request={request}/> }
    }
  </ul>
}

view Appeal(row: Row, request: Request) {
  live when = words.session(row.slot)
  live what = requests.wanted(row, request)
  live why = requests.name_in(row, request).map(name => "Cover for {name}") else "Help wanted"

  fn say_yes() {
    if request.cover_for is none { return await lines.sign(row.slot, request.duty) }
    await requests.take_over(row.slot, request)
  }

  <li>
    <div>
      {@when}
      " "
      <small>"{@why}, as {request.duty.noun} · {words.books_due(row.reserved_books)}"</small>
    </div>
    <span class="row end">
      if row.i_said_no {
        <span class="badge warning">"You said no"</span>
      } else {
        <button
          class="ghost"
          aria-label="I can't do {@when} as {@what}"
          on.click={await Server.declining.say_no(row.slot)}
        >
          "I can't"
        </button>
      }
      " "
      <button aria-label="Say yes as {@what}, {@when}" on.click={await say_yes()}>
        if request.cover_for is none { "Sign" } else { "Take the line" }
      </button>
    </span>
  </li>
}
