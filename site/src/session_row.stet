// One session's row on the form: when it is, its four lines, its reserved books and its stamp.
import ../../share/duty { Duty }
import ../../share/vacancy { Vacancy }
import ../../share/words
import ../../src/roster { Row }
import ./lines { BlankLine, SignedLine }
import ./requests
import ./requests { RequestNote }
import ./session_controls { BooksButton, SessionMenu }
import ./stamp { Stamp }

// Each line has a label of its own for screen readers and phones.
pub view ColumnHeads() {
  <div class="session heads" aria-hidden="true">
    <div class="margin">"Session"</div>
    for duty in Duty.all key duty {
      for line in 0..duty.lines key line { <div class="line">{duty.title}</div> }
    }
    <div class="books">"Reserved books"</div>
    <div class="verdict"></div>
  </div>
}

pub view SessionRow(row: Row) {
  <li
    class="session"
    class.has-ended={row.has_ended}
    class.is-called-off={row.called_off is not none}
    aria-label={words.session(row.slot)}
  >
    <div class="margin">
      <div class="when">
        <b>{words.short_day(row.slot.date)}</b> " " <span>{words.hours(row.slot.hours)}</span>
      </div>
      if row.may_manage { <SessionMenu row={row}/> }
    </div>
    for duty in Duty.all key duty { <Lines row={row} duty={duty}/> }
    <div class="books" class.is-none={row.reserved_books == 0}>
      <span class="label">"Reserved books"</span> " "
      <span class="count">
        if row.may_manage { <BooksButton row={row}/> } else { "{row.reserved_books}" }
      </span>
    </div>
    <div class="verdict"><Stamp row={row}/></div>
  </li>
}

// A name keeps its view when it moves up a line, so that a dialog about it stays open.
view Lines(row: Row, duty: Duty) {
  live signatures = row.signatures.filter(signature => signature.duty == duty)
  live for_help = row.requests.first_where(request => Vacancy.of(request) == :blank(duty))

  for signature in @signatures {
    <Line duty={duty}>
      <SignedLine row={row} signature={signature}/>
      " "
      <RequestNote row={row} request={requests.cover_for(signature)} is_mine={signature.is_mine}/>
    </Line>
  }
  for line in @signatures.size..duty.lines key line {
    <Line duty={duty}>
      if line == @signatures.size {
        <BlankLine row={row} duty={duty}/>
        " "
        if @for_help is some(request) { <RequestNote row={row} request={request}/> }
      }
    </Line>
  }
}

view Line(duty: Duty, children: view()) {
  <div class="line">
    <span class="label">{duty.title}</span> " " <div class="entry">children()</div>
  </div>
}
