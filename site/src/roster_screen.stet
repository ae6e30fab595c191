// The ruled monthly form.
import icons { Icon }
import time
import ../../share/branch
import ../../share/words
import ../../src/roster { Row, Sheet }
import ../../src/sample
import ../../src/timetable
import ./add_session_dialog { AddSessionDialog }
import ./layout { Shell }
import ./session_row { ColumnHeads, SessionRow }

view RosterScreen(month: time.YearMonth? = none) at "/roster" in Shell {
  live sheet = await Server.roster.sheet(month)
  var is_adding = false

  <title>"{words.month(@sheet.month)} roster"</title>
  <div class="row screen-only">
    <MonthLinks sheet={@sheet}/>
    <span class="end"></span>
    if @sheet.is_up and @sheet.may_plan {
      <button on.click={@is_adding = true}><Icon name={icons.plus}/>"Add a session"</button>
    }
    <button class="wide-only" on.click={Window.print()}>
      <Icon name={icons.printer}/>"Print"
    </button>
  </div>
  <article class="sheet paper light">
    <header>
      <hgroup>
        <p class="eyebrow">"{branch.name} · Volunteers' roster"</p>
        <h1>{words.month(@sheet.month)}</h1>
      </hgroup>
      <p class="instructions">
        "Sign one line in any session. We open when it has a keyholder and a desk helper. "
        <span class="screen-only">"To withdraw, press your name."</span>
      </p>
    </header>
    if @sheet.is_up { <Weeks sheet={@sheet}/> } else { <NoSheet sheet={@sheet}/> }
  </article>
  if @is_adding {
    <AddSessionDialog
      first_day={max(@sheet.today, @sheet.month.first_day())}
      on.close={@is_adding = false}
    />
  }
}

view MonthLinks(sheet: Sheet) {
  if sheet.month.plus_months(-1) is some(earlier) {
    <a class="button icon" href="/roster?month={earlier}" aria-label="Previous month">
      <Icon name={icons.chevron_left}/>
    </a>
  }
  if sheet.month.plus_months(1) is some(later) {
    <a class="button icon" href="/roster?month={later}" aria-label="Next month">
      <Icon name={icons.chevron_right}/>
    </a>
  }
  if sheet.month != sheet.today.year_month() {
    <a class="button ghost" href="/roster">"This month"</a>
  }
}

view NoSheet(sheet: Sheet) {
  <div class="empty">
    <p>"There's no sheet up for {words.month(sheet.month)}."</p>
    if sheet.may_plan {
      <button class="primary" on.click={await Server.timetable.put_up(sheet.month)}>
        "Put up the sheet"
      </button>
    }
    if sheet.may_load_sample {
      <p>"Just looking? Try it with twelve invented volunteers and their reservations."</p>
      <button on.click={await Server.sample.load()}>"Load the sample village"</button>
    }
  </div>
}

view Weeks(sheet: Sheet) {
  live mondays = Set.of(sheet.rows.map(row => row.slot.date.monday().day_number()))

  if sheet.rows.is_empty() { <p class="empty">"There are no sessions on this sheet."</p> }
  for number in @mondays key number {
    monday = time.Date.from_day_number(number)
    <Week monday={monday} rows={sheet.rows.filter(row => row.slot.date.monday() == monday)}/>
  }
}

// A week that's over is folded away, so that the sheet begins with lines that can be signed.
view Week(monday: time.Date, rows: List<Row>) {
  <details class="week" open={rows.any(row => not row.has_ended)}>
    <summary>
      <h2>"Week of {words.day_and_month(monday)}"</h2>
      <span>"{rows.count(row => row.is_open)} of {rows.size} stamped Open"</span>
    </summary>
    <ColumnHeads/>
    <ol>
      for row in rows key "{row.slot}" { <SessionRow row={row}/> }
    </ol>
  </details>
}
