// The public hours, laid out as the sheet that's printed for the door.
import icons { Icon }
import time
import ../../share/branch
import ../../share/words
import ../../src/account
import ../../src/notice { Notice, Opening }
import ./door_status { DoorQuestion, DoorStatus }
import ./explanations
import ./layout { Shell }
import ./notice_fit

const sample_warning = "Sample hours: these aren't the library's real opening times."

view NoticeScreen(week: time.Date? = none) at "/" in Shell {
  live notice = await Server.notice.week(week)
  live opening = await Server.notice.next_opening()
  live me = await Server.account.me()
  live is_librarian = @me?.is_librarian == true
  var printed: Notice? = none

  <title>"Opening hours · {branch.name}"</title>
  <div class="notice-page stack">
    if @notice.is_sample { <p class="alert warning screen-only">{sample_warning}</p> }
    <NextOpening opening={@opening}/>
    <div class="row screen-only">
      <WeekLinks notice={@notice}/>
      <button
        class="end"
        on.click={
          @printed = @notice
          Window.print()
        }
      >
        <Icon name={icons.printer}/>"Print"
      </button>
    </div>
    if @is_librarian and @printed is some(printed) {
      <DoorQuestion printed={printed} on.answer={@printed = none}/>
    } else if @is_librarian {
      <DoorStatus day={@notice.monday}/>
    }
    <DoorNotice notice={@notice}/>
  </div>
}

view NextOpening(opening: Opening) {
  <p class="next-opening status screen-only" class.success={opening is :now(_, _)}>
    match opening {
      :now(_, until) => "We're open now, until {words.clock(until)}."
      :later(slot) => "We next open on {words.session(slot)}."
      :none_planned => "We have no opening arranged just now."
    }
  </p>
}

view WeekLinks(notice: Notice) {
  if notice.monday.plus_days(-7) is some(earlier) {
    <a class="button icon" href="/?week={earlier}" aria-label="Previous week">
      <Icon name={icons.chevron_left}/>
    </a>
  }
  if notice.monday.plus_days(7) is some(later) {
    <a class="button icon" href="/?week={later}" aria-label="Next week">
      <Icon name={icons.chevron_right}/>
    </a>
  }
  if notice.monday != notice.today.monday() { <a class="button ghost" href="/">"This week"</a> }
}

// Each line here takes room on paper, so notice_fit.stet has to count any that you add.
view DoorNotice(notice: Notice) {
  live sunday = notice.monday.plus_days(6) else notice.monday
  live days = notice.monday.through(@sunday)
  live lines = @days.sum(date => {
    open_sessions = notice.open.count(slot => slot.date == date)
    notice_fit.day_height(open_sessions, explanations.on_day(notice, date))
  })

  <article
    class="notice paper light"
    style.--type-size="{notice_fit.type_size(@lines)}pt"
    style.--line-height={notice_fit.line_height}
    style.--explanation-size="{notice_fit.explanation_size}em"
  >
    <header>
      <p class="eyebrow">{branch.name}</p>
      <h1>"Opening hours"</h1>
      <p>"{words.day(notice.monday)} to {words.day(@sunday)} {@sunday.year}"</p>
      if notice.is_sample { <p class="sample-warning">{sample_warning}</p> }
    </header>
    <dl>
      for date in @days key date.day { <Day notice={notice} date={date}/> }
    </dl>
    <footer>
      if @days.all(date => notice.unarranged.has(date)) {
        <p>"The hours for this week haven't been arranged yet."</p>
      } else {
        <p>"We open whenever enough volunteers can come, so hours may change."</p>
      }
      <p>{branch.address}</p>
      <p>"Correct on {words.day(notice.today)}"</p>
    </footer>
  </article>
}

view Day(notice: Notice, date: time.Date) {
  live open = notice.open.filter(slot => slot.date == date)

  <div
    class="notice-day"
    class.is-open={not @open.is_empty()}
    aria-current={if date == notice.today { "date" }}
  >
    <dt><b>{words.weekday(date)}</b> " " <span>{words.day_and_month(date)}</span></dt>
    <dd>
      for slot in @open key slot.hours.opens { <p>{words.hours(slot.hours)}</p> }
      if @open.is_empty() {
        <p>
          if notice.unarranged.has(date) { "Not arranged yet" } else { "Closed" }
        </p>
      }
      for line in explanations.on_day(notice, date) key line.text() {
        <small>
          if not line.prefix.is_empty() { <span class="closed-hours">{line.prefix}</span> }
          <span class="reason" style.--reason-size="{notice_fit.reason_size(line.reason)}mm">
            {line.reason}
          </span>
        </small>
      }
    </dd>
  </div>
}
