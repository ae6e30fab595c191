// The librarian's first stop: which sessions are in doubt, and how many readers that affects.
import icons { Icon }
import widgets/dialog
import ../../share/words
import ../../src/desk { Fortnight }
import ../../src/people
import ../../src/sample
import ../../src/timetable
import ./closed_sessions { ClosedSessions }
import ./door_status { DoorStatus }
import ./layout { Shell }
import ./open_requests { OpenRequests }
import ./usual_week { UsualWeek }

view DeskScreen() at "/desk" in Shell {
  live fortnight = await Server.desk.fortnight()
  live everyone = await Server.people.list()
  live usual = await Server.timetable.usual()

  <title>"Librarian's desk"</title>
  <header>
    <hgroup>
      <h1>"Librarian's desk"</h1><p>"The two weeks from {words.day(@fortnight.today)}"</p>
    </hgroup>
  </header>
  <Figures fortnight={@fortnight}/>
  <Reminders
    fortnight={@fortnight}
    newcomers={@everyone.count(person => person.standing is :waiting)}
  />
  <section class="requests">
    <h2>"Cover and help wanted"</h2>
    <OpenRequests open={@fortnight.requests}/>
  </section>
  <section>
    <h2>"Closed, as things stand"</h2>
    <ClosedSessions rows={@fortnight.closed}/>
  </section>
  <section><UsualWeek sessions={@usual}/></section>
}

view Figures(fortnight: Fortnight) {
  live one_short = fortnight.closed.count(row => row.deciding_duty is not none)
  live stranded = fortnight.closed.sum(row => Int(row.reserved_books))

  <dl class="stats">
    <div><dt>"Stamped Open"</dt><dd>"{fortnight.open} of {fortnight.planned}"</dd></div>
    <div><dt>"One signature short"</dt><dd>"{@one_short}"</dd></div>
    <div><dt>"Reserved books held up"</dt><dd>"{@stranded}"</dd></div>
  </dl>
}

view Reminders(fortnight: Fortnight, newcomers: Int) {
  <div class="stack" style.gap="0.5rem">
    for monday in fortnight.door_weeks key monday.day_number() {
      <DoorStatus day={monday}><a href="/?week={monday}">"Print the notice"</a></DoorStatus>
    }
    if fortnight.missing_sheet is some(month) {
      <div class="alert reminder warning">
        <Icon name={icons.clipboard_pen_line}/>
        <div><p>"The sheet for {words.month(month)} isn't up yet."</p></div>
        <a href="/roster?month={month}">"Put it up"</a>
      </div>
    }
    if newcomers > 0 {
      <div class="alert reminder">
        <Icon name={icons.user_plus}/>
        <div>
          <p>"{newcomers.with_noun("person is", "people are")} waiting to be cleared."</p>
        </div>
        <a href="/people">"See who"</a>
      </div>
    }
    if fortnight.has_sample { <SampleReminder/> }
  </div>
}

view SampleReminder() {
  action remove() {
    skip if running

    detail = "Its names come off every coming session, which may close them. The sheets stay up."
    if await dialog.confirm(
      "Remove the sample village?",
      detail: detail,
      accept: "Remove",
      is_destructive: true,
    ) {
      await Server.sample.remove()
    }
  }

  <div class="alert reminder">
    <Icon name={icons.flask_conical}/>
    <div>
      <p>"The sample village is loaded, so the public notice counts invented volunteers."</p>
    </div>
    <button class="link" on.click={remove()}>"Remove the sample"</button>
  </div>
}
