// The pattern that new sheets are ruled from.
import icons { Icon }
import widgets/dialog
import ../../share/words
import ../../src/timetable { Usual }
import ./add_session_dialog { HoursFields }

pub view UsualWeek(sessions: List<Usual>) {
  var is_adding = false

  <header>
    <hgroup>
      <h2>"The usual week"</h2>
      <p>"Each new sheet is ruled from this. Sheets that are already up stay as they are."</p>
    </hgroup>
    <button on.click={@is_adding = true}><Icon name={icons.plus}/>"Add usual hours"</button>
  </header>
  <dl class="usual-week">
    for weekday in 1..=7 key weekday {
      <Day
        name={words.weekday_names[weekday - 1]}
        sessions={sessions.filter(it => it.weekday == weekday)}
      />
    }
  </dl>
  if @is_adding { <AddDialog on.close={@is_adding = false}/> }
}

view Day(name: Str, sessions: List<Usual>) {
  <div>
    <dt>{name}</dt>
    if sessions.is_empty() { <dd class="muted">"Closed"</dd> }
    for usual in sessions key usual.hours.opens {
      <dd>
        {words.hours(usual.hours)}
        <button
          class="ghost icon small"
          aria-label="Drop {name}s, {words.hours(usual.hours)}"
          on.click={await Server.timetable.drop_usual(usual)}
        >
          <Icon name={icons.x}/>
        </button>
      </dd>
    }
  </div>
}

view AddDialog(on.close) {
  <dialog.Dialog aria-label="Add usual hours" on.close={on.close()}>
    <form
      on.submit={
        await Server.timetable.add_usual(form)
        on.close()
      }
    >
      <h2>"Add usual hours"</h2>
      <label>
        "Day"
        <select name="weekday">
          for i, name in words.weekday_names key i { <option value="{i + 1}">{name}</option> }
        </select>
      </label>
      <HoursFields/>
      <footer>
        <button class="primary">"Add"</button>
        <button type="button" on.click={on.close()}>"Cancel"</button>
      </footer>
    </form>
  </dialog.Dialog>
}
