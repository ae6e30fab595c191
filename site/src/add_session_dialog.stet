// A session outside the usual week, such as an author's evening.
import time
import widgets/dialog
import ../../src/planning
import ./layout { Field }

pub view AddSessionDialog(first_day: time.Date, on.close) {
  <dialog.Dialog aria-label="Add a session" on.close={on.close()}>
    // allow(unchecked-edit): The date and the hours are only suggestions.
    <form
      on.submit={
        await Server.planning.add(form)
        on.close()
      }
    >
      <h2>"Add a session"</h2>
      <Field label="Date" name="date" type="date" value="{first_day}" required/>
      <HoursFields/>
      <footer>
        <button class="primary">"Add"</button>
        <button type="button" on.click={on.close()}>"Cancel"</button>
      </footer>
    </form>
  </dialog.Dialog>
}

pub view HoursFields() {
  <div class="pair">
    <Field label="Opens" name="opens" type="time" value="10:00" required/>
    <Field label="Closes" name="closes" type="time" value="13:00" required/>
  </div>
}
