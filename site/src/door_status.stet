// Tells the librarian whether the paper on the door still agrees with the roster.
import icons { Icon }
import time
import ../../share/words
import ../../src/door
import ../../src/notice { Notice }

pub view DoorStatus(day: time.Date, children: view()) {
  live check = Server.door.compare(day)

  found = @check else return
  paper = "The notice for the week of {words.day_and_month(day.monday())}"
  is_wrong = not found.now_closed.is_empty() or not found.now_open.is_empty()

  <div
    class="alert reminder door screen-only"
    class.danger={is_wrong}
    class.success={found.is_posted and not is_wrong}
  >
    <Icon name={icons.door_closed}/>
    <div>
      if not found.is_posted {
        <p>"{paper} isn't on the door yet."</p>
      } else if is_wrong {
        <p><b>"{paper} is on the door, but out of date."</b></p>
        for slot in found.now_closed key "{slot}" { <p>"{words.session(slot)} is now closed."</p> }
        for slot in found.now_open key "{slot}" { <p>"{words.session(slot)} is now open."</p> }
      } else {
        <p>"{paper} is on the door, and agrees with the roster."</p>
      }
    </div>
    if is_wrong or not found.is_posted { children() }
  </div>
}

// This isn't a dialog, since a phone may still be printing, and would print that instead.
pub view DoorQuestion(printed: Notice, on.answer) {
  <div class="alert reminder warning screen-only" role="status">
    <Icon name={icons.door_closed}/>
    <div>"Is that copy going on the door? We'll tell you if it goes out of date."</div>
    <button
      class="small primary"
      on.click={
        await Server.door.post(printed.monday, printed.open)
        on.answer()
      }
    >
      "It's on the door"
    </button>
    <button class="small" on.click={on.answer()}>"No"</button>
  </div>
}
