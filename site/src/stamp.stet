// What a session's signatures add up to.
import ../../src/roster { Row }

pub view Stamp(row: Row) {
  if row.is_open {
    // No two neighbors lean quite the same way, as if they'd been stamped by hand.
    lean = (row.slot.date.day * 5 + row.slot.hours.opens / 60) % 9 - 6
    <span class="stamp open" style.rotate="{lean}deg">"Open"</span>
  } else if row.called_off is some(reason) {
    <span class="called-off">
      <span class="stamp">"Called off"</span> " " <small>{reason}</small>
    </span>
  } else if row.has_ended {
    <span class="pencil">"Stayed closed"</span>
  } else if row.deciding_duty is some(duty) {
    <span class="pencil urgent">"Needs a {duty.noun}"</span>
  } else {
    <span class="pencil">"Needs two people"</span>
  }
}
