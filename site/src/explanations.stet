// What the notice says of a day's sessions that are called off.
import time
import ../../share/words
import ../../src/notice { Notice }

// `prefix` is blank, or says which hours are closed.
pub data Explanation { prefix: Text, reason: Text }

pub fn Explanation.text(self) -> Text { @prefix + @reason }

pub fn on_day(notice: Notice, date: time.Date) -> List<Explanation> {
  open = notice.open.filter(slot => slot.date == date)
  var found = List<Explanation>()
  for closure in notice.closures.filter(it => it.slot.date == date) {
    // Hours that others have replaced aren't named, since the library is open for some of them.
    is_replaced = open.any(slot => slot.hours.overlaps(closure.slot.hours))
    next = Explanation {
      prefix: if open.is_empty() or is_replaced {
        ""
      } else {
        "Closed {words.hours(closure.slot.hours)}: "
      },
      reason: closure.reason.words().list().join(" "),  // as a page would space it
    }

    if not found.any(it => it.text() == next.text()) { found.push(next) }
  }

  found
}
