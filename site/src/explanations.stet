// What the notice says of a day's sessions that are called off, and the room that needs on paper.
import time
import ../../share/words
import ../../src/notice { Notice }

// `prefix` is blank, or says which hours are closed.
pub data Explanation { prefix: Text, reason: Text }

pub fn Explanation.text(self) -> Text { @prefix + @reason }

pub fn on_day(notice: Notice, date: time.Date) -> List<Explanation> {
  open = notice.open.filter(slot => slot.date == date)
  var found = List<Explanation>()
  for closure in notice.closures.filter(it => it.slot.date == date) {
    // Hours that others have replaced aren't named, since the library is open for some of them.
    is_replaced = open.any(slot => slot.hours.overlaps(closure.slot.hours))
    next = Explanation {
      prefix: if open.is_empty() or is_replaced {
        ""
      } else {
        "Closed {words.hours(closure.slot.hours)}: "
      },
      reason: closure.reason.words().list().join(" "),  // as a page would space it
    }

    if not found.any(it => it.text() == next.text()) { found.push(next) }
  }

  found
}

// How tall it can be on paper, in lines of hours. A reason may not fit beside its prefix.
pub fn Explanation.height(self) -> F64 {
  if @prefix.is_empty() { 0.7 } else { 1.7 }
}

// At least the reason's width, in ems.
pub fn Explanation.width(self) -> F64 {
  var ems = 0.0
  for letter in @reason.chars { ems += room_for(letter) }
  ems
}

fn room_for(letter: Char) -> F64 {
  match letter {
    'm' | 'w' | 'M' | 'W' => 1.1
    'a'..='z' | '0'..='9' | ' ' | ',' | '.' => 0.55
    'A'..='Z' => 0.8

    // The rest of Latin, then Greek and Cyrillic, and then Chinese, Japanese and Korean.
    '!'..='\u{17f}' | '\u{370}'..='\u{45f}' | '\u{3000}'..='\u{d7af}' => 1.1
    else => 1.8
  }
}
