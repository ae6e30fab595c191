// When a session is, by the branch's own calendar and clock.
import json { Json }
import time

// A time of day, in minutes since midnight.
pub type Minute = Int where 0 <= it < 24 * 60

pub data Hours { opens: Minute, closes: Minute } where opens < closes

pub Hours is Ordered, Json

pub fn Hours.overlaps(self, other: Hours) -> Bool {
  @opens < other.closes and other.opens < @closes
}

// A session's identity. Its hours are part of that, so they can't change under the names on it.
pub data Slot { date: time.Date, hours: Hours }

pub Slot is Ordered, Json
