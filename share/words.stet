// Dates and hours as the village writes them, and the sentences that are said in several places.
// The server's messages and the page both use these.
import time
import ./duty { Duty }
import ./slot { Hours, Minute, Slot }

pub const weekday_names: [Str; 7] = [
  "Monday", "Tuesday", "Wednesday", "Thursday", "Friday", "Saturday", "Sunday",
]

pub fn weekday(date: time.Date) -> Str { weekday_names[date.weekday() - 1] }

pub fn day_and_month(date: time.Date) -> Text { "{date.day} {time.month_names[date.month - 1]}" }

pub fn day(date: time.Date) -> Text { "{weekday(date)} {day_and_month(date)}" }

pub fn short_day(date: time.Date) -> Text { "{weekday(date).first_bytes(3)} {date.day}" }

pub fn month(shown: time.YearMonth) -> Text { "{time.month_names[shown.month - 1]} {shown.year}" }

pub fn clock(minute: Minute) -> Text {
  if minute == 12 * 60 { return "noon" }
  hour = (minute / 60 + 11) % 12 + 1
  half = if minute < 12 * 60 { "am" } else { "pm" }
  if minute % 60 == 0 { "{hour}{half}" } else { "{hour}.{(minute % 60).zero_pad(2)}{half}" }
}

pub fn hours(span: Hours) -> Text { "{clock(span.opens)} – {clock(span.closes)}" }

pub fn session(slot: Slot) -> Text { "{day(slot.date)}, {hours(slot.hours)}" }

pub fn listed(names: [Text]) -> Text {
  if names.size < 2 { return names.join("") }
  "{names[..names.size - 1].join(", ")} and {names[names.size - 1]}"
}

pub table books_due(count: Int) -> Text {
  0    => "No reserved books are due"
  1    => "1 reserved book is due"
  else => "{count} reserved books are due"
}

pub fn for_collection(count: Int) -> Text { "{books_due(count)} for collection then." }

pub fn help_wanted(duty: Duty, slot: Slot) -> Text {
  "A {duty.noun} is wanted for {session(slot)}."
}

pub fn thanks_for_signing(slot: Slot) -> Text { "Thank you! You're down for {session(slot)}." }

pub fn thanks_for_opening(slot: Slot) -> Text {
  "Thank you! You've opened the library on {session(slot)}."
}

pub const opens_library = "That opens the library."
pub const closes_library = "This will close the library."

pub const no_request =
  "You have no request for cover. If you can't come, ask for cover or withdraw."

expect clock(0) == "12am" and clock(9 * 60 + 5) == "9.05am" and clock(11 * 60 + 59) == "11.59am"
expect clock(12 * 60) == "noon" and clock(12 * 60 + 30) == "12.30pm" and clock(13 * 60) == "1pm"
expect day(time.Date { year: 2027, month: 3, day: 7 }) == "Sunday 7 March"
expect listed(["Ann"]) == "Ann" and listed(["Ann", "Bo", "Cy"]) == "Ann, Bo and Cy"
