// Sizes the printed notice, so that a week of up to 14 sessions fits on one A4 page.
//
// In print, notice_screen.css gives every height in ems of the hours' type. So this adds up the
// ems, and divides the page's height by them. If you add a line to the notice, or change a height
// in that file, change `frame` or `day_height` to match. Then `stet test --scripts` has
// test/print.py print the tallest weeks, and check the sum against what Chromium drew.
import ./explanations { Explanation }

// The style sheet is given these two, so it can't disagree with the sums.
pub const line_height = 1.1
pub const explanation_size = 0.7  // in ems

// The ems that every week needs. Those in the style sheet come to 13.3, which this rounds up.
//   2.4  the sheet's padding
//   5.3  the header's four lines, which include the sample's warning
//   3.5  the list's margins, and each day's padding and rule
//   2.1  the footer's three lines
const frame = 14.0

// A4 is 770 points tall inside half-inch margins. The style sheet stops the type at 16.2 points,
// and the fullest week, which has 13 sessions called off beside an open one, then takes 735 of
// them.
const page_height = 720.0  // in points

// A4 is 184.6 wide inside those margins, and the sheet has 9 of padding on each side.
const page_width = 165.0  // in millimeters

// How many lines of hours a day is worth. One with no hours still says that it's closed.
pub fn day_height(open_sessions: Int, explanations: [Explanation]) -> F64 {
  F64(max(1, open_sessions)) + explanations.sum(explanation_height)
}

// A prefix gives hours, so it can be as large as those, and its reason may not fit beside it.
fn explanation_height(explanation: Explanation) -> F64 {
  if explanation.prefix.is_empty() { explanation_size } else { 1.0 + explanation_size }
}

// The size in points at which a week of this many lines fits the page.
pub fn type_size(lines: F64) -> F64 { page_height / (frame + line_height * lines) }

// The size in millimeters at which a reason fits on the one line that `explanation_height` gives
// it.
pub fn reason_size(reason: Str) -> F64 {
  var ems = 0.0
  for letter in reason.chars { ems += room_for(letter) }
  page_width / ems
}

// At least a letter's width, in ems. These are estimates, since the reader's font isn't known. Each
// comment has the widest such letter in Liberation Serif Italic, the font that the tests print in.
fn room_for(letter: Char) -> F64 {
  match letter {
    'm' | 'w' | 'M' | 'W' => 1.1                     // 0.83
    'a'..='z' | '0'..='9' | ' ' | ',' | '.' => 0.55  // 0.5
    'A'..='Z' => 0.8                                 // 0.72

    // The rest of Latin, then Greek and Cyrillic, and then Chinese, Japanese and Korean.
    '!'..='\u{17f}' | '\u{370}'..='\u{45f}' | '\u{3000}'..='\u{d7af}' => 1.1  // 1.04, for Щ
    else => 1.8  // 1.74 for ‱, which is the widest that we tried
  }
}
