// The reasons for refusing a call that more than one file gives.
import ../share/slot { Hours }
import ../share/words

pub const called_off = "That session has been called off."
pub const not_cleared = "That takes someone whom the librarian has cleared for the role."
pub const already_signed = "That name is already on this session, and it's one line each."
pub const not_on_line = "That name is no longer on that line."
pub const no_such_person = "That person is no longer on the list."
pub const has_left = "They've left, so welcome them back first."

pub fn overlaps(other: Hours) -> Text { "That overlaps the session of {words.hours(other)}." }
