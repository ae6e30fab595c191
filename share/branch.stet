// The branch that this roster is for. It's made up.

pub const name = "Ashby Fold Library"
pub const address = "The Old School, Church Lane"
pub const time_zone = "Europe/London"
