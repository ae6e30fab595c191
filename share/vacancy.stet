// A line that the librarian could ring round to fill.
import ./duty { Duty }
import ./request { Request }

// Any role's blank line is one, whether or not anyone has asked for help there. A line with a name
// on it is only one while its request for cover stands.
pub type Vacancy = blank(Duty) | cover(Request)

// The line that this request is about.
pub fn Vacancy.of(request: Request) -> Vacancy {
  if request.cover_for is none { :blank(request.duty) } else { :cover(request) }
}
