// One row of the form, and what its signatures add up to.
import ../share/duty { Duty }
import ../share/request { Request }

pub type BookCount = Int where 0 <= it <= 999, "Enter a number from 0 to 999."

pub type Reason = Text
  where not it.is_blank() and it.char_count() <= 60, "Give a reason of up to 60 characters."

pub data Session {
  ends: Moment,

  // Each person's role, by their id, in the order that they signed. So nobody can have two.
  lines: Map<Text, Duty> = Map(),

  reserved_books: BookCount = 0,
  called_off: Reason? = none,

  // The sample made up `reserved_books`, and the librarian hasn't saved a count since.
  has_sample_count: Bool = false,

  // In the order that they were made. They only stand until the session ends.
  requests: List<Request> = [],

  // The ids of those who can't do this session. Only they and the librarians may know.
  said_no: Set<Text> = Set(),
}
  // A request is dropped as soon as it isn't needed, so nothing can bring it back. A no goes as
  // soon as its owner has a line.
  where requests.all(request => is_needed(request, lines, called_off))
    and said_no.all(id => not lines.has(id))

fn is_needed(request: Request, lines: Map<Text, Duty>, called_off: Str?) -> Bool {
  called_off is none and match request.cover_for {
    some(id) => lines.get(id) == request.duty
    none => request.duty is not :trainee and not lines.any((_, duty) => duty == request.duty)
  }
}

pub fn Session.could_need(self, request: Request) -> Bool {
  // The rules and the mutations both rely on this, so only this claim would notice a mistake in it.
  claim result
    == (@called_off is none and match request.cover_for {
      some(id) => any holder, duty in @lines { holder == id and duty == request.duty }
      none => request.duty is :keyholder | :desk and @taken(request.duty) == 0
    })

  is_needed(request, @lines, @called_off)
}

pub fn Session.possible_requests(self) -> List<Request> {
  for_cover = @lines.map((id, duty) => Request { duty, cover_for: id })
  (Duty.all.map(duty => Request { duty }) + for_cover).filter(request => @could_need(request))
}

pub fn Session.standing_requests(self, now: Moment) -> List<Request> {
  if @has_ended(now) { [] } else { @requests }
}

pub fn Session.wants_cover(self, id: Str) -> Bool { @requests.any(it => it.cover_for == id) }

pub fn Session.has_ended(self, now: Moment) -> Bool { now >= @ends }

pub fn Session.taken(self, duty: Duty) -> Int { @lines.count((_, other) => other == duty) }

fn Session.has_a(self, duty: Duty) -> Bool { @lines.any((_, taken) => taken == duty) }

pub fn Session.is_open(self) -> Bool {
  claim result
    == (@called_off is none
      and (any _, duty in @lines { duty is :keyholder })
      and (any _, duty in @lines { duty is :desk }))

  // Nobody is left to run the library alone.
  claim if result { @lines.size >= 2 }

  @called_off is none and @has_a(:keyholder) and @has_a(:desk)
}

// The role in which one more signature would open the library, if there is one.
pub fn Session.deciding_duty(self) -> Duty? {
  if @called_off is not none { return none }
  match (@has_a(:keyholder), @has_a(:desk)) {
    (true, false) => :desk
    (false, true) => :keyholder
    else => none
  }
}

// A line is pointed out exactly when a newcomer who signed it would open the library.
pub proof fn deciding_line_opens(session: Session, newcomer: Text, duty: Duty) {
  require not session.lines.has(newcomer)
  claim (session.deciding_duty() == duty)
    == (not session.is_open() and session.with_signature(newcomer, duty).is_open())
  claim if session.deciding_duty() == duty { session.taken(duty) < duty.lines }
}

// The rule on full lines and the code that keeps it both rely on `taken`, so this pins it down.
pub proof fn each_signature_counts(session: Session, newcomer: Text, duty: Duty) {
  require not session.lines.has(newcomer)
  claim session.taken(duty) >= 0
  claim session.with_signature(newcomer, duty).taken(duty) == session.taken(duty) + 1
  claim every other: Duty {
    other == duty or session.with_signature(newcomer, duty).taken(other) == session.taken(other)
  }

  claim if session.lines.is_empty() { session.taken(duty) == 0 }
}

// They take their limits from one table too.
claim Duty.keyholder.lines == 1 and Duty.desk.lines == 2 and Duty.trainee.lines == 1

// Every change of names comes through here, and ends the requests and noes that it has settled.
fn Session.with_lines(self, take lines: Map<Text, Duty>) -> Session {
  requests = @requests.filter(request => is_needed(request, lines, @called_off))
  Session { ..self, lines, requests, said_no: @said_no.filter(id => not lines.has(id)) }
}

pub fn Session.with_no(self, id: Str) -> Session {
  var said_no = copy @said_no
  said_no.add(id)
  Session { ..self, said_no }
}

pub fn Session.with_signature(self, id: Str, duty: Duty) -> Session {
  var lines = copy @lines
  lines[id] = duty
  @with_lines(lines)
}

pub fn Session.without(self, id: Str) -> Session {
  var lines = copy @lines
  lines.retain((other, _) => other != id)
  @with_lines(lines)
}

// They come off first, so that they take the next blank line and push nobody down.
pub fn Session.with_move(self, id: Str, to: Duty) -> Session {
  var lines = copy @lines
  lines.retain((other, _) => other != id)
  lines[id] = to
  @with_lines(lines)
}

// The newcomer is added last, and so moves into the very place that's given up.
pub fn Session.with_cover(self, relieved: Str, id: Str, duty: Duty) -> Session {
  claim if @lines.get(relieved) == duty and not @lines.has(id) {
    result.is_open() == @is_open() and every other: Duty { result.taken(other) == @taken(other) }
  }

  var lines = copy @lines
  lines[id] = duty
  lines.swap_remove(relieved)
  @with_lines(lines)
}

// Takes these people off, if they're down for `lost`. If that's none, any role will do.
pub fn Session.thinned(self, ids: [Text], lost: Duty?) -> Session {
  claim result.is_thinned_from(self, ids, lost)

  var lines = copy @lines
  lines.retain((id, duty) => not (ids.has(id) and (lost is none or lost == duty)))
  @with_lines(lines)
}

pub spec fn Session.is_thinned_from(self, earlier: Session, ids: [Text], lost: Duty?) -> Bool {
  @has_same_plan(earlier)
    and @carries_on(earlier, none)
    and (every id: Text {
      line = earlier.lines.get(id)
      if ids.has(id) and (lost is none or lost == line) {
        not @lines.has(id)
      } else {
        @lines.get(id) == line
      }
    })
    and (every duty: Duty { @taken(duty) <= earlier.taken(duty) })
}

// Whether the two differ in nothing but their signatures, requests and noes.
pub fn Session.has_same_plan(self, other: Session) -> Bool {
  @ends == other.ends
    and @reserved_books == other.reserved_books
    and @called_off == other.called_off
    and @has_sample_count == other.has_sample_count
}

// Whether nobody has asked, cancelled or said no since `earlier`, unless it was `apart_from` for
// themselves. A request may have ended, and a no may have been wiped by a line.
pub fn Session.carries_on(self, earlier: Session, apart_from: Str?) -> Bool {
  @requests.all(it => earlier.requests.has(it) or is_for(it, apart_from))
    and earlier.requests.all(
      it => @requests.has(it) or not @could_need(it) or is_for(it, apart_from)
    )
    and @said_no.all(id => earlier.said_no.has(id) or apart_from == id)
    and earlier.said_no.all(id => @said_no.has(id) or @lines.has(id))
}

fn is_for(request: Request, id: Str?) -> Bool { request.cover_for is some(owner) and id == owner }

// Whether everyone on this session, apart from `id`, has the same line on the other.
pub fn Session.is_within(self, other: Session, apart_from: Str) -> Bool {
  @lines.all((id, duty) => id == apart_from or other.lines.get(id) == duty)
}
