// These tests break each rule in `State.rules` on purpose. The mutations never do, so nothing else
// would notice if a rule were weakened or removed.
import ../share/slot { Hours }

const monday = time.Date { year: 2027, month: 3, day: 1 }
const morning = Slot { date: monday, hours: Hours { opens: 600, closes: 780 } }

fn closing_time() -> Moment { monday.start_of_day() + 13h }

// Ann, Bo and Cy are cleared for the desk, and Bo has signed for the morning.
fn sample_state() -> State {
  var sample = State {}
  for id in ["ann", "bo", "cy"] {
    sample.volunteers.put(id, Volunteer { cleared_for: [:desk] })
  }

  sample.sessions.insert(morning, bos_morning())
  sample
}

fn bos_morning() -> Session { Session { ends: closing_time() }.with_signature("bo", :desk) }

// Returns whether the rules let `user_id` make this edit to the sample.
fn is_allowed(
  user_id: Str,
  role: Int = 0,
  early_by: Duration = 1h,
  make_edit: fn(edit State),
) -> Bool {
  before = sample_state()
  var after = copy before, tx = saved_state.fake_tx(user_id, closing_time() - early_by, role)
  make_edit(edit after)
  saved_state.run_rules(before, after, edit tx)
  tx.broken_rule is none
}

const librarian = Role.librarian.rank()

test "only the librarian edits someone else's details" {
  details = Contact { name: "Ann" }
  expect is_allowed("ann", current => current.put_contact("ann", details))
  expect not is_allowed("bo", current => current.put_contact("ann", details))
  expect is_allowed("lib", librarian, current => current.put_contact("ann", details))
}

test "only the librarian clears people" {
  keyholder = Volunteer { cleared_for: [:desk, :keyholder] }
  expect not is_allowed("ann", current => current.volunteers.put("ann", keyholder))
  expect is_allowed("lib", librarian, current => current.volunteers.put("ann", keyholder))
}

test "only the librarian sets the timetable and counts the books" {
  (who, role) = each(("lib", librarian), ("ann", 0))
  edited = each(
    Session { ..bos_morning(), reserved_books: 3 },
    Session { ..bos_morning(), called_off: "Snow" },
  )
  expect is_allowed(who, role, current => current.sessions.put(morning, edited)) == (who == "lib")
  expect is_allowed(who, role, current => current.sessions.remove(morning)) == (who == "lib")
  expect is_allowed(who, role, current => current.door_notices.put(monday, [])) == (who == "lib")
  expect is_allowed(who, role, current => current.usual_week.clear()) == (who == "lib")
  expect is_allowed(who, role, current => current.sheets.put(monday, closing_time()))
    == (who == "lib")
}

test "a session that has ended never changes, and none is added afterwards" {
  expect not is_allowed("lib", librarian, early_by: 0s, current => current.sessions.remove(morning))
  earlier = Session { ends: closing_time() - 2h }
  expect not is_allowed(
    "lib",
    librarian,
    current => current.sessions.put(
      Slot { date: monday, hours: Hours { opens: 540, closes: 660 } },
      earlier,
    ),
  )
}

test "a session ends when its hours say, and not even the librarian moves that" {
  (evening, ends) = (hours_on_monday(18, 20), monday.start_of_day() + each(18h, 20h, 21h))
  expect is_allowed("lib", librarian, current => current.sessions.put(evening, Session { ends }))
    == (ends == monday.start_of_day() + 20h)

  overrunning = Session { ..bos_morning(), ends: closing_time() + 1h }
  expect not may_write("ann", 0, overrunning) and not may_write("lib", librarian, overrunning)
}

fn hours_on_monday(opens: time.Hour, closes: time.Hour) -> Slot {
  Slot { date: monday, hours: Hours { opens: opens * 60, closes: closes * 60 } }
}

fn may_write(user_id: Str, role: Int, session: Session) -> Bool {
  is_allowed(user_id, role, current => current.sessions.put(morning, session))
}

test "a volunteer writes and removes only their own name" {
  (with_ann, blank) = (bos_morning().with_signature("ann", :desk), Session { ends: closing_time() })
  expect may_write("ann", 0, with_ann) and not may_write("bo", 0, with_ann)
  expect may_write("bo", 0, blank) and not may_write("ann", 0, blank)
  expect may_write("lib", librarian, with_ann) and may_write("lib", librarian, blank)
}

test "nobody takes a role that they aren't cleared for, even from the librarian" {
  (id, duty) = each(("ann", Duty.keyholder), ("bo", Duty.trainee), ("stranger", Duty.desk))
  expect not may_write("lib", librarian, bos_morning().with_signature(id, duty))
}

test "nobody signs for a role whose lines are full" {
  crowded = bos_morning().with_signature("ann", :desk).with_signature("cy", :desk)
  expect not may_write("lib", librarian, crowded)
}

test "nobody keeps a coming line in a role that they've lost" {
  expect not is_allowed("lib", librarian, current => current.volunteers.put("bo", Volunteer {}))
  expect not is_allowed("lib", librarian, current => current.volunteers.remove("bo"))
  expect is_allowed("lib", librarian, early_by: 0s, current => current.volunteers.remove("bo"))
}
