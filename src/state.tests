// These tests break each rule in `State.rules` on purpose. The mutations never do, so nothing else
// would notice if a rule were weakened or removed. Each names the rule that it expects to break,
// since another might refuse the same edit.
import ../share/slot { Hours }

const monday = time.Date { year: 2027, month: 3, day: 1 }
const morning = on_monday(10, 13)
const afternoon = on_monday(14, 17)

fn on_monday(opens: time.Hour, closes: time.Hour) -> Slot {
  Slot { date: monday, hours: Hours { opens: opens * 60, closes: closes * 60 } }
}

fn closing_time() -> Moment { monday.start_of_day() + 13h }

// Ann, Bo and Cy are cleared for the desk. Bo has signed for the morning, and the afternoon is
// blank. Di has no role, but is on a line that's past, and Una has neither.
fn sample_state() -> State {
  var sample = State {}
  for id in ["ann", "bo", "cy"] {
    sample.put_contact(id, Contact { name: id })
    sample.volunteers.put(id, Volunteer { cleared_for: [:desk] })
  }

  for id in ["di", "una"] { sample.put_contact(id, Contact { name: id }) }
  early = Session { ends: closing_time() - 5h }
  sample.sessions.insert(on_monday(7, 8), early.with_signature("di", :desk))
  sample.sessions.insert(morning, bos_morning())
  sample.sessions.insert(afternoon, Session { ends: closing_time() + 4h })
  sample
}

fn blank_morning() -> Session { Session { ends: closing_time() } }

fn bos_morning() -> Session { blank_morning().with_signature("bo", :desk) }

const allowed = "allowed"

// Returns the first rule that `who` would break by making this edit to the sample. The librarian is
// "lib".
fn verdict(who: Str, early_by: Duration = 1h, make_edit: fn(edit State)) -> Text {
  verdict_from(sample_state(), who, early_by, make_edit)
}

fn verdict_from(before: State, who: Str, early_by: Duration, make_edit: fn(edit State)) -> Text {
  role = if who == "lib" { Role.librarian } else { Role.volunteer }
  var after = copy before, tx = saved_state.fake_tx(who, closing_time() - early_by, role.rank())
  make_edit(edit after)
  saved_state.run_rules(before, after, edit tx)
  tx.broken_rule.map(broken => Text(broken.text())) else allowed
}

fn on_writing(who: Str, session: Session) -> Text {
  verdict(who, current => current.sessions.put(morning, session))
}

test "only the librarian edits someone else's details" {
  (who, expected) = each(
    ("ann", allowed),
    ("lib", allowed),
    ("bo", "only the librarian edits someone else's details"),
  )
  with_phone = Contact { name: "ann", phone: "01632 960001" }
  expect verdict(who, current => current.put_contact("ann", with_phone)) == expected
}

test "only the librarian renames someone who has a role or a line" {
  rule = "only the librarian renames someone who has a role or a line"
  (id, own_verdict) = each(("ann", rule), ("bo", rule), ("di", rule), ("una", allowed))
  expect [id, "lib"].map(who => verdict(who, current => current.put_contact(id, Contact {
    name: "Rosa",
  }))) == [own_verdict, allowed]
}

test "only the librarian clears people" {
  (who, expected) = each(("lib", allowed), ("ann", "only the librarian clears people"))
  keyholder = Volunteer { cleared_for: [:desk, :keyholder] }
  expect verdict(who, current => current.volunteers.put("ann", keyholder)) == expected
}

test "only the librarian sets the timetable and counts the books" {
  (who, expected) =
    each(("lib", allowed), ("ann", "only the librarian sets the timetable and counts the books"))
  expect on_writing(who, Session { ..bos_morning(), reserved_books: 3 }) == expected
  expect on_writing(who, Session { ..bos_morning(), called_off: "Snow" }) == expected
  expect verdict(who, current => current.sessions.remove(afternoon)) == expected
  expect verdict(who, current => current.door_notices.put(monday, [])) == expected
  expect verdict(who, current => current.usual_week.clear()) == expected
  expect verdict(who, current => current.sheets.put(monday, closing_time())) == expected
}

test "a session that has ended never changes, and none is added afterwards" {
  rule = "a session that has ended never changes"
  expect verdict("lib", early_by: 0s, current => current.sessions.remove(morning)) == rule
  expect verdict("bo", early_by: 0s, current => current.sessions.put(morning, blank_morning()))
    == rule
  earlier = Session { ends: closing_time() - 2h }
  expect verdict("lib", current => current.sessions.put(on_monday(9, 11), earlier)) == rule
}

test "a session ends when its hours say, and not even the librarian moves that" {
  rule = "a session ends when its hours say"
  (hours, expected) = each((18h, rule), (20h, allowed), (21h, rule))
  evening = Session { ends: monday.start_of_day() + hours }
  expect verdict("lib", current => current.sessions.put(on_monday(18, 20), evening)) == expected

  overrunning = Session { ..bos_morning(), ends: closing_time() + 1h }
  expect on_writing("lib", overrunning) == rule
  expect on_writing("ann", overrunning)
    == "only the librarian sets the timetable and counts the books"
}

const own_name_rule = "a volunteer writes and removes only their own name, unless they're the cover"

const one_name_rule =
  "names come and go one at a time, and stay through any other change to a session"

test "a volunteer writes and removes only their own name" {
  rule = own_name_rule
  (with_ann, blank) = (bos_morning().with_signature("ann", :desk), blank_morning())
  expect ["ann", "bo", "lib"].map(who => on_writing(who, with_ann)) == [allowed, rule, allowed]
  expect ["ann", "bo", "lib"].map(who => on_writing(who, blank)) == [rule, allowed, allowed]
}

test "not even the librarian loses a name in passing" {
  rule = one_name_rule
  edited = each(
    blank_morning().with_signature("ann", :desk),
    Session { ..blank_morning(), called_off: "Snow" },
    Session { ..blank_morning(), reserved_books: 3 },
  )
  expect on_writing("lib", edited) == rule
  expect verdict("lib", current => current.sessions.remove(morning)) == rule

  // A line that goes with its role doesn't count.
  with_role = verdict("lib", current => {
    current.volunteers.put("bo", Volunteer {})
    current.sessions.put(morning, edited)
  })

  expect with_role == allowed
}

const bos_cover = Request { duty: :desk, cover_for: "bo" }

// Returns the first rule that `who` would break by changing the morning from one to the other.
fn on_changing(who: Str, earlier: Session, later: Session) -> Text {
  var before = sample_state()
  for id in ["ann", "di"] {
    before.volunteers.put(id, Volunteer { cleared_for: [:desk, :trainee] })
  }

  before.sessions.put(morning, earlier)
  verdict_from(before, who, 1h, current => current.sessions.put(morning, later))
}

test "a name only gives way to cover that it asked for, who takes just that line" {
  asking = Session { ..bos_morning().with_signature("cy", :desk), requests: [bos_cover] }
  covered = asking.with_cover("bo", "ann", :desk)
  expect ["ann", "lib", "bo", "cy"].map(who => on_changing(who, asking, covered))
    == [allowed, allowed, own_name_rule, own_name_rule]

  (earlier, later) = each(
    (Session { ..asking, requests: [] }, covered),
    (asking, asking.with_cover("cy", "ann", :desk)),
    (asking, asking.with_cover("bo", "ann", :trainee)),
    (asking, covered.without("cy")),
    (asking, covered.with_signature("di", :trainee)),
  )
  expect ["ann", "lib"].map(who => on_changing(who, earlier, later))
    == [own_name_rule, one_name_rule]
  expect on_changing("ann", asking, asking.without("bo")) == own_name_rule
  expect on_changing("lib", asking, Session { ..covered, reserved_books: 3 }) == one_name_rule
  expect on_changing("una", asking, asking.with_cover("bo", "una", :desk))
    == "nobody takes a role that they aren't cleared for"
}

test "a volunteer asks for cover, cancels and says no only for themselves" {
  rule = "a volunteer asks for cover, cancels and says no only for themselves"
  (plain, everyone) = (bos_morning(), ["ann", "bo", "lib"])
  for (request, expected) in [
    (bos_cover, [rule, allowed, allowed]),
    (Request { duty: :keyholder }, [rule, rule, allowed]),
  ] {
    asking = Session { ..plain, requests: [request] }
    expect everyone.map(who => on_changing(who, plain, asking)) == expected.map(it => Text(it))
    expect everyone.map(who => on_changing(who, asking, plain)) == expected.map(it => Text(it))
  }

  expect everyone.map(who => on_changing(who, plain, plain.with_no("ann")))
    == [allowed, rule, allowed]
  expect on_changing("bo", plain.with_no("ann"), plain) == rule
}

test "not even the librarian makes or loses a request or a no in passing" {
  rule = "asking, cancelling and saying no are never part of another change to a session"
  plain = bos_morning()
  marked = each(Session { ..plain, requests: [bos_cover] }, plain.with_no("cy"))
  expect on_changing("lib", marked, marked.with_signature("ann", :desk)) == allowed
  expect on_changing("lib", marked, plain.with_signature("ann", :desk)) == rule
  expect on_changing("lib", plain, marked.with_signature("ann", :desk)) == rule
  expect on_changing("lib", Session { ..plain, called_off: "Snow" }, marked) == rule

  evening = Session { ..marked, ends: closing_time() + 7h }
  expect verdict("lib", current => current.sessions.put(on_monday(18, 20), evening)) == rule
}

test "nobody takes a role that they aren't cleared for, even from the librarian" {
  (id, duty) = each(("ann", Duty.keyholder), ("bo", Duty.trainee), ("stranger", Duty.desk))
  expect on_writing("lib", bos_morning().with_signature(id, duty))
    == "nobody takes a role that they aren't cleared for"
}

test "nobody signs for a role whose lines are full" {
  crowded = bos_morning().with_signature("ann", :desk).with_signature("cy", :desk)
  expect on_writing("lib", crowded) == "nobody signs for a role whose lines are full"
}

test "nobody keeps a coming line in a role that they've lost" {
  rule = "nobody keeps a coming line in a role that they've lost"
  expect verdict("lib", current => current.volunteers.put("bo", Volunteer {})) == rule
  expect verdict("lib", current => current.volunteers.remove("bo")) == rule
  expect verdict("lib", early_by: 0s, current => current.volunteers.remove("bo")) == allowed
}

test "everyone who is cleared or has a line has a contact, which is saved under their id" {
  expect verdict("lib", current => current.volunteers.put("stranger", Volunteer {}))
    == "every volunteer and every name on a line has a contact"
  expect verdict("lib", current => current.contacts.put("ann", Private("bo", Contact {
    name: "Bo",
  }))) == "a contact is saved under its owner's id"

  rule = "a contact that's in use isn't removed"
  expect verdict("lib", current => current.contacts.remove("ann")) == rule

  // Bo's name is on a session that's over, where it has to stay.
  (id, expected) = each(("ann", allowed), ("bo", rule))
  forgetting = verdict("lib", early_by: 0s, current => {
    current.volunteers.remove(id)
    current.contacts.remove(id)
  })

  expect forgetting == expected
}

test "sessions that are going ahead don't overlap, but can follow straight on" {
  rule = "sessions that are going ahead don't overlap"
  (opens, closes, expected) =
    each((13, 14, allowed), (12, 14, rule), (13, 15, rule), (15, 16, rule), (13, 18, rule))
  (slot, ends) = (on_monday(opens, closes), monday.start_of_day() + 1h * closes)
  expect verdict("lib", current => current.sessions.put(slot, Session { ends })) == expected
  expect verdict("lib", current => current.sessions.put(slot, Session { ends, called_off: "Snow" }))
    == allowed
}
