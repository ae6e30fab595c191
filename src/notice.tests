import calls { Seen }
import test_tabs { BrowserTab, css, open_tab }
import server/scenarios
import ../share/slot { Hours }
import ../share/words
import ./main { play }
import ./planning { Reason }
import ./signing
import ./timetable
import ./helpers/accounts { signed_in }
import ./helpers/calendar { at, closes_at, in_march, oclock, opens_at, tuesday, wait_until }
import ./helpers/sheet { put_up_march, signed_up }

test "a visitor sees this week, and can turn to the next" with scenarios, test_tabs {
  play(() => {
    tab = open_tab("/")
    expect tab.is_visible("Monday 1 March to Sunday 7 March 2027")
    expect tab.is_visible("The hours for this week haven't been arranged yet.")
    tab.click("Next week")
    expect tab.is_visible("Monday 8 March to Sunday 14 March 2027")
    tab.click("This week")
    expect tab.texts(css(".notice-day[aria-current] dt")) == ["Monday 1 March"]
  })
}

test "a visitor is told whether the library is open now, or when it next is"
    with scenarios, test_tabs {
  (moment, answer) = each(
    (in_march(1, 10), "We next open on Tuesday 2 March, 10am – 1pm."),
    (opens_at(tuesday), "We're open now, until 1pm."),
    (closes_at(tuesday), "We next open on Monday 8 March, 2pm – 5pm."),
    (closes_at(at(8, 14)), "We have no opening arranged just now."),
  )
  play(() => {
    _ = put_up_march()
    _ = signed_up("Kit", :keyholder, [at(1, 14), tuesday, at(8, 14)])
    _ = signed_up("Dee", :desk, [tuesday, at(8, 14)])
    wait_until(moment)
    expect open_tab("/").texts(css(".next-opening")) == [answer]
  })
}

test "a visitor isn't sent to a session that's called off, though it has its two names"
    with scenarios, test_tabs {
  play(() => {
    (librarian, slots) = (put_up_march(), [tuesday, at(3, 10)])
    _ = (signed_up("Kit", :keyholder, slots), signed_up("Dee", :desk, slots))
    librarian.send(Server.planning.call_off(tuesday, "Snow"))
    if each(false, true) { wait_until(opens_at(tuesday) + 1h) }
    expect open_tab("/").texts(css(".next-opening"))
      == ["We next open on Wednesday 3 March, 10am – 1pm."]
  })
}

test "a week runs from Monday to Sunday, and a day can open twice" with scenarios, test_tabs {
  play(() => {
    librarian = put_up_march()
    librarian.send(Server.planning.add(at(7, 10).date, oclock(10), oclock(13)))
    librarian.send(Server.planning.add(tuesday.date, oclock(18), oclock(21)))
    librarian.send(Server.planning.call_off(at(2, 18), "No heating"))
    slots = [tuesday, at(2, 14), at(7, 10), at(8, 14)]
    _ = (signed_up("Kit", :keyholder, slots), signed_up("Dee", :desk, slots))
    tab = open_tab("/?week=2027-03-07")
    expect tab.texts(css(".notice-day dd")) == [
      "Closed",
      "10am – 1pm 2pm – 5pm Closed 6pm – 9pm: No heating",
      "Closed",
      "Closed",
      "Closed",
      "Closed",
      "10am – 1pm",
    ]
    expect not tab.received_text().contains("Kit")
    tab.click("Next week")
    expect tab.texts(css(".is-open dt")) == ["Monday 8 March"]
  })
}

test "the notice never calls hours closed that it also lists as open" with scenarios, test_tabs {
  play(() => {
    librarian = put_up_march()
    librarian.send(Server.planning.call_off(tuesday, "Opening an hour late"))
    librarian.send(Server.planning.add(tuesday.date, oclock(11), oclock(14)))
    _ = (signed_up("Kit", :keyholder, [at(2, 11)]), signed_up("Dee", :desk, [at(2, 11)]))
    expect open_tab("/").texts(css(".is-open dd")) == ["11am – 2pm Opening an hour late"]
  })
}

test "a week that runs into the next month has both months' hours" with scenarios, test_tabs {
  play(() => {
    librarian = put_up_march()
    librarian.send(Server.timetable.put_up(april))
    librarian.send(Server.planning.add(in_april(4, 10).date, oclock(10), oclock(13)))
    librarian.send(Server.planning.call_off(in_april(2, 10), "Stocktaking"))
    slots = [at(27, 10), at(29, 14), in_april(1, 16), in_april(4, 10), in_april(5, 14)]
    _ = (signed_up("Kit", :keyholder, slots), signed_up("Dee", :desk, slots))
    tab = open_tab("/?week=2027-04-01")
    expect tab.is_visible("Monday 29 March to Sunday 4 April 2027")
    expect tab.texts(css(".notice-day dd")) == [
      "2pm – 5pm", "Closed", "Closed", "4pm – 7pm", "Closed Stocktaking", "Closed", "10am – 1pm",
    ]
  })
}

const april = time.YearMonth { year: 2027, month: 4 }

fn in_april(day: time.Day, hour: time.Hour) -> Slot {
  Slot { ..at(1, hour), date: time.Date.of(2027, 4, day) else never }
}

test "a visitor isn't told that the library shuts when another session follows straight on"
    with scenarios, test_tabs {
  play(() => {
    slots = [at(1, 11), at(1, 14)]
    put_up_march().send(Server.planning.add(slots[0].date, oclock(11), oclock(14)))
    _ = (signed_up("Kit", :keyholder, slots), signed_up("Dee", :desk, slots))
    wait_until(closes_at(slots[0]) - 10m)
    expect open_tab("/").texts(css(".next-opening")) == ["We're open now, until 5pm."]
  })
}

test "a visitor is told that the library is open until the first hour when it isn't"
    with scenarios, test_tabs {
  set_time_limit(2m)
  open_hours = [9] + [10, 11, 12].filter(_ => each(true, false))
  play(() => {
    (librarian, today) = (put_up_march(), at(1, 9).date)
    (kit, dee) = (signed_up("Kit", :keyholder, []), signed_up("Dee", :desk, []))
    for hour in reverse 9..13 {
      slot = Slot { date: today, hours: Hours { opens: hour * 60, closes: (hour + 1) * 60 } }
      librarian.send(Server.planning.add(today, oclock(hour), oclock(hour + 1)))
      _ = kit.send(Server.signing.sign(slot, :keyholder))
      if open_hours.has(hour) { _ = dee.send(Server.signing.sign(slot, :desk)) }
    }

    shuts = [10, 11, 12].first_where(hour => not open_hours.has(hour)) else 13
    expect open_tab("/").texts(css(".next-opening"))
      == ["We're open now, until {words.clock(shuts * 60)}."]
  })
}

const not_arranged = "Not arranged yet"
const usual_line = "We open whenever enough volunteers can come, so hours may change."
const unarranged_line = "The hours for this week haven't been arranged yet."

// Returns what the notice says of each day, and the line below them.
fn week_on(tab: BrowserTab) -> (List<Text>, Text) {
  (tab.texts(css(".notice-day dd")), tab.texts(css(".notice footer p"))[0])
}

fn all_week(text: Text) -> List<Text> { List.filled(7, text) }

test "a coming day isn't called Closed until its month's sheet is up" with scenarios, test_tabs {
  play(() => {
    librarian = put_up_march()
    _ = (signed_up("Kit", :keyholder, [at(30, 10)]), signed_up("Dee", :desk, [at(30, 10)]))
    tab = open_tab("/?week=2027-03-29")
    march_days: List<Text> = ["Closed", "10am – 1pm", "Closed"]
    expect week_on(tab) == (march_days + List.filled(4, Text(not_arranged)), usual_line)

    librarian.send(Server.timetable.put_up(april))
    tab.reload()
    expect week_on(tab) == (march_days + List.filled(4, Text("Closed")), usual_line)
  })
}

test "a week that's past or has been emptied is Closed, and one with no sheet isn't arranged"
    with scenarios, test_tabs {
  play(() => {
    librarian = put_up_march()
    expect week_on(open_tab("/?week=2027-04-05")) == (all_week(not_arranged), unarranged_line)
    expect week_on(open_tab("/?week=2027-02-22")) == (all_week("Closed"), usual_line)

    for slot in [at(8, 14), at(9, 10), at(9, 14), at(10, 10), at(11, 16), at(12, 10), at(13, 10)] {
      librarian.send(Server.planning.remove(slot, Seen.of(0)))
    }

    expect week_on(open_tab("/?week=2027-03-08")) == (all_week("Closed"), usual_line)
  })
}

test "whichever sheets are up, just the days from today that have none aren't arranged"
    with scenarios, test_tabs {
  set_time_limit(2m)
  (has_march, has_april) = (each(true, false), each(true, false))
  today = each(0, 1, 3, 6, 7)  // in days from Monday 29 March
  play(() => {
    librarian = if has_march { put_up_march() } else { signed_in("librarian") }
    if has_april { librarian.send(Server.timetable.put_up(april)) }

    // It's then half past midnight at the branch, and still the day before in UTC.
    wait_until(in_march(29, 0) + today * 24h - 30m)
    days = List.filled_by(7, day => {
      has_sheet = if day < 3 { has_march } else { has_april }
      Text(if has_sheet or day < today { "Closed" } else { not_arranged })
    })

    line = if days.has("Closed") { usual_line } else { unarranged_line }
    expect week_on(open_tab("/?week=2027-03-29")) == (days, line)
  })
}

test "a day whose two sessions are called off for one reason gives it once"
    with scenarios, test_tabs {
  play(() => {
    librarian = put_up_march()
    for slot in [at(9, 10), at(9, 14)] {
      librarian.send(Server.planning.call_off(slot, "Boiler repairs"))
    }

    expect week_on(open_tab("/?week=2027-03-08")).0[1] == "Closed Boiler repairs"
  })
}

type Replaced = Int where 0 <= it <= 3

// A page shows the first two alike.
table Wording | typed: Str      | shown: Str {
  plain       | "No heating"    | "No heating"
  spaced      | " No  heating " | "No heating"
  other       | "Snow"          | "Snow"
}

test "a day gives each of its explanations, and none of them twice" (
  reasons: [Wording; 3],
  replaced: Replaced,
) with scenarios, test_tabs {
  set_time_limit(2m)
  play(() => {
    (librarian, sunday) = (put_up_march(), at(7, 10).date)
    slots = [at(7, 9), at(7, 12), at(7, 15)]
    for i, slot in slots {
      librarian.send(Server.planning.add(sunday, oclock(9 + 3 * i), oclock(12 + 3 * i)))
      librarian.send(Server.planning.call_off(slot, Reason(reasons[i].typed)))
    }

    // One open session takes the place of the first few.
    if replaced > 0 {
      librarian.send(Server.planning.add(sunday, oclock(8), oclock(9 + 3 * replaced)))
      open = Slot { date: sunday, hours: Hours { opens: 8 * 60, closes: (9 + 3 * replaced) * 60 } }
      _ = (signed_up("Kit", :keyholder, [open]), signed_up("Dee", :desk, [open]))
    }

    wanted = List.filled_by(3, i => {
      if replaced == 0 or i < replaced { return Text(reasons[i].shown) }
      "Closed {words.hours(slots[i].hours)}: {reasons[i].shown}"
    })

    lines = open_tab("/").texts(css(".notice-day small"))
    expect Set.of(lines) == Set.of(wanted) and lines.size == Set.of(lines).size
  })
}
