import test_tabs { css }
import server/scenarios { anonymous }
import ./main { play }
import ./roster
import ./timetable
import ./helpers/accounts { invited, joined, signed_in }
import ./helpers/calendar { at, closes_at, march, tuesday, wait_until }
import ./helpers/sheet { put_up_march, reserve, signed_up }

test "the librarian puts up a sheet, which is ruled from the usual week" with scenarios, test_tabs {
  play(() => {
    tab = signed_in("librarian").open_tab("/roster")
    tab.click("Put up the sheet")
    expect tab.texts(css(".week:first-of-type li .when")) == [
      "Mon 1 2pm – 5pm",
      "Tue 2 10am – 1pm",
      "Tue 2 2pm – 5pm",
      "Wed 3 10am – 1pm",
      "Thu 4 4pm – 7pm",
      "Fri 5 10am – 1pm",
      "Sat 6 10am – 1pm",
    ]
    expect tab.count(css("li.session")) == 4 * 7 + 4
    expect tab.texts(css("summary h2"))[4] == "Week of 29 March"
    tab.click("Next month")
    expect tab.is_visible("There's no sheet up for April 2027.")
  })
}

test "a sheet leaves out what has ended, and can't go up for the past or the far future"
    with scenarios {
  play(() => {
    wait_until(closes_at(tuesday))
    librarian = put_up_march()
    first = librarian.send(Server.roster.sheet(none)).rows[0].slot
    expect first.date.day == 2 and first.hours.opens == 14 * 60
    month = march.plus_months(each(-1, 13)) else never
    expect librarian.send(Server.timetable.put_up(month)) fails e and e.kind is :invalid
  })
}

test "the roster is only for those who are cleared, and only the librarian puts it up"
    with scenarios, test_tabs {
  play(() => {
    (ann, _) = invited("ann", [:trainee])
    expect not ann.open_tab("/roster").is_visible("Put up the sheet")
    expect ann.send(Server.timetable.put_up(march)) fails e and e.kind is :forbidden
    expect anonymous().send(Server.roster.sheet(none)) fails e and e.kind is :signed_out
    expect joined("mal").open_tab("/roster").has_text(css("main"), "hasn't cleared you")
  })
}

test "a volunteer sees their coming sessions, and those that they alone would open"
    with scenarios, test_tabs {
  play(() => {
    librarian = put_up_march()
    reserve(librarian, tuesday, 4)
    reserve(librarian, at(5, 10), 1)
    _ = signed_up("Kit", :keyholder, [at(1, 14), tuesday, at(5, 10), at(27, 10), at(29, 14)])
    _ = signed_up("Dot", :desk, [tuesday, at(6, 10)])
    dee = signed_up("Dee", :desk, [at(1, 14), tuesday, at(3, 10)])
    wait_until(closes_at(at(1, 14)))

    tab = dee.open_tab("/mine")
    expect tab.texts(css(".slip h3"))
      == ["Tuesday 2 March, 10am – 1pm", "Wednesday 3 March, 10am – 1pm"]
    expect tab.texts(css(".slip h3 + p")) == ["Desk helper, with Kit and Dot", "Desk helper"]
    expect tab.texts(css(".slip p + p"))
      == ["4 reserved books are due", "No reserved books are due"]
    expect tab.texts(css(".slip .verdict")) == ["Open", "Needs a keyholder"]
    expect tab.texts(css(".chances li > div")) == [
      "Friday 5 March, 10am – 1pm As desk helper · 1 reserved book is due",
      "Saturday 27 March, 10am – 1pm As desk helper · No reserved books are due",
    ]

    tab.click("Sign for Friday 5 March, 10am – 1pm")
    tab.click("Withdraw from Tuesday 2 March, 10am – 1pm")
    expect tab.is_visible("The library will still open.")
    tab.click(css("dialog .primary"))
    expect tab.texts(css(".slip .verdict")) == ["Needs a keyholder", "Open"]
    expect tab.count(css(".chances li")) == 1
  })
}

test "a week is folded away once its last session is over" with scenarios, test_tabs {
  play(() => {
    librarian = put_up_march()
    wait_until(closes_at(at(6, 10)))
    expect librarian.open_tab("/roster").texts(css(".week[open] h2"))
      == ["Week of 8 March", "Week of 15 March", "Week of 22 March", "Week of 29 March"]
  })
}
