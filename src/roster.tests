import test_tabs { css }
import time
import server/scenarios { TestClient, anonymous, wait }
import ./account { joined, signed_in }
import ./main { play }
import ./people { invited }

// A scene starts at nine on Monday 1 March 2027.
pub const march = time.YearMonth { year: 2027, month: 3 }

// Puts up March's sheet, and returns the librarian.
pub fn put_up_march() -> TestClient {
  librarian = signed_in("librarian")
  librarian.send(Server.timetable.put_up(march))
  librarian
}

test "the librarian puts up a sheet, which is ruled from the usual week" with scenarios, test_tabs {
  play(() => {
    tab = signed_in("librarian").open_tab("/roster")
    tab.click("Put up the sheet")
    expect tab.texts(css(".week:first-of-type li .when")) == [
      "Mon 1 2pm – 5pm",
      "Tue 2 10am – 1pm",
      "Tue 2 2pm – 5pm",
      "Wed 3 10am – 1pm",
      "Thu 4 4pm – 7pm",
      "Fri 5 10am – 1pm",
      "Sat 6 10am – 1pm",
    ]
    expect tab.count(css("li.session")) == 4 * 7 + 4
    expect tab.texts(css("summary h2"))[4] == "Week of 29 March"
    tab.click("Next month")
    expect tab.is_visible("There's no sheet up for April 2027.")
  })
}

test "a sheet leaves out what has ended, and can't go up for the past or the far future"
    with scenarios {
  play(() => {
    wait(28h)
    librarian = put_up_march()
    first = librarian.send(Server.roster.sheet(none)).rows[0].slot
    expect first.date.day == 2 and first.hours.opens == 14 * 60
    month = march.plus_months(each(-1, 13)) else never
    expect librarian.send(Server.timetable.put_up(month)) fails e and e.kind is :invalid
  })
}

test "the roster is only for those who are cleared, and only the librarian puts it up"
    with scenarios, test_tabs {
  play(() => {
    (ann, _) = invited("ann", [:trainee])
    expect not ann.open_tab("/roster").is_visible("Put up the sheet")
    expect ann.send(Server.timetable.put_up(march)) fails e and e.kind is :forbidden
    expect anonymous().send(Server.roster.sheet(none)) fails e and e.kind is :signed_out
    expect joined("mal").open_tab("/roster").has_text(css("main"), "hasn't cleared you")
  })
}
