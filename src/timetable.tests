import test_tabs { css }
import server/scenarios
import ./main { play }
import ./timetable
import ./helpers/calendar { march, oclock }
import ./helpers/sheet { put_up_march }

test "a change to the usual week shows on the next sheet, and not on one that's up"
    with scenarios, test_tabs {
  play(() => {
    librarian = put_up_march()
    tab = librarian.open_tab("/desk")
    tab.click("Drop Tuesdays, 2pm – 5pm")
    tab.click("Add usual hours")
    tab.type("Day", "Thursday")
    tab.click("Add")
    expect tab.texts(css(".usual-week dd")) == [
      "2pm – 5pm", "10am – 1pm", "10am – 1pm", "10am – 1pm", "4pm – 7pm", "10am – 1pm",
      "10am – 1pm", "Closed",
    ]

    librarian.send(Server.timetable.put_up(march.plus_months(1) else never))
    tab.visit("/roster?month=2027-04")
    expect tab.texts(css("li .when"))[..7] == [
      "Thu 1 10am – 1pm", "Thu 1 4pm – 7pm", "Fri 2 10am – 1pm", "Sat 3 10am – 1pm",
      "Mon 5 2pm – 5pm", "Tue 6 10am – 1pm", "Wed 7 10am – 1pm",
    ]
    tab.click("This month")
    expect tab.texts(css("li .when")).has("Tue 9 2pm – 5pm")
  })
}

test "usual hours can't overlap, but can follow straight on" with scenarios {
  play(() => {
    librarian = put_up_march()
    expect librarian.send(Server.timetable.add_usual(2, oclock(12), oclock(14))) fails e
      and e.message.contains("overlaps")
    librarian.send(Server.timetable.add_usual(2, oclock(13), oclock(14)))
  })
}

test "the librarian is offered the sheet for a year ahead, and no later one"
    with scenarios, test_tabs {
  play(() => {
    tab = put_up_march().open_tab("/roster?month=2028-03")
    tab.click("Put up the sheet")
    expect tab.count(css("li.session")) == 31
    tab.click("Next month")
    expect tab.is_visible("There's no sheet up for April 2028.")
    expect not tab.is_visible("Put up the sheet")
  })
}
