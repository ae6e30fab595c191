import test_tabs { css }
import server/scenarios { wait }
import ./account { joined, signed_in }
import ./desk
import ./main { play }
import ./planning { reserve }
import ./roster { put_up_march }
import ./sample
import ./signing { at }

test "the desk adds up the fortnight's closed sessions, and finds someone for one"
    with scenarios, test_tabs {
  play(() => {
    librarian = signed_in("librarian")
    librarian.send(Server.sample.load())
    librarian.send(Server.planning.call_off(at(3, 10), "Stocktaking"))
    librarian.send(Server.planning.call_off(at(6, 10), "Fete"))
    _ = joined("Una")

    tab = librarian.open_tab("/desk")
    expect tab.texts(css(".stats dd")) == ["6 of 12", "5", "38"]
    expect tab.texts(css("tbody b")).map(text => Text(text.cut(',').0)) == [
      "Tuesday 2 March", "Wednesday 3 March", "Thursday 4 March", "Friday 5 March",
      "Tuesday 9 March", "Wednesday 10 March", "Saturday 13 March",
    ]
    expect tab.texts(css("tbody tr > :nth-child(3)")) == ["2", "5", "5", "6", "8", "2", "10"]
    expect tab.texts(css("tbody tr > :nth-child(2)"))[2..4]
      == ["Priya Raman and Alfie Dunn", "Nobody"]
    expect tab.texts(css(".reminder:not(.door) p")) == [
      "1 person is waiting to be cleared.",
      "The sample village is loaded, so the public notice counts invented volunteers.",
    ]

    tab.click("Find a keyholder for Thursday 4 March, 4pm – 7pm")
    tab.click("Write in Gwen Pritchard")
    expect tab.texts(css(".stats dd")) == ["7 of 12", "4", "33"]
  })
}

test "the desk lists a session that's called off if even one book is due"
    with scenarios, test_tabs {
  play(() => {
    librarian = put_up_march()
    reserve(librarian, at(3, 10), 1)
    for slot in [at(3, 10), at(5, 10)] { librarian.send(Server.planning.call_off(slot, "Snow")) }

    tab = librarian.open_tab("/desk")
    listed = tab.texts(css("tbody b"))
    expect listed.has("Wednesday 3 March, 10am – 1pm")
      and not listed.has("Friday 5 March, 10am – 1pm")
    expect tab.texts(css(".stats dd")) == ["0 of 12", "0", "1"]
  })
}

test "the desk forgets what's over, and asks for next month's sheet in time"
    with scenarios, test_tabs {
  play(() => {
    librarian = put_up_march()
    wait(17 * 24h)
    expect librarian.send(Server.desk.fortnight()).missing_sheet is none
    wait(29h)
    tab = librarian.open_tab("/desk")
    expect tab.texts(css(".stats dd")) == ["0 of 12", "0", "0"]
    expect tab.texts(css(".reminder:not(.door) p")) == ["The sheet for April 2027 isn't up yet."]
  })
}
