import calls { Seen }
import test_tabs { css }
import server/scenarios { TestClient, becomes_true }
import ../share/request { Request }
import ../share/vacancy { Vacancy }
import ./asking
import ./declining
import ./main { play }
import ./planning
import ./ringing
import ./signing
import ./helpers/calendar { oclock, tuesday, wednesday }
import ./helpers/pages { old_page }
import ./helpers/sheet { row_for, withdraw_from }
import ./helpers/village { set_up_village }

const keyholder = Request { duty: :keyholder }

// Returns the names on a list to ring, with a mark on each who has said no.
fn to_ring(librarian: TestClient, slot: Slot, vacancy: Vacancy) -> List<Text> {
  librarian.send(Server.ringing.candidates(slot, vacancy)).map(it => {
    if it.has_said_no { "{it.name}: no" } else { it.name }
  })
}

test "a no is marked on the person's list, and puts them last on the librarian's"
    with scenarios, test_tabs {
  play(() => {
    village = set_up_village()
    village.kit_asks()
    adas_tab = village.ada.open_tab("/mine")
    adas_tab.click("I can't do Tuesday 2 March, 10am – 1pm as cover for Kit")
    expect adas_tab.texts(css(".appeals .row")) == ["You said no Take the line"]
    expect village.ben.open_tab("/mine").texts(css(".appeals .row")) == ["I can't Take the line"]

    tab = village.librarian.open_tab("/roster")
    tab.click("Find cover for Kit, Tuesday 2 March, 10am – 1pm")
    expect tab.texts(css("dialog li > div:first-child")) == [
      "Ben 0 sessions that month",
      "Cal 0 sessions that month",
      "Ada Said no 0 sessions that month",
    ]
    tab.click("Note that Ben can't")
    expect tab.texts(css("dialog li > div:first-child")) == [
      "Cal 0 sessions that month",
      "Ada Said no 0 sessions that month",
      "Ben Said no 0 sessions that month",
    ]

    adas_tab.click("Say yes as cover for Kit, Tuesday 2 March, 10am – 1pm")
    expect village.is_open_with(["Ada", "Dee"])
  })
}

test "a no covers every request on its session, now or later, and no other session"
    with scenarios, test_tabs {
  play(() => {
    village = set_up_village()
    librarian = village.librarian
    village.clear("Ada", :desk)
    village.kit_asks()
    village.ada.send(Server.declining.say_no(tuesday))
    librarian.send(Server.planning.call_off(tuesday, "Snow"))
    librarian.send(Server.planning.put_back(tuesday))

    village.kit_asks()
    village.asks_for_cover("Dee", :desk)
    librarian.send(Server.asking.ask(wednesday, keyholder))
    expect village.ada.open_tab("/mine").texts(css(".appeals .row"))
      == ["You said no Take the line", "You said no Take the line", "I can't Sign"]
  })
}

test "getting a line wipes a no, and so does removing the session" with scenarios {
  play(() => {
    village = set_up_village()
    librarian = village.librarian
    librarian.send(Server.asking.ask(wednesday, keyholder))
    for volunteer in [village.ada, village.ben] {
      volunteer.send(Server.declining.say_no(wednesday))
    }

    expect to_ring(librarian, wednesday, :blank(:keyholder)) == ["Cal", "Kit", "Ada: no", "Ben: no"]

    _ = village.ada.send(Server.signing.sign(wednesday, :keyholder))
    withdraw_from(village.ada, wednesday)
    expect village.requests_on(wednesday).is_empty()
    expect to_ring(librarian, wednesday, :blank(:keyholder)) == ["Ada", "Cal", "Kit", "Ben: no"]

    librarian.send(Server.planning.remove(wednesday, Seen.of(0)))
    librarian.send(Server.planning.add(wednesday.date, oclock(10), oclock(13)))
    expect to_ring(librarian, wednesday, :blank(:keyholder)) == ["Ada", "Ben", "Cal", "Kit"]
  })
}

test "only someone who is asked says no, and the librarian notes it for anyone she could ring"
    with scenarios {
  play(() => {
    village = set_up_village()
    (librarian, ids) = (village.librarian, village.ids)
    expect village.ada.send(Server.declining.say_no(tuesday)) fails e and e.kind is :invalid
    expect librarian.send(Server.ringing.note_no(tuesday, ids["Ada"])) fails e
      and e.kind is :invalid

    village.kit_asks()
    for volunteer in [village.kit, village.eve, librarian] {
      expect volunteer.send(Server.declining.say_no(tuesday)) fails e and e.kind is :invalid
    }

    expect librarian.send(Server.ringing.note_no(tuesday, ids["Kit"])) fails e
      and e.kind is :invalid
    expect village.kit.send(Server.ringing.note_no(tuesday, ids["Ada"])) fails e
      and e.kind is :forbidden

    // Nobody has asked for a second desk helper, but its blank line has a list.
    librarian.send(Server.ringing.note_no(tuesday, ids["Eve"]))
    expect to_ring(librarian, tuesday, :blank(:desk)) == ["Eve: no"]
  })
}

test "once a request for help is cancelled, an old page's no is refused and its yes is accepted"
    with scenarios, test_tabs {
  play(() => {
    village = set_up_village()
    village.librarian.send(Server.asking.ask(wednesday, keyholder))
    (adas_tab, bens_tab) = (old_page(village.ada), old_page(village.ben))
    village.librarian.send(Server.asking.cancel(wednesday, keyholder))

    bens_tab.click("I can't do Wednesday 3 March, 10am – 1pm as a keyholder")
    refusal = "You're no longer being asked about that session."
    expect becomes_true(10s, () => bens_tab.is_visible(refusal))
    adas_tab.click("Say yes as a keyholder, Wednesday 3 March, 10am – 1pm")
    expect row_for(village.librarian, wednesday).signatures.map(it => (it.name, it.duty))
      == [("Ada", :keyholder)]
  })
}
