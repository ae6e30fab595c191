import calls { Edit }
import test_tabs { BrowserTab, css }
import server/scenarios { wait }
import ../share/slot { Slot }
import ../share/words
import ./asking
import ./declining
import ./desk
import ./main { play }
import ./planning { BookCount }
import ./ringing
import ./sample
import ./signing
import ./helpers/accounts { joined, signed_in }
import ./helpers/calendar {
  at, closes_at, in_march, last_minute, oclock, tuesday, wait_until, wednesday,
}
import ./helpers/pages { appeals_to, desk_requests }
import ./helpers/sheet { names_on, put_up_march, reserve, withdraw_from }
import ./helpers/village { recruit_village, set_up_village, Village }

test "the desk adds up the fortnight's closed sessions, and finds someone for one"
    with scenarios, test_tabs {
  play(() => {
    librarian = signed_in("librarian")
    librarian.send(Server.sample.load())
    librarian.send(Server.planning.call_off(at(3, 10), "Stocktaking"))
    librarian.send(Server.planning.call_off(at(6, 10), "Fete"))
    _ = joined("Una")

    tab = librarian.open_tab("/desk")
    expect tab.texts(css(".stats dd")) == ["6 of 12", "5", "38"]
    expect tab.texts(css("tbody b")).map(text => Text(text.cut(',').0)) == [
      "Tuesday 2 March", "Wednesday 3 March", "Thursday 4 March", "Friday 5 March",
      "Tuesday 9 March", "Wednesday 10 March", "Saturday 13 March",
    ]
    expect tab.texts(css("tbody tr > :nth-child(3)")) == ["2", "5", "5", "6", "8", "2", "10"]
    expect tab.texts(css("tbody tr > :nth-child(2)"))[2..4]
      == ["Priya Raman and Alfie Dunn", "Nobody"]
    expect tab.texts(css(".reminder:not(.door) p")) == [
      "1 person is waiting to be cleared.",
      "The sample village is loaded, so the public notice counts invented volunteers.",
    ]

    tab.click("Find a keyholder for Thursday 4 March, 4pm – 7pm")
    tab.click("Write in Gwen Pritchard")
    expect tab.texts(css(".stats dd")) == ["7 of 12", "4", "33"]
  })
}

test "the desk lists a session that's called off if even one book is due"
    with scenarios, test_tabs {
  play(() => {
    librarian = put_up_march()
    reserve(librarian, at(3, 10), 1)
    for slot in [at(3, 10), at(5, 10)] { librarian.send(Server.planning.call_off(slot, "Snow")) }

    tab = librarian.open_tab("/desk")
    listed = tab.texts(css("tbody b"))
    expect listed.has("Wednesday 3 March, 10am – 1pm")
      and not listed.has("Friday 5 March, 10am – 1pm")
    expect tab.texts(css(".stats dd")) == ["0 of 12", "0", "1"]
  })
}

test "the desk forgets what's over, and asks for next month's sheet in time"
    with scenarios, test_tabs {
  play(() => {
    librarian = put_up_march()
    wait_until(in_march(18, 9))  // The fortnight then ends on 31 March.
    expect librarian.send(Server.desk.fortnight()).missing_sheet is none
    wait_until(closes_at(at(19, 10)) + 1h)
    tab = librarian.open_tab("/desk")
    expect tab.texts(css(".stats dd")) == ["0 of 12", "0", "0"]
    expect tab.texts(css(".reminder:not(.door) p")) == ["The sheet for April 2027 isn't up yet."]
  })
}

const kits_request = "Tuesday 2 March, 10am – 1pm | Cover for Kit, as keyholder Withdrawing would close the library | 4"

test "the desk counts the noes of just those who could take a request" with scenarios, test_tabs {
  play(() => {
    village = set_up_village()
    librarian = village.librarian
    expect librarian.open_tab("/desk").is_visible("Nobody is asking for cover or help.")
    village.kit_asks()
    librarian.send(Server.ringing.note_no(tuesday, village.ids["Eve"]))
    expect desk_requests(librarian) == ["{kits_request} | 0 of 3 said no"]
    village.ada.send(Server.declining.say_no(tuesday))
    expect desk_requests(librarian) == ["{kits_request} | 1 of 3 said no"]
    village.kit_cancels()
    village.kit_asks()

    tab = librarian.open_tab("/desk")
    tab.click("Find cover for Kit, Tuesday 2 March, 10am – 1pm")
    tab.click("Note that Ben can't")
    expect desk_requests(librarian) == ["{kits_request} | 2 of 3 said no"]
    village.take_role_from("Ada", :keyholder)
    expect desk_requests(librarian) == ["{kits_request} | 1 of 2 said no"]
    tab.click("Write in Cal")
    expect tab.has_text(css("body"), "Cal is down for Tuesday 2 March, 10am – 1pm.")
    expect village.is_open_with(["Cal", "Dee"]) and desk_requests(librarian).is_empty()
  })
}

test "signing the other desk line relieves nobody, and the desk says what that has changed"
    with scenarios, test_tabs {
  play(() => {
    village = set_up_village()
    village.asks_for_cover("Dee", :desk)
    expect appeals_to(village.eve).size == 1
    _ = village.eve.send(Server.signing.sign(tuesday, :desk))
    expect appeals_to(village.eve).is_empty()
    expect desk_requests(village.librarian) == [
      "Tuesday 2 March, 10am – 1pm | Cover for Dee, as desk helper Withdrawing wouldn't close the library | 4 | Nobody to ask",
    ]

    tab = village.dee.open_tab("/mine")
    tab.click("Withdraw from Tuesday 2 March, 10am – 1pm")
    expect tab.texts(css(".consequence p"))
      == ["The library will still open.", "4 reserved books are due for collection then."]
    tab.click(css("dialog .primary"))
    expect village.is_open_with(["Kit", "Eve"]) and desk_requests(village.librarian).is_empty()
  })
}

test "the desk lists the fortnight's requests, soonest first, until each is cancelled or over"
    with scenarios, test_tabs {
  play(() => {
    village = set_up_village()
    librarian = village.librarian
    for slot in [at(15, 14), at(13, 10), wednesday] {
      librarian.send(Server.asking.ask(slot, Request { duty: :desk }))
    }

    village.kit_asks()
    for_help = [
      "Wednesday 3 March, 10am – 1pm",
      "Saturday 13 March, 10am – 1pm",
      "Monday 15 March, 2pm – 5pm",
    ].map(when => "{when} | A desk helper | 0 | 0 of 2 said no")
    expect desk_requests(librarian) == ["{kits_request} | 0 of 3 said no", for_help[0], for_help[1]]

    wait_until(last_minute(tuesday))
    expect desk_requests(librarian).size == 4
    wait_until(closes_at(tuesday))
    expect desk_requests(librarian) == for_help
    librarian.open_tab("/desk")
      .click("Cancel asking for a desk helper, Saturday 13 March, 10am – 1pm")
    expect desk_requests(librarian) == [for_help[0], for_help[2]]
  })
}

test "a list to ring stays open when someone else fills its line, and doesn't come back once closed"
    with scenarios, test_tabs {
  play(() => {
    village = set_up_village()
    withdraw_from(village.kit, tuesday)
    tab = village.librarian.open_tab("/desk")
    tab.click("Find a keyholder for Tuesday 2 March, 10am – 1pm")
    _ = village.ada.send(Server.signing.sign(tuesday, :keyholder))
    wait(3s)
    expect tab.is_visible("Nobody else is cleared for this line.")
    tab.click("Close")
    withdraw_from(village.ada, tuesday)
    wait(3s)
    expect tab.count(css("dialog")) == 0
  })
}

// Returns the session of each list to ring that's open.
fn lists_open(tab: BrowserTab) -> List<Text> { tab.texts(css("dialog hgroup p")) }

test "Enter opens the list that had the focus, or none if its session has opened"
    with scenarios, test_tabs {
  (focused, is_kept) = each((wednesday, true), (tuesday, false))
  play(() => {
    village = recruit_village()
    village.sign_for_tuesday([("Eve", :desk)])
    tab = village.librarian.open_tab("/desk")
    tab.focus("Find a keyholder for {words.session(focused)}")
    _ = village.ada.send(Server.signing.sign(tuesday, :keyholder))
    wait(3s)
    tab.press("enter")
    expect lists_open(tab) == if is_kept { [words.session(focused)] } else { [] }
  })
}

table Short | slot: Slot {
  first     | tuesday
  second    | wednesday
  third     | at(4, 16)
}

// Each is done from another page, and may add, remove or reorder the desk's rows.
type Upset = ada_signs_or_withdraws(Short) | call_off(Short) | many_books(Short) | add_earlier

fn upset_desk(village: Village, upset: Upset) {
  (librarian, ada) = (village.librarian, village.ada)
  match upset {
    :ada_signs_or_withdraws(short) => if names_on(ada, short.slot).has("Ada") {
      withdraw_from(ada, short.slot)
    } else {
      _ = ada.post_call(Server.signing.sign(short.slot, :keyholder))
    }
    :call_off(short) => librarian.send(Server.planning.call_off(short.slot, "Snow"))
    :many_books(short) => _ = librarian.post_call(
      Server.planning.set_books(short.slot, Edit.of(BookCount(0), BookCount(9)))
    )
    :add_earlier =>
      _ = librarian.post_call(Server.planning.add(at(1, 10).date, oclock(10), oclock(13)))
  }

  wait(3s)
}

test "however the desk's rows come, go and move, the focus never passes to another session" (
  focused: Short,
  is_in_requests: Bool,
  is_by_books: Bool,
  upsets: [Upset; 3],
) with scenarios, test_tabs {
  set_time_limit(2m)
  play(() => {
    village = recruit_village()
    for short in Short.all {
      _ = village.eve.send(Server.signing.sign(short.slot, :desk))
      village.librarian.send(Server.asking.ask(short.slot, Request { duty: :keyholder }))
    }

    (tab, when) = (village.librarian.open_tab("/desk"), words.session(focused.slot))
    section = if is_in_requests { ".requests" } else { "section:not(.requests)" }
    if is_by_books {
      tab.click(css("{section} th button", text: "Reserved books"))
    }

    button = if is_in_requests { "Find a keyholder, {when}" } else { "Find a keyholder for {when}" }
    tab.focus(button)
    var has_stayed = true
    for upset in upsets {
      upset_desk(village, upset)
      has_stayed = has_stayed and tab.is_visible(button)
    }

    tab.press("enter")
    expect lists_open(tab) == if has_stayed { [when] } else { [] }
  })
}

test "each of the desk's tables sorts by its reserved books, and ties stay in order of time"
    with scenarios, test_tabs {
  section = each(".requests", "section:not(.requests)")
  play(() => {
    village = set_up_village()
    reserve(village.librarian, wednesday, 9)
    village.kit_asks()
    village.librarian.send(Server.asking.ask(wednesday, Request { duty: :desk }))
    closed = village.librarian.send(Server.desk.fortnight()).closed.map(row => row.slot).sorted()
    others = if section == ".requests" { [tuesday] } else { closed.filter(it => it != wednesday) }
    expect closed.size == 13

    tab = village.librarian.open_tab("/desk")
    for order in [others + [wednesday], [wednesday] + others] {
      tab.click(css("{section} th button", text: "Reserved books"))
      expect tab.texts(css("{section} tbody td:first-child b")) == order.map(words.session)
    }
  })
}
