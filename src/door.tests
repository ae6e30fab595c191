import test_tabs { css }
import server/scenarios { TestClient, wait }
import ../share/words
import ./door
import ./main { play }
import ./planning
import ./signing
import ./helpers/accounts { signed_in }
import ./helpers/calendar { at, closes_at, in_march, last_minute, opens_at, tuesday, wait_until }
import ./helpers/sheet { put_up_march, signed_up, withdraw_from }

const agrees = "The notice for the week of 1 March is on the door, and agrees with the roster."
const out_of_date = "The notice for the week of 1 March is on the door, but out of date."

fn put_on_door(librarian: TestClient) {
  tab = librarian.open_tab("/")
  tab.click("Print")
  tab.click("It's on the door")
  tab.close()
}

fn desk_says(librarian: TestClient) -> List<Text> {
  tab = librarian.open_tab("/desk")
  said = tab.texts(css(".door p"))
  tab.close()
  said
}

test "the librarian is told when the printed notice stops being true" with scenarios, test_tabs {
  play(() => {
    librarian = put_up_march()
    _ = signed_up("Kit", :keyholder, [tuesday, at(3, 10), at(8, 14)])
    dee = signed_up("Dee", :desk, [tuesday, at(8, 14)])
    tab = librarian.open_tab("/")
    expect tab.texts(css(".door p"))
      == ["The notice for the week of 1 March isn't on the door yet."]
    tab.click("Print")
    tab.click("It's on the door")
    expect tab.texts(css(".door p")) == [agrees]

    withdraw_from(dee, tuesday)
    _ = dee.send(Server.signing.sign(at(3, 10), :desk))
    tab.click("Desk")
    expect tab.texts(css(".door p")) == [
      out_of_date,
      "Tuesday 2 March, 10am – 1pm is now closed.",
      "Wednesday 3 March, 10am – 1pm is now open.",
    ]

    tab.close()
    wait_until(closes_at(tuesday))
    expect librarian.send(Server.door.compare(tuesday.date))
      == DoorCheck { is_posted: true, now_open: [at(3, 10)] }
  })
}

test "a withdrawal on the way to the door isn't taken to be on the paper"
    with scenarios, test_tabs {
  play(() => {
    librarian = put_up_march()
    (kit, _) = (signed_up("Kit", :keyholder, [tuesday]), signed_up("Dee", :desk, [tuesday]))
    tab = librarian.open_tab("/")
    tab.click("Print")
    withdraw_from(kit, tuesday)
    wait(5s)
    tab.click("It's on the door")
    expect tab.is_visible("Tuesday 2 March, 10am – 1pm is now closed.")
  })
}

test "the door is checked while a session is under way, and until it ends"
    with scenarios, test_tabs {
  play(() => {
    librarian = put_up_march()
    (kit, _) = (signed_up("Kit", :keyholder, [tuesday]), signed_up("Dee", :desk, [tuesday]))
    put_on_door(librarian)

    wait_until(opens_at(tuesday) + 10m)
    withdraw_from(kit, tuesday)
    expect desk_says(librarian) == [out_of_date, "Tuesday 2 March, 10am – 1pm is now closed."]
    put_on_door(librarian)
    expect desk_says(librarian) == [agrees]

    wait(10m)
    _ = kit.send(Server.signing.sign(tuesday, :keyholder))
    expect desk_says(librarian) == [out_of_date, "Tuesday 2 March, 10am – 1pm is now open."]
    wait_until(last_minute(tuesday))
    expect desk_says(librarian) == [out_of_date, "Tuesday 2 March, 10am – 1pm is now open."]
    wait_until(closes_at(tuesday))
    expect desk_says(librarian) == [agrees]
  })
}

test "a changed reason doesn't put the paper out of date" with scenarios, test_tabs {
  play(() => {
    librarian = put_up_march()
    for slot in [tuesday, at(3, 10)] { librarian.send(Server.planning.call_off(slot, "Snow")) }
    put_on_door(librarian)
    librarian.send(Server.planning.call_off(tuesday, "Flood"))
    librarian.send(Server.planning.put_back(at(3, 10)))
    expect desk_says(librarian) == [agrees]
  })
}

test "a sheet that goes up doesn't put the paper out of date, while no hours have changed"
    with scenarios, test_tabs {
  play(() => {
    put_on_door(signed_in("librarian"))
    expect desk_says(put_up_march()) == [agrees]
  })
}

test "the desk warns about next week's notice, if that went up early" with scenarios, test_tabs {
  play(() => {
    librarian = put_up_march()
    (kit, _) = (signed_up("Kit", :keyholder, [at(8, 14)]), signed_up("Dee", :desk, [at(8, 14)]))
    wait_until(in_march(6, 9))  // the Saturday before
    tab = librarian.open_tab("/?week=2027-03-08")
    tab.click("Print")
    tab.click("It's on the door")
    withdraw_from(kit, at(8, 14))
    tab.click("Desk")
    expect tab.is_visible("Monday 8 March, 2pm – 5pm is now closed.")
    tab.click(css(".door.danger a"))
    expect tab.is_visible("Monday 8 March to Sunday 14 March 2027")
  })
}

test "the desk lists every coming session that a posted notice has wrong, whatever its week" (
  weeks: [(Bool, Bool, Bool); 4],
) with scenarios, test_tabs {
  set_time_limit(2m)
  play(() => {
    (librarian, slots) = (put_up_march(), [at(2, 10), at(9, 10), at(16, 10), at(30, 10)])
    (kit, _) = (signed_up("Kit", :keyholder, []), signed_up("Dee", :desk, slots))
    var wrong = List<Text>()
    for i, (is_posted, is_on_paper, is_open) in weeks {
      slot = slots[i]
      if is_open { _ = kit.send(Server.signing.sign(slot, :keyholder)) }
      if not is_posted { continue }
      librarian.send(Server.door.post(slot.date, if is_on_paper { [slot] } else { [] }))
      if i > 0 and is_on_paper != is_open {
        wrong.push("{words.session(slot)} is now {if is_open { "open" } else { "closed" }}.")
      }
    }

    wait_until(in_march(8, 9))  // so that the first week is over
    expect librarian.open_tab("/desk").texts(css(".door p + p")) == wrong
  })
}
