import calls { Seen }
import test_tabs { css }
import server/scenarios
import ./asking
import ./clearances
import ./main { play }
import ./planning
import ./ringing
import ./signing
import ./helpers/calendar { closes_at, last_minute, oclock, tuesday, wait_until, wednesday }
import ./helpers/pages { on_tuesday }
import ./helpers/sheet { row_for, withdraw_from }
import ./helpers/village { set_up_village }

test "a name that wants cover still counts, and asking twice makes one request" with scenarios {
  play(() => {
    village = set_up_village()
    village.kit_asks()
    village.kit_asks()
    expect village.requests_on(tuesday) == [village.cover("Kit")]
    expect village.is_open_with(["Kit", "Dee"])

    village.kit_cancels()
    expect village.requests_on(tuesday).is_empty() and village.is_open_with(["Kit", "Dee"])
    expect village.kit_cancels() fails e and e.message == "That request has already ended."
  })
}

test "a volunteer asks and cancels only for their own line, and the librarian for anyone's"
    with scenarios {
  play(() => {
    village = set_up_village()
    (kits, dees) = (village.cover("Kit"), village.cover("Dee", :desk))
    village.kit_asks()
    expect village.eve.send(Server.asking.cancel(tuesday, kits)) fails e and e.kind is :forbidden
    expect village.eve.send(Server.asking.ask(tuesday, dees)) fails e and e.kind is :forbidden
    for not_held in [village.cover("Eve", :desk), village.cover("Dee", :trainee)] {
      expect village.librarian.send(Server.asking.ask(tuesday, not_held)) fails e
        and e.message == "That name is no longer on that line."
    }

    village.librarian.send(Server.asking.ask(tuesday, dees))
    village.librarian.send(Server.asking.cancel(tuesday, kits))
    expect village.requests_on(tuesday) == [dees]
  })
}

test "only the librarian asks for help, and only for a role that opening needs and that has nobody"
    with scenarios {
  play(() => {
    village = set_up_village()
    (keyholder, helper) = (Request { duty: :keyholder }, Request { duty: :desk })
    for (slot, request) in [
      (wednesday, Request { duty: :trainee }),
      (tuesday, keyholder),
      (tuesday, helper),
    ] {
      expect village.librarian.send(Server.asking.ask(slot, request)) fails e and e.kind is :invalid
    }

    expect village.dee.send(Server.asking.ask(wednesday, helper)) fails e and e.kind is :forbidden
    for request in [keyholder, helper] {
      village.librarian.send(Server.asking.ask(wednesday, request))
    }

    expect village.dee.send(Server.asking.cancel(wednesday, helper)) fails e
      and e.kind is :forbidden

    _ = village.dee.send(Server.signing.sign(wednesday, :desk))
    withdraw_from(village.dee, wednesday)
    expect village.requests_on(wednesday) == [keyholder]

    village.librarian.send(Server.planning.remove(wednesday, Seen.of(0)))
    village.librarian.send(Server.planning.add(wednesday.date, oclock(10), oclock(13)))
    expect village.requests_on(wednesday).is_empty()
  })
}

type Ending = withdraws | loses_role | leaves | is_called_off

test "a request for cover ends with its line or its session, and doesn't come back with them"
    with scenarios {
  ending = each(Ending.withdraws, :loses_role, :leaves, :is_called_off)
  play(() => {
    village = set_up_village()
    (librarian, kit_id) = (village.librarian, village.ids["Kit"])
    village.kit_asks()
    match ending {
      :withdraws => withdraw_from(village.kit, tuesday)
      :loses_role => village.take_role_from("Kit", :keyholder)
      :leaves => {
        told = librarian.send(Server.clearances.at_stake(kit_id, none))
        librarian.send(Server.clearances.mark_left(kit_id, Seen.of(told)))
      }
      :is_called_off => librarian.send(Server.planning.call_off(tuesday, "Snow"))
    }

    expect village.requests_on(tuesday).is_empty()
    expect village.kit_asks() fails _

    librarian.send(Server.planning.put_back(tuesday))
    librarian.send(Server.clearances.welcome_back(kit_id))
    librarian.send(Server.clearances.clear(kit_id, :keyholder))
    _ = librarian.post_call(Server.ringing.write_in(tuesday, :keyholder, kit_id))
    expect row_for(librarian, tuesday).is_open and village.requests_on(tuesday).is_empty()
  })
}

test "a request stands until its session's last minute, and none is made after" with scenarios {
  play(() => {
    village = set_up_village()
    village.kit_asks()
    wait_until(last_minute(tuesday))
    expect village.requests_on(tuesday) == [village.cover("Kit")]
    wait_until(closes_at(tuesday))
    expect village.requests_on(tuesday).is_empty() and village.is_open_with(["Kit", "Dee"])
    expect village.kit_asks() fails e and e.message.contains("is over")
  })
}

type Place = sheet | my_sessions | warning

test "cover is asked for from the sheet, My sessions or the warning, and marked until it's cancelled"
    with scenarios, test_tabs {
  place = each(Place.sheet, :my_sessions, :warning)
  play(() => {
    village = set_up_village()
    tab = village.kit.open_tab(if place is :my_sessions { "/mine" } else { "/roster" })
    if place is :warning {
      tab.click("Take off Kit, Tuesday 2 March, 10am – 1pm")
      tab.click("Ask for cover instead")
    } else {
      tab.click("Ask for cover, Tuesday 2 March, 10am – 1pm")
    }

    expect tab.texts(css(".request")) == ["Cover wanted Cancel"] and tab.count(css("dialog")) == 0
    eves_tab = village.eve.open_tab("/roster")
    expect on_tuesday(eves_tab, ".line")
      == ["Keyholder Kit Cover wanted", "Desk helper Dee", "Desk helper Sign here", "Trainee"]
    expect on_tuesday(eves_tab, ".verdict") == ["Open"]

    tab.click("Cancel asking for cover for Kit, Tuesday 2 March, 10am – 1pm")
    expect tab.texts(css(".request")) == ["Ask for cover"]
  })
}

test "the librarian asks from a session's menu, and a request for help highlights nothing"
    with scenarios, test_tabs {
  play(() => {
    village = set_up_village()
    tab = village.librarian.open_tab("/roster")
    tab.click("Change Tuesday 2 March, 10am – 1pm")
    expect tab.texts(css("[role=menuitem]"))
      == ["Ask for cover for Kit", "Ask for cover for Dee", "Call it off"]
    tab.click("Ask for cover for Dee")
    expect village.requests_on(tuesday) == [village.cover("Dee", :desk)]
    tab.click("Cancel asking for cover for Dee, Tuesday 2 March, 10am – 1pm")

    tab.click("Change Wednesday 3 March, 10am – 1pm")
    expect tab.texts(css("[role=menuitem]"))
      == ["Ask for a keyholder", "Ask for a desk helper", "Call it off", "Remove it from the sheet"]
    tab.click("Ask for a keyholder")
    adas_tab = village.ada.open_tab("/roster")
    expect adas_tab.texts(css(".line:has(.wanted)")) == ["Keyholder Sign here Help wanted"]
    expect adas_tab.count(css(".deciding")) == 0

    tab.click("Cancel asking for a keyholder, Wednesday 3 March, 10am – 1pm")
    expect tab.count(css(".wanted")) == 0
  })
}

test "the printed sheet has a request's mark, and none of its buttons" with scenarios, test_tabs {
  play(() => {
    village = set_up_village()
    village.kit_asks()
    _ = village.kit.send(Server.signing.sign(wednesday, :keyholder))
    tab = village.kit.open_tab("/roster")
    tab.set_printing(true)
    expect tab.is_visible(css(".wanted")) and not tab.is_visible(css(".request button"))
  })
}
