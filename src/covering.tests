import tasks
import test_tabs { css, open_tab }
import server/scenarios { becomes_true }
import ./asking
import ./clearances
import ./covering
import ./declining
import ./main { play }
import ./moving
import ./people
import ./planning
import ./ringing
import ./roster
import ./signing
import ./helpers/calendar { at, closes_at, last_minute, tuesday, wait_until, wednesday }
import ./helpers/pages { appeals_to, desk_requests, old_page, on_tuesday, take_kits_line }
import ./helpers/sheet { names_on, own_warning, withdraw_from }
import ./helpers/village { set_up_village }

const yes_to_kit = "Say yes as cover for Kit, Tuesday 2 March, 10am – 1pm"

const line_has_gone = "That line has gone. Someone else has taken it, or cover is no longer wanted."

test "everyone who could take a line finds its request, soonest first, and says yes there"
    with scenarios, test_tabs {
  play(() => {
    village = set_up_village()
    (librarian, far_off) = (village.librarian, at(31, 10))
    for slot in [far_off, wednesday] {
      librarian.send(Server.asking.ask(slot, Request { duty: :keyholder }))
    }

    village.kit_asks()
    expect appeals_to(village.ada) == [
      "Tuesday 2 March, 10am – 1pm Cover for Kit, as keyholder · 4 reserved books are due",
      "Wednesday 3 March, 10am – 1pm Help wanted, as keyholder · No reserved books are due",
      "Wednesday 31 March, 10am – 1pm Help wanted, as keyholder · No reserved books are due",
    ]
    expect [village.kit, village.eve, librarian].map(it => appeals_to(it).size) == [2, 0, 0]

    tab = village.ben.open_tab("/mine")
    tab.click(yes_to_kit)
    expect tab.is_visible("Thank you! You're down for Tuesday 2 March, 10am – 1pm.")
    expect village.is_open_with(["Ben", "Dee"]) and village.requests_on(tuesday).is_empty()
    tab.click("Say yes as a keyholder, Wednesday 3 March, 10am – 1pm")
    expect names_on(librarian, wednesday) == ["Ben"] and tab.count(css(".appeals li")) == 1
  })
}

test "the sheet offers a line that wants cover to just those who could take it, even after a no"
    with scenarios, test_tabs {
  play(() => {
    village = set_up_village()
    village.clear("Dee", :keyholder)
    village.kit_asks()
    village.ben.send(Server.declining.say_no(tuesday))
    viewers = [village.ada, village.ben, village.dee, village.eve, village.kit, village.librarian]
    expect viewers.map(viewer => on_tuesday(viewer.open_tab("/roster"), ".request:has(.wanted)"))
      == [
        ["Cover wanted Take the line"],
        ["Cover wanted Take the line"],
        ["Cover wanted"],
        ["Cover wanted"],
        ["Cover wanted Cancel"],
        ["Cover wanted Find someone Cancel"],
      ]

    tab = village.ada.open_tab("/roster")
    tab.click(take_kits_line)
    expect tab.is_visible("Thank you! You're down for Tuesday 2 March, 10am – 1pm.")
    expect on_tuesday(tab, ".line")[0] == "Keyholder Ada Ask for cover"
    expect village.is_open_with(["Ada", "Dee"])
  })
}

test "taking a line takes its role and a free hand, and of two who try at once only one gets it"
    with scenarios {
  play(() => {
    village = set_up_village()
    village.kit_asks()
    expect village.relieve("Kit", village.eve) fails e and e.message.contains("cleared")
    village.clear("Dee", :keyholder)
    expect village.relieve("Kit", village.dee) fails e
      and e.message.contains("already on this session")

    rivals = [village.ada, village.ben]
    taking = Server.covering.take_over(tuesday, village.cover("Kit"))
    simulate(only: [], () => {
      replies = tasks.map_index(2, i => rivals[i].post_call(taking))
      expect replies.count(reply => reply.status() == 200) == 1
      expect replies.count(reply => reply.contains(line_has_gone)) == 1
      expect village.is_open_with([if replies[0].status() == 200 { "Ada" } else { "Ben" }, "Dee"])
    })
  })
}

test "a yes that races a cancellation either takes the line or leaves it, and the loser is told"
    with scenarios {
  play(() => {
    village = set_up_village()
    village.kit_asks()
    simulate(only: [], () => {
      replies = tasks.map_index(2, i => if i == 0 {
        village.ada.post_call(Server.covering.take_over(tuesday, village.cover("Kit")))
      } else {
        village.kit.post_call(Server.asking.cancel(tuesday, village.cover("Kit")))
      })

      expect replies.count(reply => reply.status() == 200) == 1
      expect village.is_open_with([if replies[0].status() == 200 { "Ada" } else { "Kit" }, "Dee"])
    })
  })
}

test "a yes from an old page is refused, and a line can be handed on and taken back"
    with scenarios, test_tabs {
  play(() => {
    village = set_up_village()
    village.kit_asks()
    adas_tab = old_page(village.ada)
    village.kit_cancels()
    adas_tab.click(yes_to_kit)
    expect becomes_true(10s, () => adas_tab.is_visible(line_has_gone))
    expect village.is_open_with(["Kit", "Dee"])

    village.kit_asks()
    village.relieve("Kit", village.ben)
    village.asks_for_cover("Ben", :keyholder)
    expect village.relieve("Kit", village.ada) fails e and e.message == line_has_gone
    kits_tab = village.kit.open_tab("/mine")
    kits_tab.click("Say yes as cover for Ben, Tuesday 2 March, 10am – 1pm")
    expect village.is_open_with(["Kit", "Dee"])
      and kits_tab.texts(css(".request")) == ["Ask for cover"]
  })
}

test "a yes to one line doesn't take another that the same person has moved to" with scenarios {
  play(() => {
    village = set_up_village()
    for name in ["Kit", "Ada"] { village.clear(name, :desk) }

    village.kit_asks()
    withdraw_from(village.kit, tuesday)
    _ = village.kit.send(Server.signing.sign(tuesday, :desk))
    village.asks_for_cover("Kit", :desk)
    expect village.relieve("Kit", village.ada) fails e and e.message == line_has_gone
  })
}

test "cover takes the very desk line that wanted it, and the other keeps its name and request"
    with scenarios {
  (relieved, other, names) =
    each(("Dee", "Eve", ["Kit", "Ada", "Eve"]), ("Eve", "Dee", ["Kit", "Dee", "Ada"]))
  play(() => {
    village = set_up_village()
    village.clear("Ada", :desk)
    _ = village.eve.send(Server.signing.sign(tuesday, :desk))
    for name in ["Dee", "Eve"] {
      village.librarian.send(Server.asking.ask(tuesday, village.cover(name, :desk)))
    }

    village.relieve(relieved, village.ada, duty: :desk)
    expect village.is_open_with(names.map(name => Text(name)))
    expect village.requests_on(tuesday) == [village.cover(other, :desk)]
  })
}

test "a request that went with its session or its role can't be taken, though a blank line can"
    with scenarios, test_tabs {
  play(() => {
    village = set_up_village()
    village.kit_asks()
    village.librarian.send(Server.planning.call_off(tuesday, "Snow"))
    expect village.kit_asks() fails e and e.message == "That session has been called off."
    village.librarian.send(Server.planning.put_back(tuesday))
    expect village.is_open_with(["Kit", "Dee"]) and village.requests_on(tuesday).is_empty()

    village.kit_asks()
    bens_tab = old_page(village.ben)
    peoples_tab = village.librarian.open_tab("/people")
    peoples_tab.click("Keyholder: Kit")
    expect peoples_tab.texts(css("dialog .badge")) == ["Will close"]
    peoples_tab.click("Take the role away")
    bens_tab.click(yes_to_kit)
    expect becomes_true(10s, () => bens_tab.is_visible(line_has_gone))
    _ = village.ben.send(Server.signing.sign(tuesday, :keyholder))
    expect village.is_open_with(["Dee", "Ben"])
  })
}

test "a request is hidden from those with no role, and can't be taken once its session is over"
    with scenarios, test_tabs {
  play(() => {
    village = set_up_village()
    village.kit_asks()
    village.ada.send(Server.declining.say_no(tuesday))
    village.take_role_from("Ben", :keyholder)
    for tab in [village.ben.open_tab("/"), open_tab("/", browser: "door")] {
      expect tab.texts(css(".notice-day dd"))[1] == "10am – 1pm"
      for address in ["/", "/roster", "/mine"] {
        tab.visit(address)
        expect not tab.screen().contains("Kit") and not tab.screen().contains("wanted")
      }

      tab.close()
    }

    wait_until(last_minute(tuesday))
    expect desk_requests(village.librarian).size == 1 and appeals_to(village.ada).size == 1
    adas_tab = old_page(village.ada)
    wait_until(closes_at(tuesday))
    expect desk_requests(village.librarian).is_empty() and appeals_to(village.ada).is_empty()
    adas_tab.click(yes_to_kit)
    expect becomes_true(10s, () => adas_tab.has_text(css("body"), "That session is over"))
    expect on_tuesday(village.kit.open_tab("/roster"), ".line")[0] == "Keyholder Kit"
  })
}

test "two people may share a name, and one can cover for the other" with scenarios {
  play(() => {
    village = set_up_village()
    namesake = village.librarian.send(Server.people.add("Kit", "", "other.kit@example.com"))
    village.librarian.send(Server.clearances.clear(namesake, :keyholder))
    kits = village.librarian.send(Server.people.list()).filter(it => it.details.name == "Kit")
    expect kits.filter_map(it => it.email).sorted() == ["kit@example.com", "other.kit@example.com"]

    village.kit_asks()
    village.librarian.send(Server.ringing.write_in_cover(tuesday, village.cover("Kit"), namesake))
    expect village.is_open_with(["Kit", "Dee"])
    expect village.kit.send(Server.roster.mine()).signed.is_empty()
  })
}

test "where there are two reasons to refuse a line, signing, moving and cover each give their first"
    with scenarios {
  play(() => {
    village = set_up_village()
    village.librarian.send(Server.planning.call_off(tuesday, "Snow"))
    expect village.eve.send(Server.signing.sign(tuesday, :keyholder)) fails e
      and e.message == "That takes someone whom the librarian has cleared for the role."
    expect village.dee.send(
      Server.moving.move(own_warning(village.dee, tuesday), :keyholder)
    ) fails e and e.message == "That session has been called off."
    expect village.relieve("Kit", village.eve) fails e and e.message == line_has_gone
  })
}

test "a request for help has no line to take over" with scenarios {
  play(() => {
    (village, help) = (set_up_village(), Request { duty: :keyholder })
    village.librarian.send(Server.asking.ask(wednesday, help))
    expect village.ada.send(Server.covering.take_over(wednesday, help)) fails e
      and e.message == line_has_gone
    expect village.librarian.send(
      Server.ringing.write_in_cover(wednesday, help, village.ids["Ada"])
    ) fails e and e.message == line_has_gone
    expect names_on(village.librarian, wednesday).is_empty()
  })
}
