import tasks
import test_tabs { css, open_tab }
import server/scenarios { becomes_true, wait }
import ./main { play }
import ./sample
import ./withdrawing
import ./helpers/accounts { signed_in }
import ./helpers/calendar { at, closes_at, last_minute, opens_at, tuesday, wait_until }
import ./helpers/pages { on_tuesday }
import ./helpers/sheet { names_on, own_warning, put_up_march, row_for, signed_up, withdraw_from }
import ./helpers/village { set_up_village }

const on_tuesday_morning = "Tuesday 2 March, 10am – 1pm"

test "whoever would close the library is told so first, with the books that are due"
    with scenarios, test_tabs {
  play(() => {
    librarian = signed_in("librarian")
    librarian.send(Server.sample.load())
    tab = signed_up("Kit", :keyholder, [at(4, 16)]).open_tab("/roster")
    door = open_tab("/", browser: "door")
    tab.click("Take off Kit, Thursday 4 March, 4pm – 7pm")
    expect tab.texts(css(".consequence p"))
      == ["This will close the library.", "5 reserved books are due for collection then."]
    tab.click("Keep the name on")
    expect door.texts(css(".notice-day dd"))[3] == "4pm – 7pm"

    tab.click("Take off Kit, Thursday 4 March, 4pm – 7pm")
    tab.click("Withdraw and close it")
    expect not names_on(librarian, at(4, 16)).has("Kit") and tab.count(css("dialog")) == 0
    expect becomes_true(3s, () => door.texts(css(".notice-day dd"))[3] == "Closed")
  })
}

test "someone who isn't needed, or whose session isn't open, is told that it closes nothing"
    with scenarios, test_tabs {
  play(() => {
    _ = put_up_march()
    tab = signed_up("Tam", :trainee, [tuesday]).open_tab("/roster")
    tab.click("Take off Tam, {on_tuesday_morning}")
    expect tab.texts(css(".consequence p")) == [
      "The library isn't down to open, so this closes nothing.",
      "No reserved books are due for collection then.",
    ]
    _ = (signed_up("Kit", :keyholder, [tuesday]), signed_up("Dee", :desk, [tuesday]))
    expect becomes_true(3s, () => tab.is_visible("The library will still open."))
    wait(1s)
    tab.click("Withdraw")
    expect on_tuesday(tab, ".name") == ["Kit", "Dee"] and on_tuesday(tab, ".verdict") == ["Open"]
  })
}

test "a helper whose partner withdraws meanwhile is told again before closing the library"
    with scenarios, test_tabs {
  play(() => {
    librarian = put_up_march()
    _ = signed_up("Kit", :keyholder, [tuesday])
    (dee, dot) = (signed_up("Dee", :desk, [tuesday]), signed_up("Dot", :desk, [tuesday]))
    tab = dot.open_tab("/roster")
    tab.click("Take off Dot, {on_tuesday_morning}")
    expect tab.is_visible("The library will still open.")
    tab.set_network(:late_request(2s), only: "/_calls/withdrawing")
    tab.click("Withdraw")
    withdraw_from(dee, tuesday)
    wait(5s)
    expect tab.is_visible("This will close the library.")
      and tab.has_text(css("dialog"), "read this again")
    expect names_on(librarian, tuesday) == ["Kit", "Dot"]
  })
}

test "of two helpers who withdraw at once, each counting on the other, one stays" with scenarios {
  play(() => {
    librarian = put_up_march()
    _ = signed_up("Kit", :keyholder, [tuesday])
    helpers = ["Dee", "Dot"].map(name => signed_up(name, :desk, [tuesday]))
    told = helpers.map(helper => own_warning(helper, tuesday))
    simulate(only: [], () => {
      replies =
        tasks.map_index(2, i => helpers[i].post_call(Server.withdrawing.withdraw(Seen.of(told[i]))))
      expect replies.count(reply => reply.contains("read this again")) == 1
      expect row_for(librarian, tuesday).is_open and names_on(librarian, tuesday).size == 2
    })
  })
}

test "a volunteer can't remove another's name, but the librarian can" with scenarios, test_tabs {
  play(() => {
    librarian = put_up_march()
    (kit, dee) = (signed_up("Kit", :keyholder, [tuesday]), signed_up("Dee", :desk, [tuesday]))
    expect on_tuesday(dee.open_tab("/roster"), "button.name") == ["Dee"]
    removing_kit = Server.withdrawing.withdraw(Seen.of(own_warning(kit, tuesday)))
    expect dee.send(removing_kit) fails e and e.message == "You can only take your own name off."

    tab = librarian.open_tab("/roster")
    tab.click("Take off Kit, {on_tuesday_morning}")
    tab.click("Withdraw and close it")
    expect on_tuesday(tab, ".name") == ["Dee"]
    expect kit.send(removing_kit) fails e and e.message.contains("already been taken off")
  })
}

test "a keyholder who is taken ill can withdraw until the session's last minute" with scenarios {
  play(() => {
    _ = put_up_march()
    (kit, dee) = (signed_up("Kit", :keyholder, [tuesday]), signed_up("Dee", :desk, [tuesday]))
    wait_until(each(opens_at(tuesday) + 10m, last_minute(tuesday)))
    withdraw_from(kit, tuesday)
    expect names_on(dee, tuesday) == ["Dee"] and not row_for(dee, tuesday).is_open
  })
}

test "a name stays on a session that's over" with scenarios {
  play(() => {
    _ = put_up_march()
    kit = signed_up("Kit", :keyholder, [tuesday])
    told = own_warning(kit, tuesday)
    wait_until(closes_at(tuesday))
    expect row_for(kit, tuesday).signatures[0].warning is none
    expect kit.send(Server.withdrawing.withdraw(Seen.of(told))) fails e
      and e.message.contains("is over")
  })
}

test "a session's last stamp is the one that's kept" with scenarios, test_tabs {
  play(() => {
    _ = put_up_march()
    (kit, dee) = (signed_up("Kit", :keyholder, [tuesday]), signed_up("Dee", :desk, [tuesday]))
    wait_until(closes_at(tuesday) - 5m)
    withdraw_from(kit, tuesday)
    wait_until(closes_at(tuesday))
    expect on_tuesday(dee.open_tab("/roster"), ".verdict") == ["Stayed closed"]
  })
}

test "someone who has asked for cover is told that nobody has taken it, and withdrawing ends it"
    with scenarios, test_tabs {
  play(() => {
    village = set_up_village()
    village.kit_asks()
    tab = village.kit.open_tab("/mine")
    tab.click("Withdraw from {on_tuesday_morning}")
    expect tab.texts(css(".consequence p"))
      == ["This will close the library.", "4 reserved books are due for collection then."]
    expect tab.is_visible("Cover has been asked for, and nobody has taken the line yet.")
    expect not tab.is_visible("Ask for cover instead")
    tab.click("Withdraw and close it")
    expect village.tuesday() == "Closed: Dee desk" and village.requests_on(tuesday).is_empty()
  })
}
