import tasks
import test_tabs { css }
import server/scenarios { wait }
import ./account
import ./clearances
import ./main { play }
import ./notice
import ./planning
import ./roster
import ./signing
import ./withdrawing
import ./helpers/accounts { id_of, invited, signed_in }
import ./helpers/calendar { at, closes_at, tuesday, wait_until }
import ./helpers/sheet { names_on, put_up_march, reserve, signed_up }

test "handing back a key takes a name off its coming keyholder lines, and no others"
    with scenarios, test_tabs {
  play(() => {
    librarian = put_up_march()
    (kit, _) = invited("Kit", [:keyholder, :desk])
    for slot in [at(1, 14), tuesday, at(3, 10)] {
      _ = kit.send(Server.signing.sign(slot, :keyholder))
    }

    _ = kit.send(Server.signing.sign(at(5, 10), :desk))
    _ = signed_up("Dee", :desk, [at(1, 14), tuesday])
    reserve(librarian, tuesday, 7)
    wait_until(closes_at(at(1, 14)))

    tab = librarian.open_tab("/people")
    tab.click("Keyholder: Kit")
    expect tab.texts(css("dialog li")) == [
      "Tuesday 2 March, 10am – 1pm 7 reserved books are due Will close",
      "Wednesday 3 March, 10am – 1pm No reserved books are due",
    ]
    tab.click("Take the role away")
    expect tab.attribute("Keyholder: Kit", "aria-pressed") == "false"
    expect [at(1, 14), tuesday, at(3, 10), at(5, 10)].map(slot => names_on(kit, slot).join(" and "))
      == ["Kit and Dee", "Dee", "", "Kit"]
    expect kit.send(Server.notice.week(none)).open == [at(1, 14)]
    expect kit.send(Server.signing.sign(tuesday, :keyholder)) fails e
      and e.message.contains("cleared")
  })
}

test "the librarian is shown a line on a session that's called off, since that goes too"
    with scenarios, test_tabs {
  play(() => {
    librarian = put_up_march()
    kit = signed_up("Kit", :keyholder, [tuesday])
    _ = signed_up("Dee", :desk, [tuesday])
    librarian.send(Server.planning.call_off(tuesday, "Snow"))

    tab = librarian.open_tab("/people")
    tab.click("Keyholder: Kit")
    expect tab.texts(css("dialog li")) == ["Tuesday 2 March, 10am – 1pm No reserved books are due"]
    tab.click("Take the role away")
    librarian.send(Server.planning.put_back(tuesday))
    expect names_on(librarian, tuesday) == ["Dee"]
    expect kit.send(Server.notice.week(none)).open.is_empty()
  })
}

test "a line that's signed after the librarian has looked isn't taken off unseen" with scenarios {
  play(() => {
    (librarian, (kit, id)) = (put_up_march(), invited("Kit", [:keyholder]))
    told = Seen.of(librarian.send(Server.clearances.at_stake(id, none)))
    _ = kit.send(Server.signing.sign(tuesday, :keyholder))
    expect librarian.send(Server.clearances.revoke(id, :keyholder, told)) fails e
      and e.code == "changed_elsewhere"
    expect librarian.send(Server.clearances.mark_left(id, told)) fails e
      and e.code == "changed_elsewhere"
    expect names_on(kit, tuesday) == ["Kit"]
  })
}

test "if someone signs just as their key is taken back, only one of the two goes through"
    with scenarios {
  play(() => {
    (librarian, (kit, id)) = (put_up_march(), invited("Kit", [:keyholder]))
    simulate(only: [], () => {
      replies = tasks.map_index(2, i => {
        if i == 0 {
          return kit.post_call(Server.signing.sign(tuesday, :keyholder))
        }

        librarian.post_call(Server.clearances.revoke(id, :keyholder, Seen.of([])))
      })

      has_signed = replies[0].status() == 200
      expect replies[0].contains("cleared") == not has_signed
      expect replies[1].contains("read this again") == has_signed
      expect names_on(librarian, tuesday).has("Kit") == has_signed
      expect kit.send(Server.account.me())?.may_see_roster == has_signed
    })
  })
}

test "someone who leaves loses their lines and their sign-in, and comes back with no roles"
    with scenarios, test_tabs {
  play(() => {
    librarian = put_up_march()
    kit = signed_up("Kit", :keyholder, [tuesday])
    (id, tab) = (id_of(kit), librarian.open_tab("/people"))
    tab.click("More for Kit")
    tab.click("They've left")
    tab.click("Mark as left")
    expect names_on(librarian, tuesday).is_empty() and tab.is_visible("Has left")
    expect kit.send(Server.roster.sheet(none)) fails e and e.kind is :signed_out
    expect librarian.send(Server.clearances.clear(id, :desk)) fails e and e.kind is :invalid

    tab.click("More for Kit")
    tab.click("Welcome them back")
    expect signed_in("Kit").send(Server.roster.sheet(none)) fails e and e.kind is :forbidden
  })
}

test "someone who loses their last role or leaves gets nothing more through a page that's open"
    with scenarios, test_tabs {
  (has_left, status) = each((false, 403), (true, 401))
  play(() => {
    (librarian, kit) = (put_up_march(), signed_up("Kit", :keyholder, [tuesday]))
    (id, tab) = (id_of(kit), kit.open_tab("/roster"))
    told = librarian.send(Server.clearances.at_stake(id, none))
    if has_left {
      librarian.send(Server.clearances.mark_left(id, Seen.of(told)))
    } else {
      librarian.send(Server.clearances.revoke(id, :keyholder, Seen.of(told)))
    }

    _ = signed_up("Zebedee", :desk, [tuesday])
    wait(20s)
    expect tab.received_text().contains("Kit") and not tab.received_text().contains("Zebedee")
    expect kit.post_call(Server.signing.sign(tuesday, :keyholder)).status() == status
    expect kit.post_call(Server.withdrawing.withdraw(Seen.of(told[0]))).status() == status
  })
}
