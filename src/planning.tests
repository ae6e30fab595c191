import calls { Seen }
import tasks
import test_tabs { css, open_tab }
import server/scenarios { becomes_true, wait }
import ./main { play }
import ./planning
import ./roster
import ./signing
import ./timetable
import ./withdrawing
import ./helpers/accounts { invited }
import ./helpers/calendar { at, in_march, oclock, tuesday, wait_until }
import ./helpers/pages { on_tuesday }
import ./helpers/sheet { own_warning, put_up_march, reserve, row_for, signed_up }
import ./helpers/village { set_up_village }

const change_tuesday = "Change Tuesday 2 March, 10am – 1pm"

test "a new count of books reaches someone who is about to withdraw" with scenarios, test_tabs {
  play(() => {
    tab = put_up_march().open_tab("/roster")
    kit = signed_up("Kit", :keyholder, [tuesday])
    told = own_warning(kit, tuesday)
    wait(1s)
    tab.click("0 reserved: Tuesday 2 March, 10am – 1pm")
    tab.type("Due for collection", "-1")
    tab.click("Save")
    expect tab.is_visible("Enter a number from 0 to 999.")
    tab.type("Due for collection", "1")
    tab.click("Save")
    expect on_tuesday(tab, ".books") == ["Reserved books 1"]

    expect kit.send(Server.withdrawing.withdraw(Seen.of(told))) fails e
      and e.code == "changed_elsewhere"
    kits_tab = kit.open_tab("/roster")
    kits_tab.click("Take off Kit, Tuesday 2 March, 10am – 1pm")
    expect kits_tab.is_visible("1 reserved book is due for collection then.")
  })
}

test "a session that's called off leaves the notice, and comes back with its names"
    with scenarios, test_tabs {
  play(() => {
    librarian = put_up_march()
    _ = (signed_up("Kit", :keyholder, [tuesday]), signed_up("Dee", :desk, [tuesday]))
    (tab, door) = (librarian.open_tab("/roster"), open_tab("/", browser: "door"))
    tab.click(change_tuesday)
    tab.click("Call it off")
    tab.type("Reason", "Burst pipe")
    tab.click("Call off")
    expect on_tuesday(tab, ".verdict") == ["Called off Burst pipe"]
    expect becomes_true(3s, () => door.texts(css(".notice-day dd"))[1] == "Closed Burst pipe")
    expect invited("Dot", [:desk]).0.send(Server.signing.sign(tuesday, :desk)) fails e
      and e.message.contains("called off")

    tab.click(change_tuesday)
    tab.click("Put it back on")
    expect becomes_true(3s, () => door.texts(css(".notice-day dd"))[1] == "10am – 1pm")
  })
}

test "the librarian adds sessions, and removes one only while it's blank"
    with scenarios, test_tabs {
  play(() => {
    librarian = put_up_march()
    _ = signed_up("Tam", :trainee, [at(3, 10)])
    expect librarian.send(Server.planning.remove(at(3, 10), Seen.of(0))) fails e
      and e.message.contains("call it off")

    tab = librarian.open_tab("/roster")
    tab.click("Add a session")
    tab.type("Opens", "17:00")
    tab.type("Closes", "19:30")
    tab.click("Add")
    tab.click("Add a session")
    tab.click("Add")
    tab.click(change_tuesday)
    tab.click("Remove it from the sheet")
    tab.click("Remove")
    expect tab.texts(css("li .when"))[..4]
      == ["Mon 1 10am – 1pm", "Mon 1 2pm – 5pm", "Mon 1 5pm – 7.30pm", "Tue 2 2pm – 5pm"]

    librarian.send(Server.timetable.put_up(tuesday.date.year_month()))
    expect librarian.send(Server.planning.remove(tuesday, Seen.of(0))) fails e
      and e.kind is :not_found
  })
}

test "an added session lasts until it closes by the branch's clock, in summer too" with scenarios {
  (slot, closes) = each((at(7, 10), in_march(7, 13)), (at(28, 10), in_march(28, 12)))
  play(() => {
    put_up_march().send(Server.planning.add(slot.date, oclock(10), oclock(13)))
    wait_until(closes - 1m)
    dee = signed_up("Dee", :desk, [slot])
    expect not row_for(dee, slot).has_ended
    wait_until(closes)
    expect row_for(dee, slot).has_ended
  })
}

test "a session can't be backwards, past, off the sheet or on top of another" with scenarios {
  (month, day, opens, closes, complaint) = each(
    (3, 2, 19, 18, "later than it opens"),
    (3, 1, 7, 9, "already passed"),
    (4, 1, 10, 13, "April 2027 first"),
    (3, 2, 10, 13, "already on the sheet"),
    (3, 2, 12, 14, "overlaps the session of 10am – 1pm"),
  )
  play(() => {
    date = time.Date.of(2027, month, day) else never
    adding = Server.planning.add(date, oclock(opens), oclock(closes))
    expect put_up_march().send(adding) fails e and e.message.contains(complaint)
  })
}

test "other hours can replace a session that's called off, which then can't come back"
    with scenarios {
  play(() => {
    librarian = put_up_march()
    librarian.send(Server.planning.call_off(tuesday, "Opening later"))
    librarian.send(Server.planning.add(tuesday.date, oclock(11), oclock(14)))
    expect librarian.send(Server.planning.put_back(tuesday)) fails e
      and e.message.contains("overlaps")
    expect row_for(librarian, tuesday).called_off == "Opening later"
  })
}

test "of three overlapping sessions that are added at once, one goes on the sheet" with scenarios {
  play(() => {
    (librarian, sunday) = (put_up_march(), at(7, 10).date)
    adding = [(9, 12), (10, 13), (11, 14)].map(
      ((opens, closes)) => Server.planning.add(sunday, oclock(opens), oclock(closes))
    )
    simulate(only: [], () => {
      replies = tasks.map_index(adding.size, i => librarian.post_call(adding[i]))
      expect replies.count(reply => reply.contains("overlaps")) == 2
      expect librarian.send(Server.roster.sheet(none)).rows.count(row => row.slot.date == sunday)
        == 1
    })
  })
}

test "a session isn't removed on the word that no books are due, if some have been reserved since"
    with scenarios, test_tabs {
  play(() => {
    librarian = put_up_march()
    tab = librarian.open_tab("/roster")
    tab.click(change_tuesday)
    tab.click("Remove it from the sheet")
    expect tab.is_visible("No reserved books are due for collection then.")
    reserve(librarian, tuesday, 9)
    wait(5s)
    tab.click("Remove")
    expect on_tuesday(tab, ".books") == ["Reserved books 9"]

    tab.click(change_tuesday)
    tab.click("Remove it from the sheet")
    expect tab.is_visible("9 reserved books are due for collection then.")
    tab.click("Remove")
    expect on_tuesday(tab, ".books").is_empty()
  })
}

test "a reason for calling a session off has up to 60 characters" with scenarios, test_tabs {
  play(() => {
    tab = set_up_village().librarian.open_tab("/roster")
    tab.click(change_tuesday)
    tab.click("Call it off")
    tab.type("Reason", "x".repeat(61))
    tab.click("Call off")
    expect tab.is_visible("Give a reason of up to 60 characters.")
    expect on_tuesday(tab, ".verdict") == ["Open"]
    tab.type("Reason", "x".repeat(60))
    tab.click("Call off")
    expect on_tuesday(tab, ".verdict") == ["Called off {"x".repeat(60)}"]
  })
}
