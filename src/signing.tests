import tasks
import test_tabs { css, open_tab }
import server/scenarios { anonymous, becomes_true, kill, start }
import ./main { play }
import ./signing
import ./helpers/accounts { invited, join_by_form, joined, sign_in_by_form }
import ./helpers/calendar { at, closes_at, last_minute, tuesday, wait_until }
import ./helpers/pages { on_tuesday }
import ./helpers/sheet { names_on, put_up_march, signed_up }

test "the second signature stamps the session Open, and puts it on the notice"
    with scenarios, test_tabs {
  play(() => {
    _ = put_up_march()
    door = open_tab("/", browser: "door")
    _ = signed_up("Tam", :trainee, [tuesday])
    kits_tab = signed_up("Kit", :keyholder, [tuesday]).open_tab("/roster")
    expect on_tuesday(kits_tab, ".line:has(.deciding)") == ["Desk helper One more opens us"]
    tab = invited("Dee", [:desk]).0.open_tab("/roster")
    expect on_tuesday(tab, ".verdict") == ["Needs a desk helper"]
    expect tab.count(css(".deciding")) == 1
    expect door.texts(css(".notice-day dd")).all(hours => hours == "Closed")

    tab.click("Sign here to open: desk helper, Tuesday 2 March, 10am – 1pm")
    expect tab.is_visible("Thank you! You've opened the library on Tuesday 2 March, 10am – 1pm.")
    expect on_tuesday(tab, ".verdict") == ["Open"]
    expect on_tuesday(tab, ".line")
      == ["Keyholder Kit", "Desk helper Dee Ask for cover", "Desk helper", "Trainee Tam"]
    expect tab.count(css(".deciding")) == 0
    expect tab.texts(css("summary span"))[0] == "1 of 7 stamped Open"
    expect becomes_true(3s, () => door.is_visible("10am – 1pm"))
    expect door.texts(css(".notice-day dd"))
      == ["Closed", "10am – 1pm", "Closed", "Closed", "Closed", "Closed", "Closed"]
  })
}

test "a volunteer is offered, and given, only their own roles and one line a session"
    with scenarios, test_tabs {
  play(() => {
    _ = put_up_march()
    (dee, _) = invited("Dee", [:desk, :trainee])
    tab = dee.open_tab("/roster")
    expect on_tuesday(tab, ".line")
      == ["Keyholder", "Desk helper Sign here", "Desk helper", "Trainee Sign here"]
    expect dee.send(Server.signing.sign(tuesday, :keyholder)) fails e
      and e.message.contains("cleared")

    tab.click("Sign here: trainee, Tuesday 2 March, 10am – 1pm")
    expect tab.is_visible("Thank you! You're down for Tuesday 2 March, 10am – 1pm.")
    expect on_tuesday(tab, ".line")
      == ["Keyholder", "Desk helper Move here", "Desk helper", "Trainee Dee Ask for cover"]
    expect dee.send(Server.signing.sign(tuesday, :desk)) fails e
      and e.message.contains("one line each")
  })
}

test "a stranger can't sign, and nobody can sign for hours that aren't on the sheet"
    with scenarios {
  play(() => {
    _ = put_up_march()
    expect anonymous().send(Server.signing.sign(tuesday, :desk)) fails e and e.kind is :signed_out
    expect joined("mal").send(Server.signing.sign(tuesday, :desk)) fails e and e.kind is :forbidden
    expect invited("Dee", [:desk]).0.send(Server.signing.sign(at(2, 11), :desk)) fails e
      and e.kind is :not_found
  })
}

test "a session can be signed until it ends, and not after" with scenarios, test_tabs {
  play(() => {
    _ = put_up_march()
    (kit, _) = invited("Kit", [:keyholder])
    wait_until(last_minute(tuesday))
    dee = signed_up("Dee", :desk, [tuesday])
    wait_until(closes_at(tuesday))
    expect kit.send(Server.signing.sign(tuesday, :keyholder)) fails e
      and e.message.contains("is over")
    tab = kit.open_tab("/roster")
    expect on_tuesday(tab, "button").is_empty() and tab.count(css(".deciding")) == 0
    expect on_tuesday(tab, ".verdict") == ["Stayed closed"] and names_on(dee, tuesday) == ["Dee"]
  })
}

test "when five people claim a role at once, only as many get it as it has lines" with scenarios {
  (duty, lines) = each((Duty.keyholder, 1), (Duty.desk, 2), (Duty.trainee, 1))
  play(() => {
    librarian = put_up_march()
    rivals = ["a", "b", "c", "d", "e"].map(name => invited(name, [duty]).0)
    simulate(only: [], () => {
      replies =
        tasks.map_index(rivals.size, i => rivals[i].post_call(Server.signing.sign(tuesday, duty)))
      expect replies.count(reply => reply.status() == 200) == lines
      expect replies.count(reply => reply.contains("just taken")) == 5 - lines
      expect names_on(librarian, tuesday).size == lines
    })
  })
}

test "whoever loses the last line is told, and sees who has it" with scenarios, test_tabs {
  play(() => {
    _ = put_up_march()
    (kit, kay) = (invited("Kit", [:keyholder]).0, invited("Kay", [:keyholder]).0)
    (fast, slow) = (kit.open_tab("/roster"), kay.open_tab("/roster"))
    slow.set_network(:late_request(2s))
    slow.click("Sign here: keyholder, Tuesday 2 March, 10am – 1pm")
    fast.click("Sign here: keyholder, Tuesday 2 March, 10am – 1pm")
    expect becomes_true(10s, () => slow.is_visible("Someone else has just taken that line."))
    expect becomes_true(10s, () => on_tuesday(slow, ".name") == ["Kit"])
  })
}

test "a signature is saved once through a lost reply, and lasts through a restart"
    with scenarios, test_tabs {
  play(() => {
    librarian = put_up_march()
    tab = invited("Dee", [:desk]).0.open_tab("/roster")
    tab.set_network(each(:lost_request(1), :lost_reply(1)), only: "/_calls/signing")
    tab.click("Sign here: desk helper, Tuesday 2 March, 10am – 1pm")
    expect becomes_true(30s, () => on_tuesday(tab, ".name") == ["Dee"])
    expect not tab.has_text(css("body"), "one line each")
    kill()
    start([])
    expect names_on(librarian, tuesday) == ["Dee"]
  })
}

test "README.md's example takes a new library to its first opening" with scenarios, test_tabs {
  play(() => {
    (office, home) = (open_tab("/"), open_tab("/", browser: "private"))
    office.click("Volunteers")
    sign_in_by_form(office, "librarian", "a-password")
    office.click("People")
    office.click("Add a volunteer")
    office.type("Their name", "Kit")
    office.click("Add")
    office.click("Keyholder: Kit")
    office.click("Roster")
    office.click("Put up the sheet")
    office.click("Write in: keyholder, Monday 1 March, 2pm – 5pm")
    office.click("Write in Kit")
    expect office.texts(css("li .verdict"))[0] == "Needs a desk helper"

    home.click("Volunteers")
    join_by_form(home, "Dee")
    office.click("People")
    office.click("Desk helper: Dee")
    signing_up = "Sign here to open: desk helper, Monday 1 March, 2pm – 5pm"
    expect becomes_true(15s, () => home.is_visible(signing_up))
    home.click(signing_up)
    expect home.texts(css("li .verdict"))[0] == "Open"
    home.click("Notice")
    expect home.is_visible("We next open on Monday 1 March, 2pm – 5pm.")
    expect home.texts(css(".is-open dd")) == ["2pm – 5pm"]
  })
}
