import test_tabs { css }
import server/scenarios { checkpoint }
import ./clearances
import ./main { play }
import ./people
import ./planning
import ./ringing
import ./signing
import ./helpers/accounts { invited }
import ./helpers/calendar { at, tuesday, wednesday }
import ./helpers/inbox { emails_to, mailed }
import ./helpers/pages { on_tuesday }
import ./helpers/sheet { put_up_march, signed_up }
import ./helpers/village { set_up_village }

test "the librarian sees who could fill a line, least busy first, and writes one in"
    with scenarios, test_tabs {
  play(() => {
    librarian = put_up_march()
    _ = signed_up("Amy", :desk, [at(3, 10), at(31, 10)])
    _ = signed_up("Bea", :desk, [at(5, 10), at(6, 10)])
    librarian.send(Server.planning.call_off(at(6, 10), "Fete"))
    _ = signed_up("Cal", :trainee, [])
    _ = invited("Kit", [:keyholder, :desk]).0.send(Server.signing.sign(tuesday, :keyholder))
    zed = librarian.send(Server.people.add("Zed", "01632 960999", none))
    librarian.send(Server.clearances.clear(zed, :desk))

    tab = librarian.open_tab("/roster")
    tab.click("Find someone: desk helper, Tuesday 2 March, 10am – 1pm")
    expect tab.texts(css("dialog li > div"))
      == ["Zed 0 sessions that month", "Bea 1 session that month", "Amy 2 sessions that month"]
    expect tab.attribute("01632 960999", "href") == "tel:01632960999"
    tab.click("Write in Zed")
    expect on_tuesday(tab, ".name") == ["Kit", "Zed"] and on_tuesday(tab, ".verdict") == ["Open"]
    expect tab.count(css("dialog")) == 0
  })
}

test "only the librarian writes someone in, and only for a role that they're cleared for"
    with scenarios {
  play(() => {
    librarian = put_up_march()
    ((dee, _), (_, kit_id)) = (invited("Dee", [:desk]), invited("Kit", [:keyholder]))
    expect dee.send(Server.ringing.write_in(tuesday, :keyholder, kit_id)) fails e
      and e.kind is :forbidden
    expect dee.send(Server.ringing.candidates(tuesday, :blank(:keyholder))) fails e
      and e.kind is :forbidden
    expect librarian.send(Server.ringing.write_in(tuesday, :desk, kit_id)) fails e
      and e.message.contains("cleared")
  })
}

test "the librarian writes in the cover from her list, and only while its request stands"
    with scenarios, test_tabs {
  play(() => {
    village = set_up_village()
    (librarian, ids) = (village.librarian, village.ids)
    with_cal = Server.ringing.write_in_cover(tuesday, village.cover("Kit"), ids["Cal"])
    expect librarian.send(with_cal) fails e and e.message.contains("has gone")
    expect librarian.send(Server.ringing.candidates(tuesday, :cover(village.cover("Kit"))))
      .is_empty()

    village.kit_asks()
    expect village.kit.send(with_cal) fails e and e.kind is :forbidden
    expect librarian.send(
      Server.ringing.write_in_cover(tuesday, village.cover("Kit"), ids["Eve"])
    ) fails e and e.message.contains("cleared")

    tab = librarian.open_tab("/roster")
    tab.click("Find cover for Kit, Tuesday 2 March, 10am – 1pm")
    expect tab.texts(css("dialog li > div"))
      == ["Ada", "Ben", "Cal"].map(name => "{name} 0 sessions that month")
    tab.click("Write in Cal")
    expect village.is_open_with(["Cal", "Dee"]) and tab.count(css("dialog, .wanted")) == 0
  })
}

test "the librarian can ask everyone on a list, in place of ringing them"
    with scenarios, test_tabs {
  play(() => {
    village = set_up_village()
    tab = village.librarian.open_tab("/desk")
    tab.click("Find a desk helper for Wednesday 3 March, 10am – 1pm")
    tab.click("Ask them all")
    expect tab.is_visible("The roster is asking them too.")
    expect village.requests_on(wednesday) == [Request { duty: :desk }]
  })
}

test "a trainee's line has a list but no request, and a no from it covers a later request"
    with scenarios, test_tabs {
  play(() => {
    village = set_up_village()
    village.clear("Ada", :trainee)
    tab = village.librarian.open_tab("/roster")
    tab.click("Write in: trainee, Tuesday 2 March, 10am – 1pm")
    expect tab.texts(css("dialog h2")) == ["Find a trainee"] and not tab.is_visible("Ask them all")
    expect tab.texts(css("dialog li > div")) == ["Ada 0 sessions that month"]
    tab.click("Note that Ada can't")

    since = checkpoint()
    village.kit_asks()
    expect mailed(since) == ["ben"]
    expect emails_to("ben", since)[0].subject == "Can you help on Tuesday 2 March, 10am – 1pm?"
    expect village.ada.open_tab("/mine").texts(css(".appeals .row"))
      == ["You said no Take the line"]
  })
}
