import calls { Edit, Seen }
import tasks
import test_tabs { css }
import server/scenarios { TestClient, becomes_true, checkpoint, kill, start, wait }
import ../share/request { Request }
import ./asking
import ./clearances
import ./main { play }
import ./moving
import ./planning { BookCount }
import ./signing
import ./withdrawing
import ./helpers/accounts { id_of }
import ./helpers/calendar { closes_at, last_minute, tuesday, wait_until }
import ./helpers/inbox { emails_to, mailed }
import ./helpers/pages { old_page, on_tuesday, take_kits_line }
import ./helpers/sheet { own_warning, reserve, row_for, signed_up, withdraw_from }
import ./helpers/village { recruit_village, Village }

const when = "Tuesday 2 March, 10am – 1pm"
const to_keyholder = "Move here: keyholder, {when}"
const to_desk = "Move here: desk helper, {when}"
const line_is_taken = "Someone else has that line, so the name is still where it was."

// Dee is cleared as a keyholder too, so that she has a line to move to.
fn set_up(signers: [(Str, Duty)]) -> Village {
  village = recruit_village()
  village.clear("Dee", :keyholder)
  village.sign_for_tuesday(signers)
  village
}

// Returns whether they're told that they have opened the library.
fn moves(mover: TestClient, to: Duty) -> Bool {
  mover.send(Server.moving.move(own_warning(mover, tuesday), to))
}

test "one press moves a desk helper to the keyholder's line, which opens the library"
    with scenarios, test_tabs {
  play(() => {
    village = set_up([("Dee", :desk), ("Eve", :desk)])
    (tab, eves_tab, since) =
      (village.dee.open_tab("/roster"), village.eve.open_tab("/roster"), checkpoint())
    expect on_tuesday(tab, ".line")
      == ["Keyholder Move here", "Desk helper Dee Ask for cover", "Desk helper Eve", "Trainee"]
    expect tab.count(css("button", text: "Move here")) == 1
    expect not eves_tab.screen().contains("Move here")
    expect on_tuesday(eves_tab, ".deciding") == ["One more opens us"]

    tab.click(to_keyholder)
    expect tab.is_visible("Thank you! You've opened the library on {when}.")
    expect on_tuesday(tab, ".line")
      == ["Keyholder Dee Ask for cover", "Desk helper Eve", "Desk helper Move here", "Trainee"]
    expect village.tuesday() == "Open: Dee keyholder, Eve desk" and mailed(since) == ["eve"]
  })
}

test "someone alone on a session doesn't open it by moving to the highlighted line, and her request ends"
    with scenarios, test_tabs {
  play(() => {
    village = set_up([("Dee", :desk)])
    village.asks_for_cover("Dee", :desk)
    tab = village.dee.open_tab("/roster")
    expect on_tuesday(tab, ".line:has(.deciding)") == ["Keyholder Move here"]

    tab.click(to_keyholder)
    expect tab.is_visible("Thank you! You're down as keyholder on {when}.")
    expect not tab.screen().contains("opened") and village.tuesday() == "Closed: Dee keyholder"
    expect on_tuesday(tab, ".line")
      == ["Keyholder Dee Ask for cover", "Desk helper Move here", "Desk helper", "Trainee"]
    expect on_tuesday(tab, ".line:has(.deciding)") == ["Desk helper Move here"]
    expect row_for(village.librarian, tuesday).requests.is_empty()
  })
}

test "a line that wants cover can't be moved to, only taken by someone who isn't on the session"
    with scenarios, test_tabs {
  play(() => {
    village = set_up([("Kit", :keyholder), ("Dee", :desk), ("Eve", :desk)])
    village.asks_for_cover("Kit", :keyholder)
    for viewer in [village.dee, village.eve, signed_up("Tom", :trainee, [])] {
      expect on_tuesday(viewer.open_tab("/roster"), ".line")[0] == "Keyholder Kit Cover wanted"
    }

    expect moves(village.dee, :keyholder) fails e and e.message == line_is_taken
    village.ada.open_tab("/roster").click(take_kits_line)
    expect village.tuesday() == "Open: Ada keyholder, Dee desk, Eve desk"
  })
}

test "the librarian moves someone from the session's menu, which no other volunteer may"
    with scenarios, test_tabs {
  play(() => {
    village = set_up([("Dee", :desk), ("Eve", :desk)])
    village.librarian.send(Server.asking.ask(tuesday, Request { duty: :keyholder }))
    wait(10s)
    since = checkpoint()
    expect village.eve.send(
      Server.moving.move(own_warning(village.dee, tuesday), :keyholder)
    ) fails e and e.message == "You can only move your own name."
    expect village.tuesday() == "Closed: Dee desk, Eve desk"

    tab = village.librarian.open_tab("/roster")
    expect on_tuesday(tab, ".line")[0] == "Keyholder Find someone Help wanted Cancel"
    tab.click("Change {when}")
    expect tab.texts(css("[role=menuitem]"))
      == ["Ask for cover for Dee", "Ask for cover for Eve", "Move Dee to keyholder", "Call it off"]
    tab.click("Move Dee to keyholder")
    expect tab.is_visible("Dee is down as keyholder on {when}. That opens the library.")
    expect village.tuesday() == "Open: Dee keyholder, Eve desk"
    expect row_for(village.librarian, tuesday).requests.is_empty()
      and mailed(since) == ["dee", "eve"]
    expect emails_to("dee", since)[0].lines.has("You're down as keyholder.")
  })
}

test "the librarian is warned too before a move closes the library" with scenarios, test_tabs {
  play(() => {
    village = set_up([("Dee", :keyholder), ("Eve", :desk)])
    tab = village.librarian.open_tab("/roster")
    tab.click("Change {when}")
    tab.click("Move Dee to desk helper")
    expect tab.is_visible(
      "This will close the library. No reserved books are due for collection then."
    )
    expect village.tuesday() == "Open: Dee keyholder, Eve desk"

    tab.click("Move and close it")
    expect tab.is_visible("Dee is down as desk helper on {when}.")
    expect village.tuesday() == "Closed: Eve desk, Dee desk"
  })
}

test "a librarian who is on a session can move to a blank line, or write someone in there"
    with scenarios, test_tabs {
  play(() => {
    village = set_up([("Eve", :desk)])
    for duty in [Duty.keyholder, Duty.desk] {
      village.librarian.send(Server.clearances.clear(id_of(village.librarian), duty))
    }

    _ = village.librarian.send(Server.signing.sign(tuesday, :desk))
    tab = village.librarian.open_tab("/roster")
    expect on_tuesday(tab, ".line")[0] == "Keyholder Find someone Move here"
    tab.click(to_keyholder)
    expect village.tuesday() == "Open: The librarian keyholder, Eve desk"
  })
}

type Meanwhile = called_off | taken_off | over

test "a move from an old page is refused with the reason, and changes nothing"
    with scenarios, test_tabs {
  (meanwhile, reason) = each(
    (Meanwhile.called_off, "That session has been called off."),
    (Meanwhile.taken_off, "That name is no longer on that line."),
    (Meanwhile.over, "That session is over, so it can't be changed."),
  )
  play(() => {
    village = set_up([("Dee", :desk), ("Eve", :desk)])
    wait_until(last_minute(tuesday))
    tab = old_page(village.dee, address: "/roster")
    match meanwhile {
      :called_off => village.librarian.send(Server.planning.call_off(tuesday, "Snow"))
      :taken_off => village.librarian.send(
        Server.withdrawing.withdraw(Seen.of(own_warning(village.dee, tuesday)))
      )
      :over => wait_until(closes_at(tuesday))
    }

    before = row_for(village.librarian, tuesday)
    expect before.signatures.all(it => it.may_move_to.is_empty())
    tab.click(to_keyholder)
    expect becomes_true(10s, () => tab.is_visible(reason))
    expect row_for(village.librarian, tuesday) == before
  })
}

test "whoever would close the library by a move is told so first, and again if the books change"
    with scenarios, test_tabs {
  play(() => {
    village = set_up([("Dee", :keyholder), ("Eve", :desk)])
    reserve(village.librarian, tuesday, 4)
    tab = village.dee.open_tab("/roster")
    tab.click(to_desk)
    expect tab.is_visible(
      "This will close the library. 4 reserved books are due for collection then."
    )
    tab.click(css("dialog button", text: "Cancel"))
    expect village.tuesday() == "Open: Dee keyholder, Eve desk"

    tab.click(to_desk)
    _ = village.librarian.send(
      Server.planning.set_books(tuesday, Edit.of(BookCount(4), BookCount(5)))
    )
    expect becomes_true(10s, () => on_tuesday(tab, ".count") == ["5"])
    tab.click("Move and close it")
    expect tab.has_text(css("body"), "Moving it would close the library. 5 reserved books are due")
    expect village.tuesday() == "Open: Dee keyholder, Eve desk"

    tab.click(to_desk)
    expect tab.is_visible(
      "This will close the library. 5 reserved books are due for collection then."
    )
    tab.click("Move and close it")
    expect village.tuesday() == "Closed: Eve desk, Dee desk"
  })
}

test "whoever loses the line that they were moving to is told, though their button has gone"
    with scenarios, test_tabs {
  play(() => {
    village = set_up([("Dee", :desk), ("Eve", :desk)])
    tab = village.dee.open_tab("/roster")
    tab.set_network(:late_request(5s), only: "/_calls/moving")
    tab.click(to_keyholder)
    _ = village.ada.send(Server.signing.sign(tuesday, :keyholder))
    expect becomes_true(4s, () => not tab.is_visible(to_keyholder))
    expect becomes_true(10s, () => tab.is_visible(line_is_taken))
    wait(10s)  // until the late request has arrived too
    expect village.tuesday() == "Open: Ada keyholder, Dee desk, Eve desk"
  })
}

test "the warning about a move goes if the name comes off while it's being read"
    with scenarios, test_tabs {
  play(() => {
    village = set_up([("Dee", :keyholder), ("Eve", :desk)])
    tab = village.dee.open_tab("/roster")
    tab.click(to_desk)
    village.librarian.send(Server.withdrawing.withdraw(Seen.of(own_warning(village.dee, tuesday))))
    expect becomes_true(10s, () => on_tuesday(tab, ".name") == ["Eve"])
    expect not tab.is_visible("Move and close it") and village.tuesday() == "Closed: Eve desk"
  })
}

test "a move is made once through a lost reply, and lasts through a restart"
    with scenarios, test_tabs {
  play(() => {
    village = set_up([("Dee", :desk), ("Eve", :desk)])
    tab = village.dee.open_tab("/roster")
    tab.set_network(each(:lost_request(1), :lost_reply(1)), only: "/_calls/moving")
    tab.click(to_keyholder)
    expect becomes_true(
      30s,
      () => tab.is_visible("Thank you! You've opened the library on {when}."),
    )
    kill()
    start([])
    expect village.tuesday() == "Open: Dee keyholder, Eve desk"
  })
}

test "a trainee moves to the desk once he's cleared for it, below whoever is there, and nobody is emailed"
    with scenarios {
  play(() => {
    (village, tom) = (recruit_village(), signed_up("Tom", :trainee, [tuesday]))
    village.sign_for_tuesday([("Kit", :keyholder), ("Eve", :desk)])
    expect moves(tom, :desk) fails e and e.message.contains("cleared for the role")
    expect village.tuesday() == "Open: Kit keyholder, Eve desk, Tom trainee"

    village.librarian.send(Server.clearances.clear(id_of(tom), :desk))
    since = checkpoint()
    expect not moves(tom, :desk)
    expect village.tuesday() == "Open: Kit keyholder, Eve desk, Tom desk"
      and mailed(since).is_empty()
  })
}

test "when a move and a signature claim the last line at once, one gets it and the other is told"
    with scenarios {
  play(() => {
    village = set_up([("Dee", :desk), ("Eve", :desk)])
    shown = own_warning(village.dee, tuesday)
    simulate(only: [], () => {
      replies = tasks.map_index(2, i => if i == 0 {
        village.dee.post_call(Server.moving.move(shown, :keyholder))
      } else {
        village.ada.post_call(Server.signing.sign(tuesday, :keyholder))
      })

      if replies[0].status() == 200 {
        expect replies[1].contains("Someone else has just taken that line.")
        expect village.tuesday() == "Open: Dee keyholder, Eve desk"
      } else {
        expect replies[0].contains(line_is_taken) and replies[1].status() == 200
        expect village.tuesday() == "Open: Ada keyholder, Dee desk, Eve desk"
      }
    })
  })
}

test "nobody moves to their own role, or from a line that they've since left for another"
    with scenarios {
  play(() => {
    village = set_up([("Dee", :desk)])
    village.clear("Dee", :trainee)
    village.asks_for_cover("Dee", :desk)
    expect moves(village.dee, :desk) fails e and e.message.contains("already down for that role")
    expect row_for(village.librarian, tuesday).requests.size == 1

    at_the_desk = own_warning(village.dee, tuesday)
    _ = moves(village.dee, :trainee)
    expect village.dee.send(Server.moving.move(at_the_desk, :keyholder)) fails e
      and e.message == "That name is no longer on that line."
    expect village.tuesday() == "Closed: Dee trainee"
  })
}

test "a move to the blank desk line leaves the other's name, and her request for cover"
    with scenarios {
  play(() => {
    village = set_up([("Dee", :keyholder), ("Eve", :desk)])
    tom = signed_up("Tom", :trainee, [tuesday])
    village.librarian.send(Server.clearances.clear(id_of(tom), :desk))
    village.asks_for_cover("Eve", :desk)
    _ = moves(tom, :desk)
    expect village.tuesday() == "Open: Dee keyholder, Eve desk, Tom desk"
    expect row_for(village.librarian, tuesday).requests == [village.cover("Eve", :desk)]
  })
}

test "a move only closes the library with a true warning, and is then emailed as any closing is"
    with scenarios {
  play(() => {
    village = set_up([("Dee", :keyholder)])
    (dee, while_closed) = (village.dee, own_warning(village.dee, tuesday))
    _ = village.eve.send(Server.signing.sign(tuesday, :desk))
    expect dee.send(Server.moving.move(while_closed, :desk)) fails e
      and e.message.contains("would close the library. No reserved books are due")

    with_no_books = own_warning(village.dee, tuesday)
    reserve(village.librarian, tuesday, 4)
    expect dee.send(Server.moving.move(with_no_books, :desk)) fails e
      and e.message.contains("would close the library. 4 reserved books are due")
    expect village.tuesday() == "Open: Dee keyholder, Eve desk"

    wait(10s)
    since = checkpoint()
    expect not moves(village.dee, :desk)
    expect village.tuesday() == "Closed: Eve desk, Dee desk"
      and mailed(since) == ["eve", "librarian"]
  })
}

test "a move that closes nothing goes through, whatever the page had to say of closing or books"
    with scenarios {
  play(() => {
    village = set_up([("Dee", :keyholder), ("Eve", :desk)])
    shown = own_warning(village.dee, tuesday)
    withdraw_from(village.eve, tuesday)
    reserve(village.librarian, tuesday, 4)
    expect shown.closes_library and not village.dee.send(Server.moving.move(shown, :desk))
    expect village.tuesday() == "Closed: Dee desk"
  })
}

test "if one desk helper moves as the other withdraws, whichever would close the library is stopped"
    with scenarios {
  play(() => {
    village = set_up([("Kit", :keyholder), ("Dee", :desk), ("Eve", :desk)])
    village.clear("Dee", :trainee)
    (dees, eves) = (own_warning(village.dee, tuesday), own_warning(village.eve, tuesday))
    simulate(only: [], () => {
      replies = tasks.map_index(2, i => if i == 0 {
        village.dee.post_call(Server.moving.move(dees, :trainee))
      } else {
        village.eve.post_call(Server.withdrawing.withdraw(Seen.of(eves)))
      })

      expect replies.count(reply => reply.contains("has just changed")) == 1
      expect village.tuesday()
        == if replies[0].status() == 200 {
          "Open: Kit keyholder, Eve desk, Dee trainee"
        } else {
          "Open: Kit keyholder, Dee desk"
        }
    })
  })
}
