import test_tabs
import server/scenarios { checkpoint, kill, start, wait }
import ./asking
import ./clearances
import ./declining
import ./door
import ./main { play }
import ./ringing
import ./signing
import ./helpers/accounts { id_of }
import ./helpers/calendar { closes_at, tuesday, wait_until, wednesday }
import ./helpers/inbox { during_outage, emails_to, mailed }
import ./helpers/pages { appeals_to }
import ./helpers/slow_relay { Holdup, Holdups, play_with_slow_relay, SlowRelay }
import ./helpers/village { set_up_village }

test "a request is emailed once to those who could take it, and the cover only to whoever is relieved"
    with scenarios {
  play(() => {
    village = set_up_village()
    paper = village.librarian.send(Server.door.compare(tuesday.date))
    expect paper.is_posted and paper.now_closed.is_empty() and paper.now_open.is_empty()

    asked = checkpoint()
    village.kit_asks()
    wait(10s)
    village.kit_asks()
    expect mailed(asked) == ["ada", "ben"]
    expect emails_to("ada", asked)[0].lines == [
      "Cover is wanted for a keyholder on Tuesday 2 March, 10am – 1pm.",
      "Please say whether you can:",
      "",
      "https://app.example/mine",
    ]
    expect village.librarian.send(Server.door.compare(tuesday.date)) == paper

    taken = checkpoint()
    village.relieve("Kit", village.ben)
    expect mailed(taken) == ["kit"]
    expect emails_to("kit", taken)[0].lines[..2]
      == ["The library will open.", "Your name isn't on it."]
    expect village.librarian.send(Server.door.compare(tuesday.date)) == paper
  })
}

test "a request for help isn't emailed to the librarian who made it, though she could take it"
    with scenarios, test_tabs {
  play(() => {
    village = set_up_village()
    librarian = village.librarian
    librarian.send(Server.clearances.clear(id_of(librarian), :keyholder))
    since = checkpoint()
    librarian.send(Server.asking.ask(wednesday, Request { duty: :keyholder }))
    expect mailed(since) == ["ada", "ben", "kit"] and appeals_to(librarian).size == 1
    expect emails_to("kit", since)[0].lines[0]
      == "A keyholder is wanted for Wednesday 3 March, 10am – 1pm."
  })
}

test "asking again doesn't email someone who has said no" with scenarios {
  play(() => {
    village = set_up_village()
    village.kit_asks()
    wait(10s)
    since = checkpoint()
    village.ada.send(Server.declining.say_no(tuesday))
    village.kit_cancels()
    village.kit_asks()
    expect mailed(since) == ["ben"]

    covered = checkpoint()
    village.librarian.send(Server.ringing.note_no(tuesday, village.ids["Ben"]))
    village.librarian.send(
      Server.ringing.write_in_cover(tuesday, village.cover("Kit"), village.ids["Cal"])
    )
    expect mailed(covered) == ["kit"]
  })
}

test "an email that was held up isn't sent to someone who has since said no or lost the role"
    with scenarios {
  play(() => {
    village = set_up_village()
    since = during_outage(() => {
      village.kit_asks()
      village.ada.send(Server.declining.say_no(tuesday))
      village.take_role_from("Ben", :keyholder)
    })

    expect mailed(since).is_empty()
  })
}

test "nor is one that a slow relay was still taking when its request ended"
    with scenarios, SlowRelay = Holdups {} {
  play_with_slow_relay(() => {
    (village, since) = (set_up_village(), checkpoint())
    SlowRelay.hold_next("ada", Holdup { stage: :recipient, time: 20s })
    village.kit_asks()
    wait(10s)
    village.relieve("Kit", village.ben)
    wait(1m)
    expect mailed(since) == ["ben", "kit"]
  })
}

type Meanwhile = restart | cancelled | asked_again | ada_signs | ben_takes_it | session_ends

test "an email that was held up goes once, and only while its reader could still take the line"
    with scenarios {
  (meanwhile, expected) = each(
    (Meanwhile.restart, "ada ben"),
    (Meanwhile.asked_again, "ada ben"),
    (Meanwhile.cancelled, ""),
    (Meanwhile.ada_signs, "ben"),
    (Meanwhile.ben_takes_it, "kit"),
    (Meanwhile.session_ends, ""),
  )
  play(() => {
    village = set_up_village()
    village.clear("Ada", :trainee)
    wait_until(closes_at(tuesday) - 1h)
    since = during_outage(() => {
      village.kit_asks()
      match meanwhile {
        :restart => {
          kill()
          start([])
        }
        :cancelled => village.kit_cancels()
        :asked_again => {
          village.kit_cancels()
          village.kit_asks()
        }
        :ada_signs => _ = village.ada.send(Server.signing.sign(tuesday, :trainee))
        :ben_takes_it => village.relieve("Kit", village.ben)
        :session_ends => wait_until(closes_at(tuesday))
      }
    })

    expect mailed(since).join(" ") == expected
  })
}

test "each request on a session has its own email, which doesn't replace the one about a change"
    with scenarios {
  play(() => {
    village = set_up_village()
    librarian = village.librarian
    village.clear("Ada", :desk)
    _ = village.eve.send(Server.signing.sign(tuesday, :desk))
    since = during_outage(() => {
      librarian.send(Server.asking.ask(tuesday, village.cover("Dee", :desk)))
      village.relieve("Dee", village.ada, duty: :desk)
      for name in ["Ada", "Eve"] {
        librarian.send(Server.asking.ask(tuesday, village.cover(name, :desk)))
      }
    })

    expect mailed(since) == ["dee", "dee", "dee"]
  })
}

test "someone who is cleared after a request was made is asked, but isn't emailed"
    with scenarios, test_tabs {
  play(() => {
    (village, asked) = (set_up_village(), checkpoint())
    village.kit_asks()
    expect mailed(asked) == ["ada", "ben"]

    since = checkpoint()
    village.clear("Eve", :keyholder)
    expect mailed(since).is_empty()
    expect appeals_to(village.eve)
      == ["Tuesday 2 March, 10am – 1pm Cover for Kit, as keyholder · 4 reserved books are due"]
    expect village.librarian.open_tab("/desk").is_visible("0 of 4 said no")
  })
}
