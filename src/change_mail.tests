import calls { Seen }
import test_tabs
import server/scenarios { TestClient, checkpoint, kill, start, wait }
import ../share/duty { Duty }
import ../share/request { Request }
import ./asking
import ./clearances
import ./covering
import ./main { play }
import ./moving
import ./people
import ./planning
import ./ringing
import ./roster
import ./signing
import ./withdrawing
import ./helpers/accounts { id_of, invited }
import ./helpers/calendar { at, closes_at, last_minute, oclock, opens_at, tuesday, wait_until }
import ./helpers/inbox { during_outage, Email, emails_to, mailed }
import ./helpers/sheet {
  names_on, own_warning, put_up_march, reserve, row_for, signed_up, withdraw_from,
}
import ./helpers/slow_relay { Holdup, Holdups, play_with_slow_relay, SlowRelay, Stage }
import ./helpers/village { recruit_village, Village }

// The first two lines, which give the session's stamp and the reader's own line.
fn gist(email: Email) -> Text { email.lines[..2].join(" ") }

// All the lines above the link.
fn whole(email: Email) -> List<Text> {
  expect email.subject.starts_with("A change to")
  email.lines[..email.lines.find("") else panic("it has no link")]
}

test "a closing is mailed to the others on the session and the librarian, and so is a reopening"
    with scenarios {
  play(() => {
    _ = put_up_march()
    (kit, _) = (signed_up("kit", :keyholder, [tuesday]), signed_up("dee", :desk, [tuesday]))
    _ = invited("amy", [:desk])
    wait(10s)

    closing = checkpoint()
    withdraw_from(kit, tuesday)
    expect emails_to("dee", closing).map(gist)
      == ["As things stand, the library won't open. You're down as desk helper."]
    expect emails_to("librarian", closing).map(gist)
      == ["As things stand, the library won't open. Your name isn't on it."]
    expect emails_to("kit", closing).is_empty() and emails_to("amy", closing).is_empty()

    opening = checkpoint()
    _ = kit.send(Server.signing.sign(tuesday, :keyholder))
    expect emails_to("dee", opening).map(gist)
      == ["The library will open. You're down as desk helper."]
    expect emails_to("librarian", opening).is_empty()
  })
}

test "a withdrawal is mailed even when the session is under way, up to its last minute"
    with scenarios {
  moment = each(opens_at(tuesday) + 10m, last_minute(tuesday))
  play(() => {
    _ = put_up_march()
    (kit, _) = (signed_up("kit", :keyholder, [tuesday]), signed_up("dee", :desk, [tuesday]))
    wait_until(moment)
    since = checkpoint()
    withdraw_from(kit, tuesday)
    expect emails_to("dee", since).map(gist)
      == ["As things stand, the library won't open. You're down as desk helper."]
    expect emails_to("librarian", since).map(gist)
      == ["As things stand, the library won't open. Your name isn't on it."]
  })
}

test "someone is told when the librarian writes them in or calls their session off" with scenarios {
  play(() => {
    (librarian, (_, id)) = (put_up_march(), invited("tam", [:trainee]))
    since = checkpoint()
    _ = librarian.send(Server.ringing.write_in(tuesday, :trainee, id))
    wait(10s)
    librarian.send(Server.planning.call_off(tuesday, "Snow"))
    expect emails_to("tam", since).map(gist) == [
      "As things stand, the library won't open. You're down as trainee.",
      "It has been called off: Snow You're down as trainee.",
    ]
  })
}

test "someone who was taken off is told, even if the session is removed before the mail goes"
    with scenarios {
  play(() => {
    (librarian, kit) = (put_up_march(), signed_up("kit", :keyholder, [tuesday]))
    since = during_outage(() => {
      librarian.send(Server.withdrawing.withdraw(Seen.of(own_warning(kit, tuesday))))
      librarian.send(Server.planning.remove(tuesday, Seen.of(0)))
    })

    emails = emails_to("kit", since).map(gist)
    expect emails == ["It's no longer on the sheet. Your name isn't on it."]
  })
}

test "an email that's held up until its session is over isn't sent" with scenarios {
  (time_down, count) = each((30m, 1), (1h, 0))
  play(() => {
    _ = put_up_march()
    (kit, _) = (signed_up("kit", :keyholder, [tuesday]), signed_up("dee", :desk, [tuesday]))
    wait_until(closes_at(tuesday) - 1h)
    since = during_outage(() => {
      withdraw_from(kit, tuesday)
      wait(time_down)
    })

    emails = emails_to("dee", since).map(gist)
    expect emails.size == count
  })
}

type Change = write_in | take_off | call_off | put_back | remove | add_again

test "whatever the librarian does while the mail is down, one email tells a volunteer the truth" (
  changes: [Change; 6],
) with scenarios {
  set_time_limit(2m)
  play(() => {
    (librarian, kit) = (put_up_march(), signed_up("kit", :keyholder, [tuesday]))
    (id, told, believed) = (id_of(kit), Seen.of(own_warning(kit, tuesday)), truth_for(kit))
    since = during_outage(() => {
      for change in changes {
        _ = match change {
          :write_in => librarian.post_call(Server.ringing.write_in(tuesday, :keyholder, id))
          :take_off => librarian.post_call(Server.withdrawing.withdraw(told))
          :call_off => librarian.post_call(Server.planning.call_off(tuesday, "Snow"))
          :put_back => librarian.post_call(Server.planning.put_back(tuesday))
          :remove => {
            _ = librarian.post_call(Server.withdrawing.withdraw(told))
            librarian.post_call(Server.planning.remove(tuesday, Seen.of(0)))
          }
          :add_again =>
            librarian.post_call(Server.planning.add(tuesday.date, oclock(10), oclock(13)))
        }
      }
    })

    emails = emails_to("kit", since).map(gist)
    expect emails.size <= 1
    expect (emails.last() else believed) == truth_for(kit)
  })
}

// What the sheet shows a keyholder of Tuesday morning, when nobody else has signed.
fn truth_for(keyholder: TestClient) -> Text {
  row = keyholder.send(Server.roster.sheet(none)).rows.first_where(it => it.slot == tuesday)
    else return "It's no longer on the sheet. Your name isn't on it."
  stamp = row.called_off.map(reason => "It has been called off: {reason}")
    else "As things stand, the library won't open."
  line = if row.signatures.is_empty() {
    "Your name isn't on it."
  } else {
    "You're down as keyholder."
  }

  "{stamp} {line}"
}

test "a keyholder who keeps changing their mind doesn't pile up mail" with scenarios {
  play(() => {
    _ = put_up_march()
    (kit, _) =
      (signed_up("kit", :keyholder, [tuesday]), signed_up("dee", :desk, [tuesday, at(3, 10)]))
    since = during_outage(() => {
      _ = kit.send(Server.signing.sign(at(3, 10), :keyholder))
      withdraw_from(kit, tuesday)
      for _ in 0..20 {
        _ = kit.send(Server.signing.sign(tuesday, :keyholder))
        withdraw_from(kit, tuesday)
      }
    })

    emails = emails_to("dee", since).map(gist)
    expect emails.sorted() == [
      "As things stand, the library won't open. You're down as desk helper.",
      "The library will open. You're down as desk helper.",
    ]
  })
}

test "the count of books is only mailed to someone who may still see the roster" with scenarios {
  keeps_a_role = each(true, false)
  play(() => {
    (librarian, kit) = (put_up_march(), signed_up("kit", :keyholder, [tuesday]))
    reserve(librarian, tuesday, 7)
    (id, told, since) = (id_of(kit), own_warning(kit, tuesday), checkpoint())
    if keeps_a_role { librarian.send(Server.clearances.clear(id, :desk)) }
    librarian.send(Server.clearances.revoke(id, :keyholder, Seen.of([told])))
    expect emails_to("kit", since).map(gist)
      == ["As things stand, the library won't open. Your name isn't on it."]
    expect emails_to("kit", since)[0].lines.any(it => it.contains("7 reserved books"))
      == keeps_a_role
  })
}

// ## Requests for cover

const will_open = "The library will open."
const wont_open = "As things stand, the library won't open."
const as_keyholder = "You're down as keyholder."
const at_the_desk = "You're down as desk helper."
const not_on_it = "Your name isn't on it."
const four_books = "4 reserved books are due for collection then."
const still_stands = "Your request for cover still stands."
const no_request = "You have no request for cover. If you can't come, ask for cover or withdraw."

// Tuesday has 4 reserved books, and the first of these people has asked for cover. Dee is cleared
// as a keyholder too, so that she can move.
fn set_up_request(signers: [(Str, Duty)]) -> Village {
  village = recruit_village()
  village.clear("Dee", :keyholder)
  village.sign_for_tuesday(signers)
  reserve(village.librarian, tuesday, 4)
  village.asks_for_cover(signers[0].0, signers[0].1)
  wait(10s)
  village
}

test "someone whose session is put back on is told that they have no request for cover"
    with scenarios {
  play(() => {
    (village, called_off) = (set_up_request([("Kit", :keyholder), ("Eve", :desk)]), checkpoint())
    village.librarian.send(Server.planning.call_off(tuesday, "Snow"))
    snow = "It has been called off: Snow"
    expect emails_to("kit", called_off).map(whole) == [[snow, as_keyholder, four_books]]
    expect emails_to("eve", called_off).map(whole) == [[snow, at_the_desk, four_books]]

    since = checkpoint()
    village.librarian.send(Server.planning.put_back(tuesday))
    expect village.tuesday() == "Open: Kit keyholder, Eve desk"
    expect row_for(village.librarian, tuesday).requests.is_empty()
    expect emails_to("kit", since).map(whole) == [[will_open, as_keyholder, four_books, no_request]]
    expect emails_to("eve", since).map(whole) == [[will_open, at_the_desk, four_books, no_request]]
  })
}

test "a librarian who puts her own session back on is told that by the page"
    with scenarios, test_tabs {
  is_hers = each(true, false)
  play(() => {
    village = set_up_request([("Kit", :keyholder), ("Eve", :desk)])
    village.librarian.send(Server.people.set_role(village.ids["Kit"], :librarian))
    village.librarian.send(Server.planning.call_off(tuesday, "Snow"))
    tab = (if is_hers { village.kit } else { village.librarian }).open_tab("/roster")
    tab.click("Change Tuesday 2 March, 10am – 1pm")
    tab.click("Put it back on")
    expect tab.is_visible("Tuesday 2 March, 10am – 1pm is back on. {no_request}") == is_hers
  })
}

test "someone whom the librarian moves is told in one email that their request has ended"
    with scenarios {
  play(() => {
    (village, since) = (set_up_request([("Dee", :desk), ("Eve", :desk)]), checkpoint())
    _ = village.librarian.send(Server.moving.move(own_warning(village.dee, tuesday), :keyholder))
    expect emails_to("dee", since).map(whole) == [[will_open, as_keyholder, four_books, no_request]]
  })
}

type Sequel = librarian_cancels | kit_cancels | eve_withdraws | ada_takes_it

test "an email says whether its reader's request stands, and only their own cancelling sends none"
    with scenarios {
  sequel = each(Sequel.all)
  play(() => {
    (village, since) = (set_up_request([("Kit", :keyholder), ("Eve", :desk)]), checkpoint())
    request = village.cover("Kit")
    match sequel {
      :librarian_cancels => {
        village.librarian.send(Server.asking.cancel(tuesday, request))
        expect mailed(since) == ["kit"]
        expect emails_to("kit", since).map(whole)
          == [[will_open, as_keyholder, four_books, no_request]]
      }
      :kit_cancels => {
        village.kit.send(Server.asking.cancel(tuesday, request))
        expect mailed(since).is_empty()
      }
      :eve_withdraws => {
        withdraw_from(village.eve, tuesday)
        expect emails_to("kit", since).map(whole)
          == [[wont_open, as_keyholder, four_books, still_stands]]
        expect emails_to("librarian", since).map(whole) == [[wont_open, not_on_it, four_books]]
      }
      :ada_takes_it => {
        village.ada.send(Server.covering.take_over(tuesday, request))
        expect emails_to("kit", since).map(whole) == [[will_open, not_on_it, four_books]]
      }
    }
  })
}

// What can happen to Dee's line on Tuesday morning, and to the session around it.
type Event =
  | ask(Actor)
  | cancel(Actor)
  | move(Actor)
  | take_off(Actor)
  | write_in(Actor)
  | call_off
  | put_back
  | ada_covers
  | eve_comes_or_goes

type Actor = dee | librarian

// Returns false if it's refused, or doesn't apply to the session as it is.
fn try_event(village: Village, event: Event) -> Bool {
  (librarian, dee, eve) = (village.librarian, village.dee, village.eve)
  (id, names) = (village.ids["Dee"], names_on(librarian, tuesday))
  line = if names.has("Dee") { some(own_warning(dee, tuesday)) } else { none }
  request = Request { duty: line?.duty else :desk, cover_for: id }
  actors = [dee, librarian]
  reply = match event {
    :ask(by) => actors[Int(by)].post_call(Server.asking.ask(tuesday, request))
    :cancel(by) => actors[Int(by)].post_call(Server.asking.cancel(tuesday, request))
    :move(by) => {
      to: Duty = if request.duty is :desk { :keyholder } else { :desk }
      actors[Int(by)].post_call(Server.moving.move(line else return false, to))
    }
    :take_off(by) =>
      actors[Int(by)].post_call(Server.withdrawing.withdraw(Seen.of(line else return false)))
    :write_in(:dee) => dee.post_call(Server.signing.sign(tuesday, :keyholder))
    :write_in(:librarian) => librarian.post_call(Server.ringing.write_in(tuesday, :desk, id))
    :call_off => librarian.post_call(Server.planning.call_off(tuesday, "Snow"))
    :put_back => librarian.post_call(Server.planning.put_back(tuesday))
    :ada_covers =>
      village.ada.post_call(Server.covering.take_over(tuesday, village.cover("Dee", :keyholder)))
    :eve_comes_or_goes => if names.has("Eve") {
      eve.post_call(Server.withdrawing.withdraw(Seen.of(own_warning(eve, tuesday))))
    } else {
      eve.post_call(Server.signing.sign(tuesday, :desk))
    }
  }

  reply.status() == 200
}

// The email that would be true for Dee now, going by her own sheet.
fn true_email(village: Village) -> List<Text> {
  row = row_for(village.dee, tuesday)
  stamp = if row.called_off is not none {
    "It has been called off: Snow"
  } else if row.is_open {
    will_open
  } else {
    wont_open
  }

  hers = row.signatures.first_where(it => it.is_mine) else return [stamp, not_on_it, four_books]
  line = if hers.duty is :keyholder { as_keyholder } else { at_the_desk }
  if row.called_off is not none { return [stamp, line, four_books] }
  is_asking = row.requests.any(it => it.cover_for == hers.person_id)
  [stamp, line, four_books, if is_asking { still_stands } else { no_request }]
}

test "whatever others do, nobody who is still expected goes on believing that cover is being sought" (
  events: [Event; 10],
) with scenarios {
  set_time_limit(2m)
  play(() => {
    village = set_up_request([("Dee", :keyholder), ("Eve", :desk)])
    var believes = true  // She only knows what she has done or asked for, and what she's emailed.
    for event in events {
      since = checkpoint()
      if not try_event(village, event) { continue }
      if event is :ask(_) { believes = true }
      if event is :cancel(:dee) | :move(:dee) | :take_off(:dee) { believes = false }
      (emails, truth) = (emails_to("dee", since).map(whole), true_email(village))
      if emails.any(it => it.has(no_request) or it.has(not_on_it)) { believes = false }
      expect not (believes and truth.has(no_request))
      expect emails.is_empty() or emails == [truth]
    }
  })
}

// ## A slow relay

test "someone who is taken off and written back in hears that last, though the first email is slow"
    with scenarios, SlowRelay = Holdups {} {
  stage = each(Stage.all)
  play_with_slow_relay(() => {
    village = recruit_village()
    village.sign_for_tuesday([("Kit", :keyholder), ("Eve", :desk)])
    since = checkpoint()
    SlowRelay.hold_next("eve", Holdup { stage, time: 20s })
    village.librarian.send(Server.withdrawing.withdraw(Seen.of(own_warning(village.eve, tuesday))))
    wait(10s)
    _ = village.librarian.send(Server.ringing.write_in(tuesday, :desk, village.ids["Eve"]))
    expect emails_to("eve", since, after: 5m).map(gist).last() == "{will_open} {at_the_desk}"
  })
}

test "a slow email that the library will open doesn't arrive after the one that it won't"
    with scenarios, SlowRelay = Holdups {} {
  stage = each(Stage.all)
  play_with_slow_relay(() => {
    village = recruit_village()
    village.sign_for_tuesday([("Eve", :desk)])
    since = checkpoint()
    SlowRelay.hold_next("eve", Holdup { stage, time: 20s })
    _ = village.kit.send(Server.signing.sign(tuesday, :keyholder))
    wait(4s)
    withdraw_from(village.kit, tuesday)
    expect emails_to("eve", since, after: 5m).map(gist).last() == "{wont_open} {at_the_desk}"
  })
}

// The longest is more than one try at sending is given.
table Delay | time: Duration {
  short     | 7.5s
  long      | 20.5s
  too_long  | 70.5s
}

table Pause | time: Duration {
  moment    | 1s
  brief     | 4s
  longer    | 15s
}

// Whether Dee is owed an email, when this event has changed what would be true for her.
fn is_news(event: Event, was: [Text], is_now: [Text]) -> Bool {
  if event is :ask(_) | :cancel(:dee) | :move(:dee) | :take_off(:dee) | :write_in(:dee) {
    return false
  }

  was != is_now and not (was.has(not_on_it) and is_now.has(not_on_it))
}

test "however slow the relay, the last email follows the last news, and is true when it's accepted" (
  holdups: [(Stage, Delay)?; 4],
  steps: [(Event, Pause); 8],
) with scenarios, SlowRelay = Holdups {} {
  set_time_limit(2m)
  play_with_slow_relay(() => {
    (village, since) = (set_up_request([("Dee", :keyholder), ("Eve", :desk)]), checkpoint())
    for holdup in holdups {
      SlowRelay.hold_next("dee", match holdup {
        some((stage, delay)) => Holdup { stage, time: delay.time }
        none => Holdup { stage: :recipient, time: 0s }
      })
    }

    var may_be_last: List<List<Text>?> = [none], count = 0
    for i, (event, pause) in steps {
      was = true_email(village)
      _ = try_event(village, event)
      is_now = true_email(village)

      // These calls take a moment, so one that's accepted among them could be from either side.
      before_pause = emails_to("dee", since, after: 0s).size
      if before_pause > count { may_be_last = [some(was), some(is_now)] }
      count = emails_to("dee", since, after: if i + 1 < steps.size { pause.time } else { 10m }).size
      if count > before_pause or is_news(event, was, is_now) { may_be_last = [some(is_now)] }
    }

    expect may_be_last.has(emails_to("dee", since, after: 0s).map(whole).last())
  })
}

type Interruption = eve_signs | eve_leaves | session_ends | restart

test "an email that goes out of date before the relay has all of it is dropped"
    with scenarios, SlowRelay = Holdups {} {
  (interruption, expected) = each(
    (Interruption.eve_signs, "{will_open} {at_the_desk}"),
    (Interruption.restart, "{will_open} {at_the_desk}"),
    (Interruption.eve_leaves, ""),
    (Interruption.session_ends, ""),
  )
  play_with_slow_relay(() => {
    village = recruit_village()
    village.sign_for_tuesday([("Kit", :keyholder), ("Eve", :desk)])
    if interruption is :session_ends { wait_until(closes_at(tuesday) - 15s) }
    (id, since) = (village.ids["Eve"], checkpoint())
    SlowRelay.hold_next("eve", Holdup { stage: :recipient, time: 20s })
    village.librarian.send(Server.withdrawing.withdraw(Seen.of(own_warning(village.eve, tuesday))))
    wait(10s)
    match interruption {
      :eve_signs => _ = village.eve.send(Server.signing.sign(tuesday, :desk))
      :eve_leaves => village.librarian.send(Server.clearances.mark_left(id, Seen.of([])))
      :session_ends => {}
      :restart => {
        _ = village.librarian.send(Server.ringing.write_in(tuesday, :desk, id))
        kill()
        start([])
      }
    }

    expect emails_to("eve", since, after: 5m).map(gist).join(" / ") == expected
  })
}

test "a slow email holds up nobody else's" with scenarios, SlowRelay = Holdups {} {
  play_with_slow_relay(() => {
    village = recruit_village()
    village.sign_for_tuesday([("Kit", :keyholder), ("Eve", :desk)])
    since = checkpoint()
    SlowRelay.hold_next("kit", Holdup { stage: :last_line, time: 5m })
    village.librarian.send(Server.planning.call_off(tuesday, "Snow"))
    wait(2s)
    village.librarian.send(Server.planning.put_back(tuesday))
    expect mailed(since) == ["eve", "eve"]
    expect emails_to("kit", since, after: 5m).map(gist).last() == "{will_open} {as_keyholder}"
  })
}
