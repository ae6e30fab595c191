import calls { Seen }
import server/scenarios { Checkpoint, checkpoint, set_peer, wait }
import ./main { play }
import ./people { invited }
import ./planning
import ./ringing
import ./roster { put_up_march }
import ./signing { signed_up, tuesday }
import ./withdrawing { own_warning, withdraw_from }

// Returns the first two lines of each mail that someone has been sent.
fn letters_to(name: Str, since: Checkpoint) -> List<Text> {
  wait(10s)
  since.outgoing_calls("MAIL {name}@example.com").map(sent => sent.body.lines()[..2].join(" "))
}

test "a closing is mailed to the others on the session and the librarian, and so is a reopening"
    with scenarios {
  play(() => {
    _ = put_up_march()
    (kit, _) = (signed_up("kit", :keyholder, [tuesday]), signed_up("dee", :desk, [tuesday]))
    _ = invited("amy", [:desk])
    wait(10s)

    closing = checkpoint()
    withdraw_from(kit, tuesday)
    expect letters_to("dee", closing)
      == ["As things stand, the library won't open. You're down as desk helper."]
    expect letters_to("librarian", closing)
      == ["As things stand, the library won't open. Your name isn't on it."]
    expect letters_to("kit", closing).is_empty() and letters_to("amy", closing).is_empty()

    opening = checkpoint()
    _ = kit.send(Server.signing.sign(tuesday, :keyholder))
    expect letters_to("dee", opening) == ["The library will open. You're down as desk helper."]
    expect letters_to("librarian", opening).is_empty()
  })
}

test "someone is told when the librarian writes them in or calls their session off" with scenarios {
  play(() => {
    (librarian, (_, id)) = (put_up_march(), invited("tam", [:trainee]))
    since = checkpoint()
    _ = librarian.send(Server.ringing.write_in(tuesday, :trainee, id))
    wait(10s)
    librarian.send(Server.planning.call_off(tuesday, "Snow"))
    expect letters_to("tam", since) == [
      "As things stand, the library won't open. You're down as trainee.",
      "It has been called off: Snow You're down as trainee.",
    ]
  })
}

// Makes these changes while the mail relay is down, and returns what someone is sent afterwards.
fn letters_after_outage(name: Str, make_changes: fn()) -> List<Text> {
  wait(10s)
  set_peer("smtp", :down, optional: true)
  make_changes()
  wait(10s)
  since = checkpoint()
  set_peer("smtp", :ok, optional: true)
  wait(15m)
  letters_to(name, since)
}

test "someone who was taken off is told, even if the session is removed before the mail goes"
    with scenarios {
  play(() => {
    (librarian, kit) = (put_up_march(), signed_up("kit", :keyholder, [tuesday]))
    letters = letters_after_outage("kit", () => {
      librarian.send(Server.withdrawing.withdraw(Seen.of(own_warning(kit, tuesday))))
      librarian.send(Server.planning.remove(tuesday))
    })

    expect letters == ["It's no longer on the sheet. Your name isn't on it."]
  })
}
