import server/scenarios { Checkpoint, checkpoint, wait }
import ./main { play }
import ./people { invited }
import ./planning
import ./ringing
import ./roster { put_up_march }
import ./signing { signed_up, tuesday }
import ./withdrawing { withdraw_from }

// Returns the first two lines of each mail that someone has been sent.
fn letters_to(name: Str, since: Checkpoint) -> List<Text> {
  wait(10s)
  since.outgoing_calls("MAIL {name}@example.com").map(sent => sent.body.lines()[..2].join(" "))
}

test "a closing is mailed to the others on the session and the librarian, and so is a reopening"
    with scenarios {
  play(() => {
    _ = put_up_march()
    (kit, _) = (signed_up("kit", :keyholder, [tuesday]), signed_up("dee", :desk, [tuesday]))
    _ = invited("amy", [:desk])
    wait(10s)

    closing = checkpoint()
    withdraw_from(kit, tuesday)
    expect letters_to("dee", closing)
      == ["As things stand, the library won't open. You're down as desk helper."]
    expect letters_to("librarian", closing)
      == ["As things stand, the library won't open. Your name isn't on it."]
    expect letters_to("kit", closing).is_empty() and letters_to("amy", closing).is_empty()

    opening = checkpoint()
    _ = kit.send(Server.signing.sign(tuesday, :keyholder))
    expect letters_to("dee", opening) == ["The library will open. You're down as desk helper."]
    expect letters_to("librarian", opening).is_empty()
  })
}

test "someone is told when the librarian writes them in or calls their session off" with scenarios {
  play(() => {
    (librarian, (_, id)) = (put_up_march(), invited("tam", [:trainee]))
    since = checkpoint()
    _ = librarian.send(Server.ringing.write_in(tuesday, :trainee, id))
    wait(10s)
    librarian.send(Server.planning.call_off(tuesday, "Snow"))
    expect letters_to("tam", since) == [
      "As things stand, the library won't open. You're down as trainee.",
      "It has been called off: Snow You're down as trainee.",
    ]
  })
}
