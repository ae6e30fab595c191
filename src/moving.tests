import calls { Seen }
import tasks
import server/scenarios { TestClient, anonymous, checkpoint, wait }
import ../share/request { Request }
import ./asking
import ./clearances
import ./main { play }
import ./moving
import ./notice
import ./people { id_of, invited }
import ./planning { reserve }
import ./request_mail { mailed }
import ./roster { put_up_march }
import ./signing { row_for, tuesday }
import ./withdrawing { own_warning, withdraw_from }

const line_is_taken = "Someone else has that line, so the name is still where it was."

// Kit and Ada are keyholders, Eve is a desk helper, and Dee is both. Tom is a trainee.
data Cast { librarian: TestClient, people: Map<Text, TestClient> }

// These people have signed for Tuesday morning, in this order, and all the mail has gone.
fn set_up(signers: [(Str, Duty)]) -> Cast {
  var cast = Cast { librarian: put_up_march(), people: Map() }
  for name in ["Kit", "Ada"] { cast.people[name] = invited(name, [:keyholder]).0 }
  cast.people["Eve"] = invited("Eve", [:desk]).0
  cast.people["Dee"] = invited("Dee", [:keyholder, :desk]).0
  cast.people["Tom"] = invited("Tom", [:trainee]).0
  for (name, duty) in signers {
    _ = cast.people[name].send(Server.signing.sign(tuesday, duty))
  }

  wait(10s)
  cast
}

fn Cast.clear(self, name: Str, duty: Duty) {
  @librarian.send(Server.clearances.clear(id_of(@people[name]), duty))
}

fn Cast.asks_for_cover(self, name: Str, duty: Duty) {
  @people[name].send(Server.asking.ask(tuesday, Request { duty, cover_for: id_of(@people[name]) }))
}

// What someone's page has just shown of their own line.
fn Cast.line_of(self, name: Str) -> Warning { own_warning(@people[name], tuesday) }

// Returns whether they're told that they have opened the library.
fn Cast.moves(self, name: Str, to: Duty) -> Bool {
  @people[name].send(Server.moving.move(@line_of(name), to))
}

// Gives "Open: Dee keyholder, Eve desk", having checked that the notice agrees.
fn Cast.tuesday(self) -> Text {
  row = row_for(@librarian, tuesday)
  expect anonymous().send(Server.notice.week(none)).open.has(tuesday) == row.is_open
  lines = row.signatures.sorted_by(it => Int(it.duty)).map(it => "{it.name} {it.duty.name}")
  "{if row.is_open { "Open" } else { "Closed" }}: {lines.join(", ")}"
}

test "a trainee moves to the desk once he's cleared for it, below whoever is there, and nobody is emailed"
    with scenarios {
  play(() => {
    cast = set_up([("Tom", :trainee), ("Kit", :keyholder), ("Eve", :desk)])
    expect cast.moves("Tom", :desk) fails e and e.message.contains("cleared for the role")
    expect cast.tuesday() == "Open: Kit keyholder, Eve desk, Tom trainee"

    cast.clear("Tom", :desk)
    since = checkpoint()
    expect not cast.moves("Tom", :desk)
    expect cast.tuesday() == "Open: Kit keyholder, Eve desk, Tom desk" and mailed(since).is_empty()
  })
}

test "when a move and a signature claim the last line at once, one gets it and the other is told"
    with scenarios {
  play(() => {
    cast = set_up([("Dee", :desk), ("Eve", :desk)])
    shown = cast.line_of("Dee")
    simulate(only: [], () => {
      replies = tasks.map_index(2, i => if i == 0 {
        cast.people["Dee"].post_call(Server.moving.move(shown, :keyholder))
      } else {
        cast.people["Ada"].post_call(Server.signing.sign(tuesday, :keyholder))
      })

      if replies[0].status() == 200 {
        expect replies[1].contains("Someone else has just taken that line.")
        expect cast.tuesday() == "Open: Dee keyholder, Eve desk"
      } else {
        expect replies[0].contains(line_is_taken) and replies[1].status() == 200
        expect cast.tuesday() == "Open: Ada keyholder, Dee desk, Eve desk"
      }
    })
  })
}

test "nobody moves to their own role, or from a line that they've since left for another"
    with scenarios {
  play(() => {
    cast = set_up([("Dee", :desk)])
    cast.clear("Dee", :trainee)
    cast.asks_for_cover("Dee", :desk)
    expect cast.moves("Dee", :desk) fails e and e.message.contains("already down for that role")
    expect row_for(cast.librarian, tuesday).requests.size == 1

    at_the_desk = cast.line_of("Dee")
    _ = cast.moves("Dee", :trainee)
    expect cast.people["Dee"].send(Server.moving.move(at_the_desk, :keyholder)) fails e
      and e.message == "That name is no longer on that line."
    expect cast.tuesday() == "Closed: Dee trainee"
  })
}

test "a move to the blank desk line leaves the other's name, and her request for cover"
    with scenarios {
  play(() => {
    cast = set_up([("Dee", :keyholder), ("Eve", :desk), ("Tom", :trainee)])
    cast.clear("Tom", :desk)
    cast.asks_for_cover("Eve", :desk)
    _ = cast.moves("Tom", :desk)
    expect cast.tuesday() == "Open: Dee keyholder, Eve desk, Tom desk"
    expect row_for(cast.librarian, tuesday).requests
      == [Request { duty: :desk, cover_for: id_of(cast.people["Eve"]) }]
  })
}

test "a move only closes the library with a true warning, and is then emailed as any closing is"
    with scenarios {
  play(() => {
    cast = set_up([("Dee", :keyholder)])
    (dee, while_closed) = (cast.people["Dee"], cast.line_of("Dee"))
    _ = cast.people["Eve"].send(Server.signing.sign(tuesday, :desk))
    expect dee.send(Server.moving.move(while_closed, :desk)) fails e
      and e.message.contains("would close the library. No reserved books are due")

    with_no_books = cast.line_of("Dee")
    reserve(cast.librarian, tuesday, 4)
    expect dee.send(Server.moving.move(with_no_books, :desk)) fails e
      and e.message.contains("would close the library. 4 reserved books are due")
    expect cast.tuesday() == "Open: Dee keyholder, Eve desk"

    wait(10s)
    since = checkpoint()
    expect not cast.moves("Dee", :desk)
    expect cast.tuesday() == "Closed: Eve desk, Dee desk" and mailed(since) == ["eve", "librarian"]
  })
}

test "a move that closes nothing goes through, whatever the page had to say of closing or books"
    with scenarios {
  play(() => {
    cast = set_up([("Dee", :keyholder), ("Eve", :desk)])
    shown = cast.line_of("Dee")
    withdraw_from(cast.people["Eve"], tuesday)
    reserve(cast.librarian, tuesday, 4)
    expect shown.closes_library and not cast.people["Dee"].send(Server.moving.move(shown, :desk))
    expect cast.tuesday() == "Closed: Dee desk"
  })
}

test "if one desk helper moves as the other withdraws, whichever would close the library is stopped"
    with scenarios {
  play(() => {
    cast = set_up([("Kit", :keyholder), ("Dee", :desk), ("Eve", :desk)])
    cast.clear("Dee", :trainee)
    (dees, eves) = (cast.line_of("Dee"), cast.line_of("Eve"))
    simulate(only: [], () => {
      replies = tasks.map_index(2, i => if i == 0 {
        cast.people["Dee"].post_call(Server.moving.move(dees, :trainee))
      } else {
        cast.people["Eve"].post_call(Server.withdrawing.withdraw(Seen.of(eves)))
      })

      expect replies.count(reply => reply.contains("has just changed")) == 1
      expect cast.tuesday()
        == if replies[0].status() == 200 {
          "Open: Kit keyholder, Eve desk, Dee trainee"
        } else {
          "Open: Kit keyholder, Dee desk"
        }
    })
  })
}
