// Scenes run the real main on a simulated network, disk and clock.
import calls { Seen }
import server/scenarios { TestClient, anonymous }
import ../share/duty { Duty }
import ./account { joined }  // so that stet eval has it
import ./people { invited }
import ./roster { put_up_march }
import ./signing { names_on, row_for, tuesday }
import ./withdrawing { own_warning }
import ./notice
import ./clearances
import ./planning

// Starts the server and runs a scene. Put any settings that the server needs here, as in "LIMIT=5".
pub fn play(scene: fn()) {
  settings: [Str] = [
    "ADMIN_EMAIL=librarian@example.com",
    "ADMIN_PASSWORD=a-password",
    "SMTP={scenarios.mail_relay_address("smtp")}",
    "MAIL_FROM=app@example.com",
    "SITE_URL=https://app.example",
  ]

  scenarios.run(main, settings: settings, scene)
}

// ## Against a plain model

type Who = Int where 0 <= it < 4

type Step =
  | sign(Who, Duty)
  | withdraw(Who)
  | clear(Who, Duty)
  | revoke(Who, Duty)
  | call_off
  | put_back

// One session, as the librarian might keep it on the back of an envelope.
type Envelope {
  names: List<(Who, Duty)> = [],
  uncleared: List<(Who, Duty)> = [],
  is_called_off: Bool = false,
}

fn Envelope.count(self, duty: Duty) -> Int { @names.count(name => name.1 == duty) }

fn Envelope.is_open(self) -> Bool {
  not @is_called_off and @count(:keyholder) > 0 and @count(:desk) > 0
}

fn Envelope.accepts(self, who: Who, duty: Duty) -> Bool {
  not @is_called_off
    and not @uncleared.has((who, duty))
    and not @names.any(name => name.0 == who)
    and @count(duty) < (if duty is :desk { 2 } else { 1 })
}

test "whatever people do, the roster, its warnings and the notice agree with a plain model" (
  rounds: [(Who, Duty, Step); 16],
) with scenarios {
  set_time_limit(5m)
  play(() => {
    librarian = put_up_march()
    people = List.filled_by(4, who => invited("v{who}", Duty.all))
    var envelope = Envelope {}

    // Every other step is a signature, or the session would seldom be open.
    for step in rounds.flat_map(((who, duty, other)) => [Step.sign(who, duty), other]) {
      take_step(edit envelope, librarian, people, step)
      expect names_on(librarian, tuesday) == envelope.names.map(name => "v{name.0}")
      expect row_for(librarian, tuesday).is_open == envelope.is_open()
      expect anonymous().send(Server.notice.week(none)).open.has(tuesday) == envelope.is_open()
    }
  })
}

fn take_step(
  edit envelope: Envelope,
  librarian: TestClient,
  people: [(TestClient, Text)],
  step: Step,
) {
  match step {
    :sign(who, duty) => {
      is_accepted = people[who].0.post_call(Server.signing.sign(tuesday, duty)).status() == 200
      expect is_accepted == envelope.accepts(who, duty)
      if is_accepted { envelope.names.push((who, duty)) }
    }
    :withdraw(who) => {
      if not envelope.names.any(name => name.0 == who) { return }
      (told, was_open) = (own_warning(people[who].0, tuesday), envelope.is_open())
      people[who].0.send(Server.withdrawing.withdraw(Seen.of(told)))
      envelope.names.retain(name => name.0 != who)
      expect told.closes_library == (was_open and not envelope.is_open())
    }
    :clear(who, duty) => {
      librarian.send(Server.clearances.clear(people[who].1, duty))
      envelope.uncleared.retain(lost => lost != (who, duty))
    }
    :revoke(who, duty) => {
      told = librarian.send(Server.clearances.at_stake(people[who].1, duty))
      librarian.send(Server.clearances.revoke(people[who].1, duty, Seen.of(told)))
      envelope.uncleared.push((who, duty))
      envelope.names.retain(name => name != (who, duty))
    }
    :call_off => {
      librarian.send(Server.planning.call_off(tuesday, "Snow"))
      envelope.is_called_off = true
    }
    :put_back => {
      librarian.send(Server.planning.put_back(tuesday))
      envelope.is_called_off = false
    }
  }
}
