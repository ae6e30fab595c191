// Compares the whole server with a plain model, on generated steps.
import calls { Edit, Seen }
import server/scenarios { TestClient, anonymous }
import ../share/duty { Duty }
import ../share/request { Request }
import ../share/slot { Slot }
import ./asking
import ./clearances
import ./covering
import ./declining
import ./desk
import ./main { play }
import ./moving
import ./notice { Opening }
import ./planning { BookCount }
import ./roster { Row }
import ./signing
import ./withdrawing
import ./helpers/accounts { invited }
import ./helpers/calendar { at, closes_at, tuesday, wait_until, wednesday }
import ./helpers/sheet { own_warning, put_up_march, row_for }

type Who = Int where 0 <= it < 5

type Day = tuesday | wednesday

fn Day.slot(self) -> Slot {
  if self is :tuesday { tuesday } else { at(3, 10) }
}

type Step =
  | sign(Day, Who, Duty)
  | withdraw(Day, Who)
  | clear(Who, Duty)
  | revoke(Who, Duty)
  | call_off(Day)
  | put_back(Day)
  | reserve_a_book(Day)
  | let_tuesday_end

// A `Line` is a position among a session's names, so that these steps seldom miss.
type Line = Int where 0 <= it < 4

type RequestStep =
  | ask_for_cover(Line)
  | cancel_cover(Line)
  | take_over(Line, Who)
  | ask_for_help(Duty)
  | cancel_help(Duty)
  | say_no(Who)

type Mover = owner | librarian | someone_else

type Move { day: Day, line: Line, to: Duty, mover: Mover }

// One session, as the librarian might keep it on the back of an envelope.
type Envelope {
  names: List<(Who, Duty)> = [],
  books: Int = 0,
  is_called_off: Bool = false,
  is_over: Bool = false,
  wants_cover: List<Who> = [],
  wants_help: List<Duty> = [],
  said_no: List<Who> = [],
}

type Model {
  envelopes: List<Envelope> = [Envelope {}, Envelope {}],  // by Day
  uncleared: List<(Who, Duty)> = [],
}

fn Envelope.count(self, duty: Duty) -> Int { @names.count(name => name.1 == duty) }

fn Envelope.is_open(self) -> Bool {
  not @is_called_off and @count(:keyholder) > 0 and @count(:desk) > 0
}

fn Envelope.accepts(self, who: Who, duty: Duty) -> Bool {
  not @is_called_off
    and not @is_over
    and not @names.any(name => name.0 == who)
    and @count(duty) < (if duty is :desk { 2 } else { 1 })
}

fn Envelope.would_open(self, duty: Duty) -> Bool {
  not @is_over and not @is_open() and Envelope { ..self, names: @names + [(0, duty)] }.is_open()
}

// Returns what someone should have been told: whether that closed the library, and the books due.
fn Envelope.cross_out(edit self, who: Who) -> (Bool, Int) {
  was_open = @is_open()
  @names.retain(name => name.0 != who)
  @wants_cover.retain(other => other != who)
  (was_open and not @is_open(), @books)
}

fn Envelope.end_requests(edit self) {
  @wants_cover.clear()
  @wants_help.clear()
}

// Each request's role, and whom it would relieve.
fn Envelope.requests(self) -> List<(Duty, Who?)> {
  for_cover = @names.filter(name => @wants_cover.has(name.0))
  for_cover.map(((who, duty)) => (duty, some(who))) + @wants_help.map(duty => (duty, none))
}

fn Model.asks(self, day: Day, who: Who, duty: Duty) -> Bool {
  not @uncleared.has((who, duty)) and not @envelopes[Int(day)].names.any(name => name.0 == who)
}

fn Model.may_move(self, day: Day, who: Who, to: Duty) -> Bool {
  envelope = @envelopes[Int(day)]
  others = Envelope { ..envelope, names: envelope.names.filter(name => name.0 != who) }
  not @uncleared.has((who, to)) and not envelope.names.has((who, to)) and others.accepts(who, to)
}

test "whatever people do, the roster, its warnings, requests and notice agree with a plain model" (
  rounds: [([(Who, Duty); 2], Step, [(Day, RequestStep); 4], [Move; 2]); 16],
) with scenarios {
  set_time_limit(5m)
  play(() => {
    librarian = put_up_march()
    people = List.filled_by(5, who => invited("v{who}", Duty.all))
    var model = Model {}
    for (signers, other, request_steps, moves) in rounds {
      // Each round has a signature for each session, or they would seldom be open.
      signatures = Day.all.map(day => Step.sign(day, signers[Int(day)].0, signers[Int(day)].1))
      for step in signatures + [other] {
        take_step(edit model, librarian, people, step)
        compare(model, librarian)
      }

      compare_requests(model, librarian, people)
      for (day, step) in request_steps {
        take_request_step(edit model, librarian, people, day, step)
      }

      for move in moves { take_move(edit model, librarian, people, move) }
      compare(model, librarian)
      compare_requests(model, librarian, people)
    }
  })
}

fn compare(model: Model, librarian: TestClient) {
  rows = librarian.send(Server.roster.sheet(none)).rows
  for day in Day.all {
    envelope = model.envelopes[Int(day)]
    row = rows.first_where(it => it.slot == day.slot()) else panic("that isn't on the sheet")
    expect row.signatures.map(it => (it.name, it.duty))
      == envelope.names.map(((who, duty)) => ("v{who}", duty))
    expect row.signatures.map(it => it.may_move_to)
      == envelope.names.map(((who, _)) => Duty.all.filter(to => model.may_move(day, who, to)))
    expect row.is_open == envelope.is_open()
    expect row.deciding_duty == Duty.all.first_where(duty => envelope.would_open(duty))
  }

  open = Day.all.filter(day => model.envelopes[Int(day)].is_open())
  expect anonymous().send(Server.notice.week(none)).open == open.map(day => day.slot())
  next = open.first_where(day => not model.envelopes[Int(day)].is_over)
  expect anonymous().send(Server.notice.next_opening())
    == (next.map(day => Opening.later(day.slot())) else :none_planned)
}

fn take_step(edit model: Model, librarian: TestClient, people: [(TestClient, Text)], step: Step) {
  match step {
    :sign(day, who, duty) => {
      is_cleared = not model.uncleared.has((who, duty))
      edit envelope = model.envelopes[Int(day)]
      is_accepted = people[who].0.post_call(Server.signing.sign(day.slot(), duty)).status() == 200
      expect is_accepted == (is_cleared and envelope.accepts(who, duty))
      if is_accepted {
        envelope.names.push((who, duty))
        envelope.wants_help.retain(other => other != duty)
        envelope.said_no.retain(other => other != who)
      }
    }
    :withdraw(day, who) => {
      edit envelope = model.envelopes[Int(day)]
      if envelope.is_over or not envelope.names.any(name => name.0 == who) { return }
      told = own_warning(people[who].0, day.slot())
      people[who].0.send(Server.withdrawing.withdraw(Seen.of(told)))
      truth = envelope.cross_out(who)
      expect (told.closes_library, told.reserved_books) == truth
    }
    :clear(who, duty) => {
      librarian.send(Server.clearances.clear(people[who].1, duty))
      model.uncleared.retain(lost => lost != (who, duty))
    }
    :revoke(who, duty) => {
      told = librarian.send(Server.clearances.at_stake(people[who].1, duty))
      librarian.send(Server.clearances.revoke(people[who].1, duty, Seen.of(told)))
      model.uncleared.push((who, duty))
      var lost = List<(Slot, (Bool, Int))>()
      for day in Day.all {
        edit envelope = model.envelopes[Int(day)]
        if not envelope.is_over and envelope.names.has((who, duty)) {
          lost.push((day.slot(), envelope.cross_out(who)))
        }
      }

      expect told.map(it => (it.slot, (it.closes_library, it.reserved_books))) == lost
    }
    :call_off(day) => {
      edit envelope = model.envelopes[Int(day)]
      reply = librarian.post_call(Server.planning.call_off(day.slot(), "Snow"))
      expect reply.contains("is over") == envelope.is_over
      if not envelope.is_over { envelope.is_called_off = true }
      envelope.end_requests()
    }
    :put_back(day) => {
      edit envelope = model.envelopes[Int(day)]
      reply = librarian.post_call(Server.planning.put_back(day.slot()))
      expect reply.contains("is over") == envelope.is_over
      if not envelope.is_over { envelope.is_called_off = false }
    }
    :reserve_a_book(day) => {
      edit envelope = model.envelopes[Int(day)]
      if envelope.is_over { return }
      _ = librarian.send(
        Server.planning.set_books(
          day.slot(),
          Edit.of(BookCount(envelope.books), BookCount(envelope.books + 1)),
        )
      )
      envelope.books += 1
    }
    :let_tuesday_end => {
      edit envelope = model.envelopes[Int(Day.tuesday)]
      if not envelope.is_over { wait_until(closes_at(tuesday)) }
      envelope.is_over = true
      envelope.end_requests()
    }
  }
}

fn compare_requests(model: Model, librarian: TestClient, people: [(TestClient, Text)]) {
  desk = librarian.send(Server.desk.fortnight()).requests
  everyone = List.filled_by(people.size, who => Who(who))
  lists = everyone.map(who => asked_of(model, people[who].0, who))
  for day in Day.all {
    envelope = model.envelopes[Int(day)]
    listed = desk.filter(it => it.row.slot == day.slot())
    expect listed.size == envelope.requests().size
    for (duty, relieved) in envelope.requests() {
      request = Request { duty, cover_for: relieved.map(who => people[who].1) }
      asked = everyone.filter(who => model.asks(day, who, duty))
      expect listed.filter(it => it.request == request).map(it => (it.asked, it.said_no))
        == [(asked.size, asked.count(who => envelope.said_no.has(who)))]
    }

    for who in everyone {
      shown = lists[who].first_where(row => row.slot == day.slot())
      expect (shown?.asked_of_me else [])
        == listed.map(it => it.request).filter(it => model.asks(day, who, it.duty))
      if shown is some(row) { expect row.i_said_no == envelope.said_no.has(who) }
    }
  }
}

// Someone who has lost every role is refused the list.
fn asked_of(model: Model, volunteer: TestClient, who: Who) -> List<Row> {
  if Duty.all.any(duty => not model.uncleared.has((who, duty))) {
    return volunteer.send(Server.roster.mine()).asked
  }

  expect volunteer.send(Server.roster.mine()) fails e and e.kind is :forbidden
  []
}

fn take_request_step(
  edit model: Model,
  librarian: TestClient,
  people: [(TestClient, Text)],
  day: Day,
  step: RequestStep,
) {
  (slot, before) = (day.slot(), copy model)
  edit envelope = model.envelopes[Int(day)]
  is_on = not envelope.is_called_off and not envelope.is_over
  match step {
    :ask_for_cover(line) => {
      (who, duty) = envelope.names.get(line) else return
      reply =
        people[who].0.post_call(Server.asking.ask(slot, Request { duty, cover_for: people[who].1 }))
      expect (reply.status() == 200) == is_on
      if is_on { envelope.wants_cover.push(who) }
    }
    :cancel_cover(line) => {
      (who, duty) = envelope.names.get(line) else return
      reply =
        librarian.post_call(Server.asking.cancel(slot, Request { duty, cover_for: people[who].1 }))
      expect (reply.status() == 200) == envelope.wants_cover.has(who)
      envelope.wants_cover.retain(other => other != who)
    }
    :take_over(line, taker) => {
      (who, duty) = copy (envelope.names.get(line) else return)
      reply = people[taker].0.post_call(Server.covering.take_over(slot, Request {
        duty,
        cover_for: people[who].1,
      }))

      is_accepted = envelope.wants_cover.has(who) and before.asks(day, taker, duty)
      expect (reply.status() == 200) == is_accepted
      if not is_accepted { return }
      envelope.names[line] = (taker, duty)
      envelope.wants_cover.retain(other => other != who)
      envelope.said_no.retain(other => other != taker)
    }
    :ask_for_help(duty) => {
      reply = librarian.post_call(Server.asking.ask(slot, Request { duty }))
      is_accepted = is_on and duty is :keyholder | :desk and envelope.count(duty) == 0
      expect (reply.status() == 200) == is_accepted
      if is_accepted and not envelope.wants_help.has(duty) { envelope.wants_help.push(duty) }
    }
    :cancel_help(duty) => {
      reply = librarian.post_call(Server.asking.cancel(slot, Request { duty }))
      expect (reply.status() == 200) == envelope.wants_help.has(duty)
      envelope.wants_help.retain(other => other != duty)
    }
    :say_no(who) => {
      is_asked = envelope.requests().any(((duty, _)) => before.asks(day, who, duty))
      expect (people[who].0.post_call(Server.declining.say_no(slot)).status() == 200) == is_asked
      if is_asked { envelope.said_no.push(who) }
    }
  }
}

fn take_move(edit model: Model, librarian: TestClient, people: [(TestClient, Text)], move: Move) {
  who = (model.envelopes[Int(move.day)].names.get(move.line) else return).0
  is_allowed = model.may_move(move.day, who, move.to) and move.mover is not :someone_else
  shown = row_for(librarian, move.day.slot()).signatures[move.line].warning else return
  caller = match move.mover {
    :owner => people[who].0
    :librarian => librarian
    :someone_else => people[(who + 1) % people.size].0
  }

  reply = caller.post_call(Server.moving.move(shown, move.to))
  expect (reply.status() == 200) == is_allowed
  if not is_allowed { return }

  edit envelope = model.envelopes[Int(move.day)]
  was_open = envelope.is_open()
  _ = envelope.cross_out(who)
  envelope.names.push((who, move.to))
  envelope.wants_help.retain(other => other != move.to)
  expect reply.contains("true") == (envelope.is_open() and not was_open)
  expect shown.closes_library == (was_open and not envelope.is_open())
}
