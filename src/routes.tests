// These tests find every query and mutation by themselves, so they cover those that are added
// later.
import calls { Seen }
import server/access_test { Customer }
import server/scenarios { TestClient, anonymous }
import server/two_worlds
import ../share/duty { Duty }
import ../share/request { Request }
import ../share/slot { Slot }
import ./asking
import ./clearances
import ./covering
import ./declining
import ./main { play }
import ./moving
import ./people
import ./planning
import ./ringing
import ./sample
import ./signing
import ./timetable
import ./withdrawing { Warning }
import ./helpers/accounts { id_of, invited, joined, signed_in }
import ./helpers/calendar { at, oclock, tuesday }
import ./helpers/sheet { own_warning, put_up_march, reserve, signed_up }
import ./helpers/village { set_up_village }

test "each route keeps volunteers apart, and out of the librarian's work" with scenarios {
  set_time_limit(5m)
  access_test.run(play, set_up_users, [
    :shared("/_calls/account/join"),
    :shared("/_calls/reset/*"),
    :shared("/_calls/notice/*"),
    :shared("/_calls/roster/*"),
    :shared("/_calls/signing/sign"),
    :shared("/_calls/covering/take_over"),
    :shared("/_calls/declining/say_no"),
  ])
}

test "only the librarian can tell a volunteer's phone number or email address" with scenarios {
  set_time_limit(5m)
  two_worlds.run(play, worlds => {
    (librarian, (bo, bo_id)) = (signed_in("librarian"), invited("bo", [:desk]))
    _ = worlds.secretly_either(
      owner: librarian,
      outsiders: [bo, anonymous()],
      () => librarian.post_call(Server.people.add("Ann", "01632 960111", "ann@example.com")),
      () => librarian.post_call(Server.people.add("Ann", "01632 960222", "amy@example.com")),
    )
    try_librarians_writes([bo, anonymous()], bo_id)
    try_requests([bo, anonymous()], bo_id)
  })
}

test "neither the public nor someone who is waiting can tell who has signed, or how many books are due"
    with scenarios {
  set_time_limit(5m)
  two_worlds.run(play, worlds => {
    librarian = put_up_march()
    _ = signed_up("Dee", :desk, [tuesday])
    ((kit, kit_id), (kay, _)) = (invited("Kit", [:keyholder]), invited("Kay", [:keyholder]))
    (_, tam_id) = invited("Tam", [:trainee])
    (stranger, signing_up) = (joined("mal"), Server.signing.sign(tuesday, :keyholder))
    _ = worlds.secretly_either(
      owner: librarian,
      outsiders: [stranger, anonymous()],
      () => kit.post_call(signing_up),
      () => {
        reserve(librarian, tuesday, 7)
        _ = librarian.send(Server.ringing.write_in(tuesday, :trainee, tam_id))
        _ = kay.send(Server.signing.sign(at(2, 14), :keyholder))
        kay.post_call(signing_up)
      },
    )
    try_librarians_writes([stranger, anonymous()], kit_id)
    try_requests([stranger, anonymous()], kit_id)
  })
}

test "neither the public nor someone who has lost their role can tell that there's a request"
    with scenarios {
  set_time_limit(5m)
  two_worlds.run(play, worlds => {
    village = set_up_village()
    village.take_role_from("Ben", :keyholder)
    outsiders = [copy village.ben, anonymous()]
    _ = worlds.secretly(owner: village.ada, outsiders: outsiders, () => {
      village.librarian.send(Server.asking.ask(at(3, 10), Request { duty: :keyholder }))
      village.kit.post_call(Server.asking.ask(tuesday, village.cover("Kit")))
    })

    try_librarians_writes(outsiders, village.ids["Kit"])
    try_requests(outsiders, village.ids["Kit"])
  })
}

test "only the person and the librarian can tell who has said no" with scenarios {
  set_time_limit(5m)
  two_worlds.run(play, worlds => {
    village = set_up_village()
    village.kit_asks()
    outsiders = [copy village.kit, copy village.ben]
    _ = worlds.secretly(owner: village.librarian, outsiders: outsiders, () => {
      village.librarian.send(Server.ringing.note_no(tuesday, village.ids["Cal"]))
      village.ada.post_call(Server.declining.say_no(tuesday))
    })

    try_librarians_writes(outsiders, village.ids["Ada"])
    village.kit_cancels()
    village.kit_asks()
    village.relieve("Kit", village.ben)
    village.asks_for_cover("Ben", :keyholder)
    village.kit.send(Server.declining.say_no(tuesday))
    village.clear("Ben", :desk)
    moving_ben = Server.moving.move(own_warning(village.ben, tuesday), :desk)
    expect outsiders.map(outsider => outsider.post_call(moving_ben).status()) == [403, 200]
    removing_ben = Server.withdrawing.withdraw(Seen.of(own_warning(village.ben, tuesday)))
    expect outsiders.map(outsider => outsider.post_call(removing_ben).status()) == [403, 200]

    // The move ended Ben's request, and the desk only counts the noes to one that stands.
    village.librarian.send(Server.asking.ask(tuesday, Request { duty: :keyholder }))
  })
}

// two_worlds can't make up arguments that these would accept.
fn try_librarians_writes(outsiders: [TestClient], id: Text) {
  request = Request { duty: :keyholder, cover_for: id }
  for outsider in outsiders {
    replies = [
      outsider.post_call(Server.clearances.revoke(id, :keyholder, Seen.of([]))),
      outsider.post_call(Server.clearances.mark_left(id, Seen.of([]))),
      outsider.post_call(Server.people.invite_again(id)),
      outsider.post_call(Server.planning.add(tuesday.date, oclock(18), oclock(20))),
      outsider.post_call(Server.planning.remove(at(2, 14), Seen.of(0))),
      outsider.post_call(Server.ringing.write_in(tuesday, :keyholder, id)),
      outsider.post_call(Server.ringing.write_in_cover(tuesday, request, id)),
      outsider.post_call(Server.ringing.note_no(tuesday, id)),
      outsider.post_call(Server.sample.load()),
      outsider.post_call(Server.timetable.add_usual(7, oclock(10), oclock(12))),
    ]
    expect replies.all(reply => reply.status() is 401 | 403)
  }
}

// Nor for these, which are about someone's line as Tuesday's keyholder.
fn try_requests(outsiders: [TestClient], id: Text) {
  request = Request { duty: :keyholder, cover_for: id }
  line = Warning {
    slot: tuesday,
    person_id: id,
    duty: :keyholder,
    closes_library: true,
    reserved_books: 0,
  }

  for outsider in outsiders {
    replies = [
      outsider.post_call(Server.declining.say_no(tuesday)),
      outsider.post_call(Server.covering.take_over(tuesday, request)),
      outsider.post_call(Server.asking.cancel(tuesday, request)),
      outsider.post_call(Server.asking.ask(tuesday, request)),
      outsider.post_call(Server.moving.move(line, :desk)),
    ]
    expect replies.all(reply => reply.status() is 400..=404)
  }
}

const for_the_librarian = """
  /_calls/clearances/* /_calls/desk/* /_calls/door/* /_calls/people/* /_calls/planning/*
  /_calls/ringing/* /_calls/sample/* /_calls/timetable/*
  """

// This is called for each of two users, on one server.
fn set_up_users(name: Str) -> Customer {
  (librarian, slot) =
    (put_up_march(), if name == access_test.names[0] { tuesday } else { at(3, 10) })
  (signed_out, waiting) = (joined("old-{name}"), joined("new-{name}"))
  expect signed_out.post("/_calls/sign_out", "").status() == 204
  (leaver, leaver_id) = invited("left-{name}", [:desk])
  spare_id = librarian.send(Server.people.add("spare-{name}", "", none))
  for duty in Duty.all {
    librarian.send(Server.clearances.revoke(spare_id, duty, Seen.of([])))
  }

  librarian.send(Server.clearances.mark_left(spare_id, Seen.of([])))
  user = signed_up(name, :desk, [slot])
  move_around(librarian, user, at(slot.date.day + 21, 10))
  ask_and_answer(librarian, user, name, slot)
  trainee_id = librarian.send(Server.people.add("trainee-{name}", "", none))
  for duty in [Duty.trainee, Duty.desk] {
    librarian.send(Server.clearances.clear(trainee_id, duty))
  }

  _ = librarian.send(Server.ringing.write_in(slot, :trainee, trainee_id))
  _ = librarian.send(Server.ringing.write_in(at(slot.date.day + 21, 10), :desk, trainee_id))
  reserve(librarian, slot, 0)
  librarian.send(Server.planning.remove(at(slot.date.day + 14, 10), Seen.of(0)))
  Customer {
    people: [user],
    staff: [copy librarian],
    staff_only: [for_the_librarian],
    refused: [
      (signed_out, "/_calls/account/set_details"),
      (
        waiting,
        "/_calls/asking/* /_calls/covering/* /_calls/declining/* /_calls/moving/* /_calls/roster/* /_calls/signing/* /_calls/withdrawing/*",
      ),
    ],
    leavers: [(leaver, librarian.new_call(Server.clearances.mark_left(leaver_id, Seen.of([]))))],
  }
}

// Shows the access test each call about a request, and leaves one standing.
fn ask_and_answer(librarian: TestClient, user: TestClient, name: Str, slot: Slot) {
  (user_id, helper_id) = (id_of(user), librarian.send(Server.people.add("helper-{name}", "", none)))
  librarian.send(Server.clearances.clear(helper_id, :desk))
  own = Request { duty: :desk, cover_for: user_id }
  user.send(Server.asking.ask(slot, own))
  user.send(Server.asking.cancel(slot, own))
  user.send(Server.asking.ask(slot, own))
  librarian.send(Server.ringing.note_no(slot, helper_id))

  next_week = at(slot.date.day + 7, 10)
  _ = user.send(Server.signing.sign(next_week, :desk))
  user.send(Server.asking.ask(next_week, own))
  librarian.send(Server.ringing.write_in_cover(next_week, own, helper_id))
  helpers = Request { duty: :desk, cover_for: helper_id }
  librarian.send(Server.asking.ask(next_week, helpers))
  user.send(Server.declining.say_no(next_week))
  user.send(Server.covering.take_over(next_week, helpers))
}

// Shows it a move to each role.
fn move_around(librarian: TestClient, user: TestClient, slot: Slot) {
  id = id_of(user)
  for duty in Duty.all { librarian.send(Server.clearances.clear(id, duty)) }
  _ = user.send(Server.signing.sign(slot, :desk))
  for duty in [Duty.keyholder, Duty.trainee, Duty.desk] {
    _ = user.send(Server.moving.move(own_warning(user, slot), duty))
  }
}
