// These tests find every query and mutation by themselves, so they cover those that are added
// later.
import calls { Seen }
import server/access_test { Customer }
import server/scenarios { anonymous }
import server/two_worlds
import ./account { joined, signed_in }
import ./main { play }
import ./people { invited }
import ./roster { march }
import ./signing { tuesday }
import ./withdrawing { withdraw_from }

test "each route keeps volunteers apart, and out of the librarian's work" with scenarios {
  set_time_limit(5m)
  access_test.run(play, set_up_users, [
    :shared("/_calls/account/join"),
    :shared("/_calls/reset/*"),
    :shared("/_calls/notice/*"),
    :shared("/_calls/roster/*"),
    :shared("/_calls/signing/sign"),
  ])
}

test "only the librarian can tell a volunteer's phone number or email address" with scenarios {
  set_time_limit(5m)
  two_worlds.run(play, worlds => {
    (librarian, (bo, _)) = (signed_in("librarian"), invited("bo", [:desk]))
    _ = worlds.secretly_either(
      owner: librarian,
      outsiders: [bo, anonymous()],
      () => librarian.post_call(Server.people.add("Ann", "01632 960111", "ann@example.com")),
      () => librarian.post_call(Server.people.add("Ann", "01632 960222", "amy@example.com")),
    )
  })
}

const for_the_librarian = """
  /_calls/clearances/* /_calls/desk/* /_calls/door/* /_calls/people/* /_calls/planning/* /_calls/ringing/*
  /_calls/sample/* /_calls/timetable/*
  """

// This is called for each of two users, on one server.
fn set_up_users(name: Str) -> Customer {
  (user, _) = invited(name, [:desk])
  (signed_out, librarian) = (joined("old-{name}"), signed_in("librarian"))
  librarian.send(Server.timetable.put_up(march))
  _ = user.send(Server.signing.sign(tuesday, :desk))
  withdraw_from(user, tuesday)
  _ = user.send(Server.signing.sign(tuesday, :desk))
  expect signed_out.post("/_calls/sign_out", "").status() == 204
  (leaver, leaver_id) = invited("left-{name}", [:desk])
  Customer {
    people: [user],
    staff: [copy librarian],
    staff_only: [for_the_librarian],
    refused: [(signed_out, "/_calls/account/set_details")],
    leavers: [(leaver, librarian.new_call(Server.clearances.mark_left(leaver_id, Seen.of([]))))],
  }
}
