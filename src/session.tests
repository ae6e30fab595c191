// Tries every way of filling in a session's four lines.

// Returns a session with this many keyholders, desk helpers and trainees.
fn signed_by(keyholders: Int, helpers: Int, trainees: Int) -> Session {
  var session = Session { ends: Moment.epoch() }
  for i in 0..keyholders { session.lines["keyholder {i}"] = :keyholder }
  for i in 0..helpers { session.lines["helper {i}"] = :desk }
  for i in 0..trainees { session.lines["trainee {i}"] = :trainee }
  session
}

test "it takes a keyholder and a desk helper to open, and a trainee makes no difference" {
  trainees = each(0, 1)
  expect signed_by(1, each(1, 2), trainees).is_open()
  expect not signed_by(1, 0, trainees).is_open()
  expect not signed_by(0, each(0..=2), trainees).is_open()
}

test "a line is pointed out only if it's the last one needed" {
  trainees = each(0, 1)
  expect signed_by(1, 0, trainees).deciding_duty() == :desk
  expect signed_by(0, each(1, 2), trainees).deciding_duty() == :keyholder
  expect signed_by(0, 0, trainees).deciding_duty() is none
  expect signed_by(1, 1, trainees).deciding_duty() is none
}

test "no signature opens a session that's called off" {
  session = Session { ..signed_by(each(0, 1), each(0..=2), 0), called_off: "Snow" }
  expect not session.is_open() and session.deciding_duty() is none
}
