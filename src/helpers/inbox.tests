// Reads the emails that the scene's mail relay has accepted.
import server/scenarios { Checkpoint, becomes_true, checkpoint, last_as_reply, set_peer, wait }

pub data Email { subject: Text, lines: List<Text> }

// Gives the mail time to go, and returns what someone has been sent, oldest first.
pub fn emails_to(name: Str, since: Checkpoint, after: Duration = 10s) -> List<Email> {
  if after > 0s { wait(after) }
  since.outgoing_calls("MAIL {name.lower_ascii()}@").map(sent => Email {
    subject: sent.header("subject"),
    lines: sent.body.lines().map(line => Text(line)),
  })
}

// Returns whom each email was to, in alphabetical order.
pub fn mailed(since: Checkpoint) -> List<Text> {
  wait(10s)
  names: List<Text> = ["ada", "ben", "dee", "eve", "kit", "librarian", "tom"]
  found = names.flat_map(name => since.outgoing_calls("MAIL {name}@").map(_ => copy name))
  expect found.size == since.outgoing_calls("MAIL").size
  found
}

// Returns the code in the newest mail to them, which starts with that or with a link that ends in
// it.
pub fn mailed_code(name: Str, since: Checkpoint) -> Text {
  to_them: Text = "MAIL {name.lower_ascii()}@example.com"
  expect becomes_true(20s, () => not since.outgoing_calls(to_them).is_empty())
  line = copy last_as_reply(since.outgoing_calls(to_them)).body.lines()[0]
  Text(line.cut('#').1 else line)
}

// Makes these changes while the relay is down, and waits until the server has tried it again.
// Returns the point at which it came back.
pub fn during_outage(make_changes: fn()) -> Checkpoint {
  wait(10s)  // so that no earlier mail is held up
  set_peer("smtp", :down, optional: true)
  make_changes()
  wait(10s)
  back_up = checkpoint()
  set_peer("smtp", :ok, optional: true)
  wait(15m)
  back_up
}
