// Reads the emails that the scene's mail relay has accepted.
import server/scenarios { Checkpoint, becomes_true, last_as_reply, wait }

// Returns whom each email was to, in alphabetical order.
pub fn mailed(since: Checkpoint) -> List<Text> {
  wait(10s)
  names: List<Text> = ["ada", "ben", "dee", "eve", "kit", "librarian", "tom"]
  found = names.flat_map(name => since.outgoing_calls("MAIL {name}@").map(_ => copy name))
  expect found.size == since.outgoing_calls("MAIL").size
  found
}

// Returns the code in the newest mail to them, which starts with that or with a link that ends in
// it.
pub fn mailed_code(name: Str, since: Checkpoint) -> Text {
  to_them: Text = "MAIL {name.lower_ascii()}@example.com"
  expect becomes_true(20s, () => not since.outgoing_calls(to_them).is_empty())
  line = copy last_as_reply(since.outgoing_calls(to_them)).body.lines()[0]
  Text(line.cut('#').1 else line)
}
