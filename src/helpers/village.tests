// The people in most scenes about requests, moves and emails.
import calls { Seen }
import server/scenarios { TestClient, anonymous, wait }
import ../../share/duty { Duty }
import ../../share/request { Request }
import ../../share/slot { Slot }
import ../asking
import ../clearances
import ../covering
import ../door
import ../notice
import ../people
import ../signing
import ./accounts { invited }
import ./calendar { tuesday }
import ./sheet { names_on, put_up_march, reserve, row_for }

// Kit, Ada, Ben and Cal are keyholders, and Cal has no email address. Dee and Eve are desk helpers.
pub data Village {
  librarian: TestClient,
  kit: TestClient,
  ada: TestClient,
  ben: TestClient,
  dee: TestClient,
  eve: TestClient,
  ids: Map<Text, Text>,  // by name
}

// March's sheet is up, and nobody has signed it.
pub fn recruit_village() -> Village {
  librarian = put_up_march()
  var ids = Map<Text, Text>()
  ids["Cal"] = librarian.send(Server.people.add("Cal", "", none))
  librarian.send(Server.clearances.clear(ids["Cal"], :keyholder))
  Village {
    kit: recruit(edit ids, "Kit", :keyholder),
    ada: recruit(edit ids, "Ada", :keyholder),
    ben: recruit(edit ids, "Ben", :keyholder),
    dee: recruit(edit ids, "Dee", :desk),
    eve: recruit(edit ids, "Eve", :desk),
    librarian,
    ids,
  }
}

fn recruit(edit ids: Map<Text, Text>, name: Str, duty: Duty) -> TestClient {
  (volunteer, id) = invited(name, [duty])
  ids[name] = id
  volunteer
}

// Kit and Dee are down for Tuesday morning, which has 4 reserved books. The week's notice is on the
// door, and all the mail has gone.
pub fn set_up_village() -> Village {
  village = recruit_village()
  village.sign_for_tuesday([("Kit", :keyholder), ("Dee", :desk)])
  reserve(village.librarian, tuesday, 4)
  village.librarian.send(Server.door.post(tuesday.date, [tuesday]))
  village
}

fn Village.client(self, name: Str) -> TestClient {
  match name {
    "Kit" => @kit
    "Ada" => @ada
    "Ben" => @ben
    "Dee" => @dee
    "Eve" => @eve
    else => panic("{name} has no sign-in")
  }
}

pub fn Village.clear(self, name: Str, duty: Duty) {
  @librarian.send(Server.clearances.clear(@ids[name], duty))
}

pub fn Village.take_role_from(self, name: Str, duty: Duty) {
  told = @librarian.send(Server.clearances.at_stake(@ids[name], duty))
  @librarian.send(Server.clearances.revoke(@ids[name], duty, Seen.of(told)))
}

pub fn Village.requests_on(self, slot: Slot) -> List<Request> { row_for(@librarian, slot).requests }

// ## Tuesday morning

// They sign in this order, and then all the mail goes.
pub fn Village.sign_for_tuesday(self, signers: [(Str, Duty)]) {
  for (name, duty) in signers { _ = @client(name).send(Server.signing.sign(tuesday, duty)) }
  wait(10s)
}

pub fn Village.cover(self, name: Str, duty: Duty = :keyholder) -> Request {
  Request { duty, cover_for: @ids[name] }
}

pub fn Village.asks_for_cover(self, name: Str, duty: Duty) {
  @client(name).send(Server.asking.ask(tuesday, @cover(name, duty)))
}

pub fn Village.kit_asks(self) { @asks_for_cover("Kit", :keyholder) }

pub fn Village.kit_cancels(self) { @kit.send(Server.asking.cancel(tuesday, @cover("Kit"))) }

pub fn Village.relieve(self, name: Str, taker: TestClient, duty: Duty = :keyholder) {
  taker.send(Server.covering.take_over(tuesday, @cover(name, duty)))
}

pub fn Village.is_open_with(self, names: [Text]) -> Bool {
  row_for(@librarian, tuesday).is_open and names_on(@librarian, tuesday) == names
}

// Gives "Open: Dee keyholder, Eve desk", having checked that the notice agrees.
pub fn Village.tuesday(self) -> Text {
  row = row_for(@librarian, tuesday)
  expect anonymous().send(Server.notice.week(none)).open.has(tuesday) == row.is_open
  lines = row.signatures.sorted_by(it => Int(it.duty)).map(it => "{it.name} {it.duty.name}")
  "{if row.is_open { "Open" } else { "Closed" }}: {lines.join(", ")}"
}
