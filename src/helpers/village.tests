// The people in most scenes about requests, moves and emails.
import calls { Seen }
import server/scenarios { TestClient, wait }
import ../../share/duty { Duty }
import ../../share/request { Request }
import ../../share/slot { Slot }
import ../asking
import ../clearances
import ../covering
import ../door
import ../people
import ../signing
import ./accounts { invited }
import ./calendar { tuesday }
import ./sheet { names_on, put_up_march, reserve, row_for }

// Kit, Ada, Ben and Cal are keyholders, and Cal has no email address. Dee and Eve are desk helpers.
pub data Village {
  librarian: TestClient,
  kit: TestClient,
  ada: TestClient,
  ben: TestClient,
  dee: TestClient,
  eve: TestClient,
  ids: Map<Text, Text>,  // by name
}

// Kit and Dee are down for Tuesday morning, which has 4 reserved books. The week's notice is on the
// door, and all the mail has gone.
pub fn set_up_village() -> Village {
  librarian = put_up_march()
  var ids = Map<Text, Text>()
  ids["Cal"] = librarian.send(Server.people.add("Cal", "", none))
  librarian.send(Server.clearances.clear(ids["Cal"], :keyholder))
  village = Village {
    kit: recruit(edit ids, "Kit", :keyholder),
    ada: recruit(edit ids, "Ada", :keyholder),
    ben: recruit(edit ids, "Ben", :keyholder),
    dee: recruit(edit ids, "Dee", :desk),
    eve: recruit(edit ids, "Eve", :desk),
    librarian,
    ids,
  }

  _ = village.kit.send(Server.signing.sign(tuesday, :keyholder))
  _ = village.dee.send(Server.signing.sign(tuesday, :desk))
  reserve(village.librarian, tuesday, 4)
  village.librarian.send(Server.door.post(tuesday.date, [tuesday]))
  wait(10s)
  village
}

fn recruit(edit ids: Map<Text, Text>, name: Str, duty: Duty) -> TestClient {
  (volunteer, id) = invited(name, [duty])
  ids[name] = id
  volunteer
}

pub fn Village.cover(self, name: Str, duty: Duty = :keyholder) -> Request {
  Request { duty, cover_for: @ids[name] }
}

pub fn Village.kit_asks(self) { @kit.send(Server.asking.ask(tuesday, @cover("Kit"))) }

pub fn Village.kit_cancels(self) { @kit.send(Server.asking.cancel(tuesday, @cover("Kit"))) }

pub fn Village.relieve(self, name: Str, taker: TestClient, duty: Duty = :keyholder) {
  taker.send(Server.covering.take_over(tuesday, duty, @ids[name]))
}

pub fn Village.requests_on(self, slot: Slot) -> List<Request> { row_for(@librarian, slot).requests }

pub fn Village.is_open_with(self, names: [Text]) -> Bool {
  row_for(@librarian, tuesday).is_open and names_on(@librarian, tuesday) == names
}

pub fn Village.take_role_from(self, name: Str, duty: Duty) {
  told = @librarian.send(Server.clearances.at_stake(@ids[name], duty))
  @librarian.send(Server.clearances.revoke(@ids[name], duty, Seen.of(told)))
}
