// Gives a scene its people, each signed in.
//
// `Server.FILE.NAME(…)` makes the call that the page would. A client's `send` sends it and returns
// the result, or fails as it would on the page. `post_call` returns the whole reply.
import test_tabs { BrowserTab }
import server/scenarios { Reply, TestClient, anonymous, as_user, checkpoint }
import ../../share/duty { Duty }
import ../account
import ../clearances
import ../people
import ../reset
import ./inbox { mailed_code }

// The settings in `play` add the librarian, who is `signed_in("librarian")`.
pub fn signed_in(name: Str) -> TestClient {
  signing_in = Server.account.sign_in("{name}@example.com", "a-password")
  as_user(name).with_login(anonymous().post_call(signing_in))
}

pub fn joined(name: Str) -> TestClient {
  since = checkpoint()
  _ = post_join(name, none)
  as_user(name).with_login(post_join(name, mailed_code(name, since)))
}

pub fn post_join(name: Str, code: Text?) -> Reply {
  anonymous().post_call(Server.account.join(name, "{name}@example.com", "a-password", code))
}

// Returns someone whom the librarian has invited and cleared, and their id.
pub fn invited(name: Str, cleared_for: [Duty] = []) -> (TestClient, Text) {
  (librarian, since) = (signed_in("librarian"), checkpoint())
  id = librarian.send(Server.people.add(name, "", "{name.lower_ascii()}@example.com"))
  for duty in cleared_for { librarian.send(Server.clearances.clear(id, duty)) }
  anonymous().send(Server.reset.set_password(mailed_code(name, since), "a-password"))
  (signed_in(name), id)
}

pub fn id_of(client: TestClient) -> Text {
  client.send(Server.account.me())?.id else panic("signed out")
}

pub fn join_by_form(tab: BrowserTab, name: Str) {
  tab.click("Create an account")
  tab.type("Email", "{name}@example.com")
  tab.type("Name", name)
  tab.type("Password", "a-password")
  since = checkpoint()
  tab.click("Join")
  tab.type("Code", mailed_code(name, since))
  tab.click("Join")
}

pub fn sign_in_by_form(tab: BrowserTab, name: Str, password: Str) {
  tab.type("Email", "{name}@example.com")
  tab.type("Password", password)
  tab.click("Sign in")
}
