import calls { Edit, Seen }
import test_tabs { BoundingBox, BrowserTab, css, in_row, open_tab, role }
import server/scenarios { TestClient, anonymous, becomes_true, checkpoint, wait }
import ./account
import ./clearances
import ./main { play }
import ./people
import ./reset
import ./ringing
import ./roster
import ./helpers/accounts { id_of, invited, join_by_form, joined, signed_in }
import ./helpers/calendar { tuesday }
import ./helpers/inbox { mailed_code }
import ./helpers/sheet { names_on, put_up_march }
import ./helpers/village { set_up_village }

test "the librarian adds people with and without email, and clears them" with scenarios, test_tabs {
  play(() => {
    _ = joined("Cy")
    (tab, since) = (signed_in("librarian").open_tab("/people"), checkpoint())
    for name in ["Bo", "Ann"] {
      tab.click("Add a volunteer")
      tab.type("Their name", name)
      if name == "Ann" { tab.type("Their email", "ann@example.com") }
      tab.click("Add")
    }

    expect tab.texts(css("tbody b")) == ["Ann", "Bo", "Cy", "The librarian"]
    expect tab.texts(css("tbody .badge")) == ["Invited", "No sign-in", "Waiting", "Librarian"]

    anonymous().send(Server.reset.set_password(mailed_code("ann", since), "a-password"))
    expect signed_in("ann").send(Server.account.me())?.may_see_roster == false
    tab.click("Desk helper: Ann")
    expect tab.attribute("Desk helper: Ann", "aria-pressed") == "true"
    expect tab.count(css("tbody [aria-pressed=true]")) == 1
    expect signed_in("ann").send(Server.account.me())?.may_see_roster == true
  })
}

test "a volunteer can't clear themselves, or see or change anyone's details" with scenarios {
  play(() => {
    ((ann, ann_id), (_, bo_id)) = (invited("ann", [:desk]), invited("bo"))
    expect ann.send(Server.clearances.clear(ann_id, :keyholder)) fails e and e.kind is :forbidden
    expect ann.send(Server.people.set_role(ann_id, :librarian)) fails e and e.kind is :forbidden
    expect ann.send(Server.people.list()) fails e and e.kind is :forbidden
    renaming = Edit.of(Details { name: "bo", phone: "" }, Details { name: "Nobody", phone: "" })
    expect ann.send(Server.account.set_details(bo_id, renaming)) fails e and e.kind is :not_found
  })
}

test "a volunteer's new phone number reaches the librarian" with scenarios, test_tabs {
  play(() => {
    tab = joined("ann").open_tab("/account")
    tab.type("Phone", "01632 960123")
    tab.click("Save")
    expect signed_in("librarian").open_tab("/people").is_visible("01632 960123")
  })
}

test "a librarian can appoint another and be removed by them, but not remove themselves"
    with scenarios, test_tabs {
  play(() => {
    ((ann, ann_id), first) = (invited("ann"), signed_in("librarian"))
    tab = first.open_tab("/people")
    tab.click("More for ann")
    tab.click("Make them a librarian")
    tab.click("Make librarian")
    tab.close()
    first_id = id_of(first)
    ann.send(Server.clearances.mark_left(first_id, Seen.of([])))
    expect first.send(Server.people.list()) fails e and e.kind is :signed_out
    expect ann.send(Server.clearances.mark_left(ann_id, Seen.of([]))) fails e
      and e.kind is :forbidden
    expect ann.send(Server.people.set_role(ann_id, :volunteer)) fails e and e.kind is :forbidden
    ann.send(Server.clearances.welcome_back(first_id))
    expect signed_in("librarian").send(Server.people.list()) fails e and e.kind is :forbidden
  })
}

test "a librarian who is made a volunteer loses People at once, and keeps his role and his line"
    with scenarios, test_tabs {
  play(() => {
    village = set_up_village()
    tab = village.librarian.open_tab("/people")
    tab.click("More for Kit")
    tab.click("Make them a librarian")
    tab.click("Make librarian")
    expect village.kit.send(Server.people.list()).size == 7

    tab.click("More for Kit")
    tab.click("Make them a volunteer")
    expect village.kit.send(Server.people.list()) fails e and e.kind is :forbidden
    expect roles_of(village.librarian, "Kit") == [:keyholder]
    expect names_on(village.kit, tuesday) == ["Kit", "Dee"]
  })
}

test "someone who has just left can't be made a librarian, and so come back as one" with scenarios {
  play(() => {
    (librarian, (_, id)) = (signed_in("librarian"), invited("ann", [:desk]))
    librarian.send(Server.clearances.mark_left(id, Seen.of([])))
    appointing = librarian.post_call(Server.people.set_role(id, :librarian))
    librarian.send(Server.clearances.welcome_back(id))
    expect signed_in("ann").send(Server.account.me())?.is_librarian == false
    expect appointing.contains("welcome them back first")
  })
}

test "a newcomer waits, and their page turns into the roster once they're cleared"
    with scenarios, test_tabs {
  play(() => {
    tab = open_tab("/")
    tab.click("Volunteers")
    join_by_form(tab, "una")
    expect tab.has_text(css("main"), "hasn't cleared you") and not tab.is_visible("My sessions")

    office = signed_in("librarian").open_tab("/desk")
    office.click("See who")
    office.click("Trainee: una")
    expect becomes_true(15s, () => tab.is_visible("March 2027") and tab.is_visible("My sessions"))
    office.click("Desk")
    expect not office.is_visible("See who")
  })
}

test "a second person at an invited address doesn't take over the first one's key and lines"
    with scenarios {
  play(() => {
    librarian = put_up_march()
    id = librarian.send(Server.people.add("Ann", "01632 960111", "home@example.com"))
    librarian.send(Server.clearances.clear(id, :keyholder))
    _ = librarian.send(Server.ringing.write_in(tuesday, :keyholder, id))
    adding = librarian.post_call(Server.people.add("Bob", "", "Home@example.com"))
    expect names_on(librarian, tuesday) == ["Ann"]
    expect adding.contains("already been invited")
  })
}

test "an invitation's link lasts until the librarian sends it again" with scenarios, test_tabs {
  is_sent_again = each(false, true)
  play(() => {
    (librarian, since) = (signed_in("librarian"), checkpoint())
    _ = librarian.send(Server.people.add("Ann", "", "ann@example.com"))
    var code = mailed_code("ann", since)
    expect librarian.send(Server.people.add("Bob", "", "ann@example.com")) fails _
    if is_sent_again {
      (tab, resent) = (librarian.open_tab("/people"), checkpoint())
      tab.click("More for Ann")
      tab.click("Send their invitation again")
      expect anonymous().send(Server.reset.set_password(code, "a-password")) fails _
      code = mailed_code("ann", resent)
    }

    anonymous().send(Server.reset.set_password(code, "a-password"))
    expect signed_in("ann").send(Server.account.me())?.details.name == "Ann"
  })
}

// ## The list holds still

fn names_in(tab: BrowserTab) -> List<Text> { tab.texts(css("tbody b")) }

// Ticks this standing in the filter, or unticks it.
fn filter_by(tab: BrowserTab, standing: Str) {
  tab.click(css(`[aria-label^="Filter by Standing"]`))
  tab.click(role(:checkbox, standing))
  tab.press("escape")
}

fn roles_of(librarian: TestClient, name: Str) -> List<Duty> {
  librarian.send(Server.people.list()).first_where(it => it.details.name == name)?.cleared_for
    else panic("nobody has that name")
}

// Presses someone's "Desk helper", and a second later the spot where their "Keyholder" was.
fn press_both_roles(tab: BrowserTab, name: Str) {
  spot = tab.bounding_box("Keyholder: {name}")
  tab.click("Desk helper: {name}")
  wait(1s)
  tab.point_at(css("body"), spot.x + spot.width / 2.0, spot.y + spot.height / 2.0)
  tab.pointer_down()
  tab.pointer_up()
}

test "two presses on a waiting person's row both go to her, and each is confirmed by name"
    with scenarios, test_tabs {
  play(() => {
    (librarian, _, bob) = (put_up_march(), joined("Ann"), joined("Bob"))
    tab = librarian.open_tab("/people")
    filter_by(tab, "Waiting")
    press_both_roles(tab, "Ann")
    expect roles_of(librarian, "Bob").is_empty()
    expect roles_of(librarian, "Ann") == [:keyholder, :desk]
    expect bob.send(Server.roster.sheet(none)) fails e and e.kind is :forbidden
    expect tab.is_visible("Ann is cleared as desk helper.")
    expect tab.is_visible("Ann is cleared as keyholder.")
    expect tab.texts(css("tbody .badge")) == ["Volunteer", "Waiting"]

    tab.click("Desk")
    tab.click("People")
    filter_by(tab, "Waiting")
    expect names_in(tab) == ["Bob"]
  })
}

test "so do two presses in a list that's sorted by standing" with scenarios, test_tabs {
  play(() => {
    (librarian, _, _) = (put_up_march(), joined("Ann"), joined("Bob"))
    tab = librarian.open_tab("/people")
    tab.click(css("th button", text: "Standing"))
    press_both_roles(tab, "Bob")
    expect roles_of(librarian, "Ann").is_empty()
    expect roles_of(librarian, "Bob") == [:keyholder, :desk]
  })
}

type Arrangement = search(Searched) | filter(Searched) | sort_by_standing | sort_by_name
type Searched = waiting | volunteer

fn arrange(tab: BrowserTab, arrangement: Arrangement) {
  match arrangement {
    :search(word) => tab.type("Search", word.name)
    :filter(word) => filter_by(tab, if word is :waiting { "Waiting" } else { "Volunteer" })
    :sort_by_standing => tab.click(css("th button", text: "Standing"))
    :sort_by_name => tab.click(css("th button", text: "Name"))
  }

  wait(1s)
}

// The name and the place of each role's button.
fn places_in(tab: BrowserTab) -> List<(Text, BoundingBox)> {
  top = tab.bounding_box(css("h1")).y  // A press may scroll to its button.
  names_in(tab).flat_map(name => Duty.all.map(duty => {
    box = tab.bounding_box("{duty.title}: {name}")
    ("{duty.title}: {name}", BoundingBox { ..box, y: box.y - top })
  }))
}

// Gives the role, or takes it away if they have it. `is_elsewhere` does that from another page.
fn change_role(librarian: TestClient, tab: BrowserTab, name: Str, duty: Duty, is_elsewhere: Bool) {
  (id, had_it) = (id_of(signed_in(name)), roles_of(librarian, name).has(duty))
  if not is_elsewhere and names_in(tab).has(name) {
    tab.click("{duty.title}: {name}")
    if had_it { tab.click("Take the role away") }
    expect tab.is_visible("{name} is cleared as {duty.noun}.") == not had_it
  } else if had_it {
    librarian.send(Server.clearances.revoke(id, duty, Seen.of([])))
  } else {
    librarian.send(Server.clearances.clear(id, duty))
  }

  wait(6s)
}

test "however the list is arranged, a change of roles shows in its row and moves no button"
    with scenarios, test_tabs {
  set_time_limit(5m)
  arrangement = each(
    Arrangement.filter(:waiting),
    Arrangement.filter(:volunteer),
    Arrangement.search(:waiting),
    Arrangement.search(:volunteer),
    Arrangement.sort_by_standing,
    Arrangement.sort_by_name,
  )
  (width, is_elsewhere) = each((1280, false), (390, false), (1280, true))
  play(() => {
    librarian = signed_in("librarian")
    _ = (invited("ann"), invited("bob", [:desk]), invited("cy"), invited("di", [:desk]))
    tab = librarian.open_tab("/people")
    arrange(tab, arrangement)
    tab.resize(width, 800)
    places = places_in(tab)
    for (name, duty) in [
      ("ann", Duty.trainee),
      ("di", :desk),
      ("bob", :desk),
      ("cy", :keyholder),
      ("di", :trainee),
      ("ann", :trainee),
    ] {
      change_role(librarian, tab, name, duty, is_elsewhere)
      expect places_in(tab) == places
      if not names_in(tab).has(name) { continue }
      roles = roles_of(librarian, name)
      expect Duty.all.filter(it => tab.attribute("{it.title}: {name}", "aria-pressed") == "true")
        == roles
      expect tab.texts(in_row(name, css(".badge")))
        == [if roles.is_empty() { "Waiting" } else { "Volunteer" }]
    }
  })
}

test "rows take their true places at the next change of search, filter or order"
    with scenarios, test_tabs {
  (arrangement, listed) = each(
    (Arrangement.search(:waiting), "Bob"),
    (Arrangement.filter(:volunteer), "Ann Bob"),
    (Arrangement.sort_by_standing, "Bob"),
    (Arrangement.sort_by_name, "Bob"),
  )
  play(() => {
    tab = signed_in("librarian").open_tab("/people")
    _ = joined("Bob")
    wait(3s)
    filter_by(tab, "Waiting")
    _ = joined("Ann")  // A newcomer is listed at once, and keeps her place too.
    wait(3s)
    tab.click("Trainee: Ann")
    expect names_in(tab) == ["Ann", "Bob"]
    arrange(tab, arrangement)
    expect names_in(tab).join(" ") == listed
  })
}

test "turning the page moves no row, so nobody who is waiting is skipped"
    with scenarios, test_tabs {
  play(() => {
    for number in 10..37 { _ = invited("v{number}") }
    tab = signed_in("librarian").open_tab("/people")
    filter_by(tab, "Waiting")
    tab.click("Trainee: v10")
    tab.click("Next page")
    expect names_in(tab) == ["v35", "v36"]

    tab.click(css(`[aria-label^="Filter by Standing"]`))
    expect tab.texts(css("[popover] label")) == ["Librarian 1", "Volunteer 1", "Waiting 26"]
  })
}
