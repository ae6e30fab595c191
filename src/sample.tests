import calls { Edit, Seen }
import test_tabs { css, open_tab }
import server/scenarios { TestClient, becomes_true, wait }
import ./clearances
import ./main { play }
import ./notice
import ./people { Person }
import ./planning
import ./roster
import ./sample
import ./helpers/accounts { invited, signed_in }
import ./helpers/calendar { at, closes_at, wait_until }
import ./helpers/sheet { names_on, put_up_march, reserve, row_for, signed_up }

test "the sample fills two months, and its stamps agree with the notice" with scenarios, test_tabs {
  play(() => {
    tab = signed_in("librarian").open_tab("/roster")
    tab.click("Load the sample village")
    expect tab.texts(css(".week:first-of-type li .verdict")) == [
      "Open",
      "Open",
      "Needs a desk helper",
      "Open",
      "Needs a keyholder",
      "Needs two people",
      "Open",
    ]
    expect tab.texts(css(".week:first-of-type .count")) == ["8", "11", "2", "5", "5", "6", "0"]
    expect open_tab("/", browser: "door").texts(css(".notice-day dd"))
      == ["2pm – 5pm", "10am – 1pm", "10am – 1pm", "Closed", "Closed", "10am – 1pm", "Closed"]
    tab.click("Next month")
    expect tab.count(css("li.session")) == 4 * 7 + 2
  })
}

test "only the librarian loads the sample, and never over a real sheet" with scenarios {
  play(() => {
    expect invited("ann", [:desk]).0.send(Server.sample.load()) fails e and e.kind is :forbidden
    expect put_up_march().send(Server.sample.load()) fails e and e.kind is :invalid
  })
}

test "removing the sample leaves what's real, and what's over" with scenarios, test_tabs {
  play(() => {
    librarian = signed_in("librarian")
    librarian.send(Server.sample.load())
    _ = signed_up("Kit", :keyholder, [at(4, 16)])
    _ = librarian.send(Server.planning.set_books(at(5, 10), Edit.of(6, 20)))
    wait_until(closes_at(at(1, 14)))

    tab = librarian.open_tab("/desk")
    tab.click("Remove the sample")
    tab.click("Remove")
    expect not tab.is_visible("Remove the sample")
    expect names_on(librarian, at(4, 16)) == ["Kit"] and names_on(librarian, at(1, 14)).size == 3
    expect [at(1, 14), at(4, 16), at(5, 10)].map(slot => row_for(librarian, slot).reserved_books)
      == [8, 0, 20]
    expect librarian.send(Server.notice.week(none)).open == [at(1, 14)]
    expect librarian.send(Server.people.list()).size == 2 + 3
  })
}

test "a real count survives the sample's removal, even one that the sample might have invented"
    with scenarios {
  play(() => {
    librarian = signed_in("librarian")
    librarian.send(Server.sample.load())
    reserve(librarian, at(30, 10), 12)
    librarian.send(Server.sample.remove())
    expect row_for(librarian, at(30, 10)).reserved_books == 12
  })
}

test "every count that the librarian saves outlasts the sample, on any session" with scenarios {
  set_time_limit(2m)
  count = BookCount(each(0..15))
  play(() => {
    librarian = signed_in("librarian")
    librarian.send(Server.sample.load())
    for row in librarian.send(Server.roster.sheet(none)).rows {
      _ = librarian.send(Server.planning.set_books(row.slot, Edit.of(row.reserved_books, count)))
    }

    librarian.send(Server.sample.remove())
    expect librarian.send(Server.roster.sheet(none)).rows.all(row => row.reserved_books == count)
  })
}

const sample_warning = "Sample hours: these aren't the library's real opening times."

test "while the sample is loaded, every week's hours say so, on screen and in print"
    with scenarios, test_tabs {
  address = each("/", "/?week=2027-06-07")
  play(() => {
    librarian = signed_in("librarian")
    librarian.send(Server.sample.load())
    tab = open_tab(address)
    expect tab.texts(css(".notice-page > p"))
      == [sample_warning, "We next open on Monday 1 March, 2pm – 5pm."]
    tab.set_printing(true)
    expect tab.is_visible(css(".notice p", text: sample_warning))
    expect not tab.is_visible(css(".next-opening"))

    librarian.send(Server.sample.remove())
    expect becomes_true(10s, () => not tab.screen().contains(sample_warning))
    tab.set_printing(false)
    expect not tab.screen().contains(sample_warning)
  })
}

type Event = a_day_passes | one_leaves | all_leave | one_comes_back | sample_is_removed

test "whatever becomes of the villagers, the public is warned until all of them have gone" (
  events: [(Event, u8); 5],
) with scenarios, test_tabs {
  set_time_limit(2m)
  play(() => {
    librarian = signed_in("librarian")
    librarian.send(Server.sample.load())
    for (event, pick) in events {
      ids = invented_people(librarian).map(person => person.id)
      if ids.is_empty() { break }
      id = ids[pick % ids.size]
      match event {
        :a_day_passes => wait(24h)
        :one_leaves => see_off(librarian, id)
        :all_leave => for leaver in ids { see_off(librarian, leaver) }
        :one_comes_back => librarian.send(Server.clearances.welcome_back(id))
        :sample_is_removed => librarian.send(Server.sample.remove())
      }

      tab = open_tab("/?week={at(1, 14).date.plus_days(Int(pick) - 30) else never}")
      is_warned = tab.is_visible(css(".notice p", text: sample_warning))
      expect is_warned == invented_people(librarian).any(person => person.standing is not :left)

      // Nobody real has signed, so any opening is an invented one.
      expect is_warned or tab.is_visible("We have no opening arranged just now.")
      tab.close()
    }
  })
}

fn invented_people(librarian: TestClient) -> List<Person> {
  librarian.send(Server.people.list()).filter(person => not person.is_me)
}

fn see_off(librarian: TestClient, id: Text) {
  told = librarian.send(Server.clearances.at_stake(id, none))
  librarian.send(Server.clearances.mark_left(id, Seen.of(told)))
}
