import calls { Seen }
import tasks
import test_tabs { open_tab }
import server/scenarios { Reply, TestClient, anonymous, becomes_true, checkpoint, wait }
import ./clearances
import ./main { play }
import ./signing
import ./helpers/accounts { id_of, joined, post_join, sign_in_by_form, signed_in }
import ./helpers/calendar { at, closes_at, wait_until }
import ./helpers/inbox { mailed_code }
import ./helpers/sheet { names_on, put_up_march, signed_up }

test "signing in takes the right password, which its owner can change" with scenarios, test_tabs {
  play(() => {
    (_, tab) = (joined("ann"), open_tab("/account"))
    sign_in_by_form(tab, "ann", "a-wrong-one")
    expect tab.is_visible("Those details don't match an account.")
    sign_in_by_form(tab, "ann", "a-password")
    tab.visit("/account")
    tab.type("Current password", "a-password")
    tab.type("New password", "another-password")
    tab.click("Change password")
    expect tab.is_visible("Your password has been changed.")
  })
}

test "nobody joins without the code that was mailed to their address" with scenarios {
  play(() => {
    since = checkpoint()
    _ = post_join("ann", none)
    expect post_join("bo", mailed_code("ann", since)).contains("That code is wrong")
    expect anonymous().send(Server.account.sign_in("bo@example.com", "a-password")) fails _
  })
}

// ## Changing a name

const ask_the_librarian = "To change your name, ask the librarian."

fn saved_details(client: TestClient) -> Details {
  client.send(Server.account.me())?.details else panic("signed out")
}

// Tries to change someone's name, and nothing else, as `editor`.
fn renaming(editor: TestClient, person: TestClient, name: Name) -> Reply {
  saved = saved_details(person)
  editor.post_call(
    Server.account.set_details(id_of(person), Edit.of(saved, Details { ..saved, name }))
  )
}

test "once someone is cleared, their old page can save a number but not a name"
    with scenarios, test_tabs {
  play(() => {
    (librarian, una) = (put_up_march(), joined("Una"))
    tab = una.open_tab("/account")
    tab.type("Name", "Una Bell")
    tab.click("Save")
    expect saved_details(una) == Details { name: "Una Bell", phone: "" }

    tab.set_network(:offline)  // so that the page doesn't hear of it
    librarian.send(Server.clearances.clear(id_of(una), :desk))
    tab.type("Name", "Kit")
    tab.type("Phone", "01632 960001")
    tab.click("Save")
    tab.set_network(:ok)
    wait(20s)
    expect saved_details(una) == Details { name: "Una Bell", phone: "" }
    expect tab.screen().contains("Only the librarian can change your name now")

    expect tab.value("Name") == "Una Bell" and tab.is_visible(ask_the_librarian)
    tab.click("Save")
    expect saved_details(una) == Details { name: "Una Bell", phone: "01632 960001" }

    office = librarian.open_tab("/people")
    office.click("More for Una Bell")
    office.click("Edit their details")
    office.type("Name", "Una Hart")
    office.click("Save")
    expect saved_details(una) == Details { name: "Una Hart", phone: "01632 960001" }
  })
}

test "someone who has lost their only role can't rename a line that's past"
    with scenarios, test_tabs {
  play(() => {
    (librarian, dee) = (put_up_march(), signed_up("Dee", :desk, [at(1, 14)]))
    wait_until(closes_at(at(1, 14)))
    librarian.send(Server.clearances.revoke(id_of(dee), :desk, Seen.of([])))
    reply = renaming(dee, dee, "Rosa")
    expect names_on(librarian, at(1, 14)) == ["Dee"]
    expect reply.status() == 403
    expect dee.open_tab("/account").is_visible(ask_the_librarian)
  })
}

test "a name that was being typed when it was locked doesn't hold up a new number"
    with scenarios, test_tabs {
  is_reloaded = each(false, true)
  play(() => {
    (librarian, una) = (put_up_march(), joined("Una"))
    tab = una.open_tab("/account")
    tab.type("Name", "Kit")
    tab.type("Phone", "01632 960001")
    expect tab.attribute("Name", "readonly") is none and not tab.is_visible(ask_the_librarian)
    librarian.send(Server.clearances.clear(id_of(una), :desk))
    if is_reloaded { tab.reload() }
    wait(5s)

    expect tab.attribute("Name", "readonly") is not none and tab.value("Name") == "Una"
    tab.click("Save")
    expect saved_details(una) == Details { name: "Una", phone: "01632 960001" }
  })
}

test "a locked name follows the librarian's change, which doesn't hold up a new number"
    with scenarios, test_tabs {
  play(() => {
    (librarian, una) = (signed_in("librarian"), signed_up("Una", :desk, []))
    tab = una.open_tab("/account")
    expect renaming(librarian, una, "Una Hart").status() == 200
    expect becomes_true(10s, () => tab.value("Name") == "Una Hart")
    tab.type("Phone", "01632 960001")
    tab.click("Save")
    expect saved_details(una) == Details { name: "Una Hart", phone: "01632 960001" }
  })
}

test "a librarian can rename themselves, though they have a role and a line"
    with scenarios, test_tabs {
  play(() => {
    librarian = put_up_march()
    librarian.send(Server.clearances.clear(id_of(librarian), :desk))
    _ = librarian.send(Server.signing.sign(at(1, 14), :desk))
    tab = librarian.open_tab("/account")
    expect not tab.is_visible(ask_the_librarian)
    tab.type("Name", "Lena")
    tab.click("Save")
    expect names_on(librarian, at(1, 14)) == ["Lena"]
  })
}

test "someone whose lines all went with their last role can rename themselves again"
    with scenarios {
  play(() => {
    (librarian, dee) = (put_up_march(), signed_up("Dee", :desk, [at(1, 14)]))
    told = librarian.send(Server.clearances.at_stake(id_of(dee), :desk))
    librarian.send(Server.clearances.revoke(id_of(dee), :desk, Seen.of(told)))
    expect renaming(dee, dee, "Dee Lamb").status() == 200 and saved_details(dee).name == "Dee Lamb"
  })
}

test "if someone renames themselves just as they're cleared, the name is settled by then"
    with scenarios {
  play(() => {
    (librarian, una) = (signed_in("librarian"), joined("Una"))
    id = id_of(una)
    simulate(only: [], () => {
      names = tasks.map_index(2, i => {
        if i == 0 {
          return Text(if renaming(una, una, "Kit").status() == 200 { "Kit" } else { "Una" })
        }

        librarian.send(Server.clearances.clear(id, :desk))
        Text(saved_details(una).name)
      })

      expect names.all(name => name == saved_details(una).name)
    })
  })
}
