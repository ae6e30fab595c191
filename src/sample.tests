import test_tabs { css, open_tab }
import server/scenarios
import ./account { signed_in }
import ./main { play }
import ./people { invited }
import ./roster { put_up_march }
import ./sample

test "the sample fills two months, and its stamps agree with the notice" with scenarios, test_tabs {
  play(() => {
    tab = signed_in("librarian").open_tab("/roster")
    tab.click("Load the sample village")
    expect tab.texts(css(".week:first-of-type li .verdict")) == [
      "Open",
      "Open",
      "Needs a desk helper",
      "Open",
      "Needs a keyholder",
      "Needs two people",
      "Open",
    ]
    expect tab.texts(css(".week:first-of-type .count")) == ["8", "11", "2", "5", "5", "6", "0"]
    expect open_tab("/", browser: "door").texts(css(".notice-day dd"))
      == ["2pm – 5pm", "10am – 1pm", "10am – 1pm", "Closed", "Closed", "10am – 1pm", "Closed"]
    tab.click("Next month")
    expect tab.count(css("li.session")) == 4 * 7 + 2
  })
}

test "only the librarian loads the sample, and never over a real sheet" with scenarios {
  play(() => {
    expect invited("ann", [:desk]).0.send(Server.sample.load()) fails e and e.kind is :forbidden
    expect put_up_march().send(Server.sample.load()) fails e and e.kind is :invalid
  })
}
