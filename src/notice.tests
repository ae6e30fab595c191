import test_tabs { css, open_tab }
import server/scenarios
import ./main { play }

test "a visitor sees this week, and can turn to the next" with scenarios, test_tabs {
  play(() => {
    tab = open_tab("/")
    expect tab.is_visible("Monday 1 March to Sunday 7 March 2027")
    expect tab.is_visible("The hours for this week haven't been arranged yet.")
    tab.click("Next week")
    expect tab.is_visible("Monday 8 March to Sunday 14 March 2027")
    tab.click("This week")
    expect tab.texts(css(".notice-day[aria-current] dt")) == ["Monday 1 March"]
  })
}
