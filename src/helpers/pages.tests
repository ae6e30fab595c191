// Reads the parts of the page that several files' tests look at.
import test_tabs { BrowserTab, css }
import server/scenarios { TestClient }

pub const take_kits_line = "Take the line as cover for Kit, Tuesday 2 March, 10am – 1pm"

// Returns what a part of Tuesday morning's row shows.
pub fn on_tuesday(tab: BrowserTab, part: Str) -> List<Text> {
  tab.texts(css(`li[aria-label="Tuesday 2 March, 10am – 1pm"] ` + part))
}

// Returns what someone finds under "Can you help?".
pub fn appeals_to(volunteer: TestClient) -> List<Text> {
  tab = volunteer.open_tab("/mine")
  found = tab.texts(css(".appeals li > div:first-child"))
  tab.close()
  found
}

// Returns each request that the desk lists, without its buttons.
pub fn desk_requests(librarian: TestClient) -> List<Text> {
  tab = librarian.open_tab("/desk")
  cells = tab.texts(css(".requests tbody tr:has(b) > :not(:last-child)"))
  tab.close()
  cells.chunks(4).map(row => row.join(" | "))
}

// Opens a page that hears of no later change, whether by its live line or by asking.
pub fn old_page(volunteer: TestClient, address: Str = "/mine") -> BrowserTab {
  tab = volunteer.open_tab(address)
  tab.set_network(:lost_request(1000), only: "/_calls/live")
  tab.reload()
  tab.set_network(:lost_request(1000), only: "/_calls/roster", optional: true)
  tab
}
