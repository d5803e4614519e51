// Reads back what the page shows.
import test_tabs { BrowserTab, css }
import server/scenarios { TestClient }

// ## A deal's screen

pub fn stage_shown(tab: BrowserTab) -> Text {
  tab.texts(css("[aria-current=step] strong")).join("")
}

// What the ladder says under each stage, which is one of the words below.
pub fn footings(tab: BrowserTab) -> List<Text> { tab.texts(css(".track small")) }

pub const reached = "Reached"
pub const resting = "Rests on the key contact"
pub const to_departure = "Lost to a departure"
pub const to_expiry = "Lost to expiry"
pub const not_reached = "Not reached"

// What each stage's card says of it, such as "Waiting on Funded".
pub fn stage_cards(tab: BrowserTab) -> List<Text> { tab.texts(css(".stage > .row .badge")) }

// The history there or on Playbook, newest first.
pub fn entries_shown(tab: BrowserTab) -> List<Text> { tab.texts(css(".timeline p")) }

// ## Risk

pub const ask_again_table = "table[aria-label='Ask again soon']"
pub const falls_table = "table[aria-label='Falls']"

pub fn risk_rows(tab: BrowserTab, table: Str) -> List<Text> {
  tab.texts(css("{table} tbody td")).chunks(6).map(cells => cells.join(" | "))
}

// The rows of "Ask again soon", and then its total.
pub fn to_ask(client: TestClient) -> List<Text> {
  tab = client.open_tab("/risk")
  rows = risk_rows(tab, ask_again_table)
  total = tab.texts(css(".total b"))
  expect rows.is_empty() == tab.has_text(css(".ask-again-soon"), "No deal will slip")
  tab.close()
  rows + total
}
