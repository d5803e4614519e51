// Long words with no space to break at, such as links.
import calls { Edit, Seen }
import test_tabs { BoundingBox, BrowserTab, css }
import server/scenarios { TestClient }
import ../../share/stages { Fact }
import ../account
import ../confirmations
import ../contacts { Profile }
import ../customers
import ../deals { Details }
import ../main { play }
import ../people
import ../helpers/accounts { signed_in }
import ../helpers/calendar { february }
import ../helpers/deal_calls { confirm, dossier_of, leaving, seen_by }
import ../helpers/lifetimes { Budgeted, set_up_two_lifetimes }
import ../helpers/playbook_calls {
  budget, fact_at, rename_stage, reword_fact, signing_date, stage_at,
}

with scenarios, test_tabs

const link = "https://docs.example.com/document/d/1BxiMVs0XRA5nFMdKvBdBZjgmUUqptlbs74OgvE2upms/edit"
const renewed = ["A budget is set aside", "A signing date is set"]

fn is_within(inner: BoundingBox, outer: BoundingBox) -> Bool {
  inner.x >= outer.x and inner.x + inner.width <= outer.x + outer.width
}

// A test's click would scroll to a button that a person can't reach, so this looks first.
fn try_button(tab: BrowserTab, label: Str) {
  expect is_within(tab.bounding_box(label), tab.bounding_boxes(css(".stage"))[0])
  tab.click(label)
  expect tab.count(css("dialog[open]")) == 1
  tab.click("Cancel")
}

test "a link in a note can be read, and leaves its fact's buttons in reach" {
  set_time_limit(2m)
  play(() => {
    Budgeted { ann, fleet, dana, .. } = set_up_two_lifetimes()
    tab = ann.open_tab("/deals/{fleet}")
    tab.click("Still holds: Dana")
    tab.type("Note", link)
    tab.click("Record it")
    expect tab.texts(css(".note")) == [link, link]

    for width in [360, 390, 1280, 1920] {
      tab.resize(width, 800)
      expect not tab.overflows_horizontally(css("html, .stage, .note"))
      for fact in renewed {
        try_button(tab, "Who else? {fact}")
        try_button(tab, "Ask again: Dana, {fact}")
        try_button(tab, "Withdraw Dana: {fact}")
      }
    }

    ann.send(leaving(fleet, dana))
    tab.reload()
    for width in [360, 390, 1280, 1920] {
      tab.resize(width, 800)
      for fact in renewed { try_button(tab, "Says who? {fact}") }
    }
  })
}

fn word(initial: Str, limit: Int, percent: Int) -> Text {
  "{initial}{"W".repeat((limit - 1) * percent / 100)}"
}

// Makes each thing that can be typed into one word, which takes up this much of its limit.
fn set_up_words(percent: Int) -> Budgeted {
  scene = set_up_two_lifetimes()
  Budgeted { meg, ann, fleet, dana, eli } = scene
  confirm(ann, fleet, eli, [4, 5])

  // Twice, so that the first round's confirmations show a former name and wording.
  var profile = dana.profile
  for round in 1..=2 {
    renamed = Profile { name: word("{round}", 100, percent), job: word("J", 100, percent) }

    profile = ann.send(Server.contacts.update(fleet, dana.id, Edit.of(profile, renamed)))
    for number in [budget, signing_date] {
      fact = fact_at(meg, number)
      text = word("{number + round}", 120, percent)
      reword_fact(meg, fact, text)
      (seen, note) = (Seen.of(Fact { ..fact, text }), word("N", 500, percent))
      ann.send(Server.confirmations.add(fleet, seen, dana.id, february(10 + round), note))
    }
  }

  for index in 0..4 {
    rename_stage(meg, stage_at(meg, index), word("{index}", 30, percent))
  }

  details = Details { title: word("T", 100, percent), value: 1_000_000_000 }
  _ = ann.send(Server.deals.update(fleet, Edit.of(seen_by(ann, fleet).value.details, details)))
  customer = word("C", 100, percent)
  _ = ann.send(Server.customers.rename(fleet, Edit.of("Northwind", customer)))
  _ = ann.send(Server.account.rename(Edit.of("Ann", word("A", 100, percent))))
  _ = meg.send(Server.account.rename(Edit.of("Meg", word("M", 100, percent))))
  _ = meg.send(Server.deals.open(customer, "Depots", 1))
  address: Text = "{word("i", 64, percent)}@example.com"
  meg.send(Server.people.invite(word("I", 100, percent), address, :rep))
  scene
}

// Nothing spills out of its box, is cut off by it or has to be scrolled to. That leaves out the
// board, whose columns scroll, and what's around a table, whose rows reach into the margin.
fn expect_all_fits(tab: BrowserTab) {
  frames = "html, header, dialog, form, .card, .column, .floating-panel"
  texts = "h1, h2, h3, h4, p, li, dl, dt, dd, td, small, label, button, .badge"
  expect not tab.overflows_horizontally(css("{frames}, {texts}"))

  // The app's name and the sums are never broken across lines to make room.
  expect tab.bounding_boxes(css(".brand, .stats dd")).all(box => box.height < 50.0)

  // A move starts on the left, or in a table it may start on the line above.
  if tab.count(css(".move")) > 0 {
    in_table = tab.count(css("td .move")) > 0
    for names in tab.bounding_boxes(css(".move > span")).chunks(2) {
      (from, to) = (names[0], names[1])
      expect from.x + from.width < to.x or (in_table and from.y + from.height <= to.y)
    }
  }

  if tab.count(css(".data-table")) > 0 { expect not tab.overflows_horizontally(css(".data-table")) }
}

// Presses each button in turn, and looks at the screen after each.
fn press(tab: BrowserTab, labels: [Str]) {
  for label in labels {
    tab.click(label)
    expect_all_fits(tab)
  }
}

fn open_at(client: TestClient, address: Str, width: Int) -> BrowserTab {
  tab = client.open_tab(address)
  tab.resize(width, 800)
  expect_all_fits(tab)
  tab
}

fn look_everywhere(scene: Budgeted, width: Int) {
  Budgeted { meg, ann, fleet, .. } = scene
  name = copy dossier_of(ann, fleet).contacts[0].profile.name
  fact = copy fact_at(ann, budget).text

  desk = open_at(ann, "/deals/{fleet}", width)
  press(desk, [css("button", showing: "Show all"), "What if {name} left?", "Back to today"])
  for label in ["Who else? {fact}", "Ask again: {name}, {fact}", "Withdraw {name}: {fact}"] {
    press(desk, [label, "Cancel"])
  }

  press(desk, ["Add contact", "Cancel", "Still holds: {name}"])
  desk.type("When", "2027-02-11")
  press(desk, ["Record it"])
  expect desk.has_text(css("dialog"), "already confirmed")
  press(desk, ["Cancel", "More for {name}", "Edit name or job", "Cancel"])
  press(desk, ["More for {name}", "They've left", "Cancel", "Close as won", "Cancel"])
  press(desk, ["Playbook", "Pipeline", "New deal"])
  desk.type("Customer", "C")
  expect_all_fits(desk)

  office = open_at(meg, "/deals/{fleet}", width)
  press(office, [
    "Manage",
    "Hand to another rep",
    "Cancel",
    "Pipeline",
    "Risk",
    "Deals",
    "Playbook",
  ])
  press(office, ["Set the lifetime of {fact}", "Cancel", "Remove {fact}", "Cancel", "Team"])
  _ = open_at(signed_in("admin"), "/people", width)
}

test "whatever long words people type, each screen and dialog fits the window" {
  set_time_limit(3m)
  play(() => look_everywhere(set_up_words(each(100, 35)), each(360, 800, 1280)))
}
