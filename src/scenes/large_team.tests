import test_tabs { BrowserTab, css }
import server/scenarios { TestClient, becomes_true, stored_rows }
import ../deals
import ../main { play }
import ../playbook
import ../helpers/accounts { joined }
import ../helpers/calendar { march, skip_to }
import ../helpers/deal_calls { add_contact, confirming, dossier_of, leaving }
import ../helpers/playbook_calls { give_lifetime, manager_with_playbook, need, stage_at }

with scenarios, test_tabs

// Deal n is worth n thousand dollars. Each customer has ten deals and one buyer, who has confirmed
// the first n % 5 stages. Ann has the first 500 deals, and Bo the rest. Returns the last one's id.
fn add_thousand_deals(reps: [TestClient]) -> Text {
  stages = reps[0].send(Server.playbook.list())
  var last_id = ""
  for customer in 0..100 {
    rep = reps[customer / 50]
    numbers = List.filled_by(10, i => customer * 10 + i + 1)
    ids = numbers.map(
      n => rep.send(Server.deals.open("Customer {customer}", "Deal {n}", n * 1_000))
    )
    buyer = add_contact(rep, ids[0], "Buyer {customer}")
    for i, id in ids {
      for fact in stages[..numbers[i] % 5].flat_map(stage => stage.facts) {
        rep.send(confirming(id, fact, buyer))
      }
    }

    last_id = ids[9]
  }

  last_id
}

// The deals take a while to add, so one test visits every screen.
test "a manager's pages have the right figures for 1,000 deals, and follow changes to them" {
  set_time_limit(5m)
  play(() => {
    (meg, reps) = (manager_with_playbook(), [joined("Ann"), joined("Bo")])
    last_id = add_thousand_deals(reps)
    tab = meg.open_tab("/")
    read_the_board(tab)
    read_the_risks(tab)
    find_a_deal(tab)

    // That sets back deals 991 to 999, apart from 995.
    tab.click("Pipeline")
    reps[1].send(leaving(last_id, dossier_of(meg, last_id).contacts[0]))
    expect becomes_true(15s, () => tab.texts(css(".stats dd"))[6..] == ["$7,960,000", "8 deals"])
    expect cards_in_each_column(tab) == [208, 198, 198, 198, 198]

    meg.send(Server.playbook.add_fact(stage_at(meg, 1).id, "Finance agrees"))
    expect becomes_true(15s, () => cards_in_each_column(tab) == [208, 792, 0, 0, 0])

    give_lifetime(meg, need, 30)
    read_whom_to_ask(tab)
    skip_to(march(12))
    expect becomes_true(15s, () => stored_rows("slips").size == 792)
    tab.click("Pipeline")
    expect cards_in_each_column(tab) == [1_000, 0, 0, 0, 0]
  })
}

fn cards_in_each_column(tab: BrowserTab) -> List<Int> {
  List.filled_by(5, level => Int(tab.count(css(".level-{level} .deal"))))
}

fn read_the_board(tab: BrowserTab) {
  expect tab.texts(css(".stats dd")).join(", ")
    == "$500,500,000, 1,000 deals, $100,300,000, 200 deals, $400,000,000, 800 deals, $0, 0 deals"
  expect tab.texts(css(".column header p")) == [
    "$100,500,000 · 200 deals", "$99,700,000 · 200 deals", "$99,900,000 · 200 deals",
    "$100,100,000 · 200 deals", "$100,300,000 · 200 deals",
  ]
  expect cards_in_each_column(tab) == [200, 200, 200, 200, 200]
  tab.type("Rep", "Bo")
  expect cards_in_each_column(tab) == [100, 100, 100, 100, 100]
}

fn read_the_risks(tab: BrowserTab) {
  tab.click("Risk")
  expect tab.texts(css(".bars dd"))[8..] == ["$100,500,000", "$500,500,000"]
  expect tab.texts(css(".key-people b"))
    == ["Buyer 99", "Buyer 98", "Buyer 97", "Buyer 96", "Buyer 95"]
  expect tab.texts(css(".key-people .number"))[..2] == ["$7,960,000", "$7,880,000"]
  expect tab.texts(css(".row-link")) == List.filled_by(25, row => Text("Deal {999 - 5 * row}"))
}

// The deals that are at a stage are worth $400,000,000, less the $7,960,000 that was set back.
fn read_whom_to_ask(tab: BrowserTab) {
  tab.click("Risk")
  expect tab.has_text(css(".total"), "$392,040,000 in 792 deals")
  expect tab.texts(css(".ask-again-soon .row-link"))[..2] == ["Deal 989", "Deal 988"]
}

fn find_a_deal(tab: BrowserTab) {
  tab.click("Deals")
  expect tab.count(css("tbody tr")) == 25
  tab.type("Search", "778")
  expect becomes_true(5s, () => tab.count(css("tbody tr")) == 1)
  expect tab.texts(css("tbody td")) == ["Deal 778", "Customer 77", "Bo", "Chosen", "$778,000"]
  tab.click("Deal 778")
  expect tab.is_visible("Customer 77 · $778,000 · Bo's deal")
}
