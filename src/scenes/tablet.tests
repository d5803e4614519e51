// Risk's tables on a tablet. test/risk_tables.py measures each word in them, at other widths too.
import test_tabs { BrowserTab, css }
import server/scenarios
import ../deals
import ../main { play }
import ../helpers/accounts { joined }
import ../helpers/deal_calls { add_contact, confirm }
import ../helpers/lifetimes { set_up_two_lifetimes }
import ../helpers/playbook_calls { all_facts }
import ../helpers/screens { ask_again_table, falls_table, risk_rows }

with scenarios, test_tabs

// Meg's view of Ann's deal and two of Christopher's.
fn open_risk() -> BrowserTab {
  (scene, christopher) = (set_up_two_lifetimes(), joined("Christopher"))
  for (customer, title, value, contact, facts) in [
    ("Kestrel Bank", "Branch rollout", 12_380_000, "Omar Haddad", 8),
    ("Halcyon Pharmaceuticals", "Infrastructure modernization", 85_000, "Ruth Alvarez", 4),
  ] {
    id = christopher.send(Server.deals.open(customer, title, value))
    confirm(christopher, id, add_contact(christopher, id, contact), all_facts[..facts])
  }

  tab = scene.meg.open_tab("/risk")
  tab.resize(820, 1180)
  tab
}

test "on a tablet, Risk has each deal's move, with no stage's name split" {
  play(() => {
    tab = open_risk()
    expect risk_rows(tab, ask_again_table) == [
      "Branch rollout Kestrel Bank | Christopher | $12,380,000 | Mar 7, 2027 | Committed → Chosen | Omar Haddad: A signing date is set",
      "Fleet tracking Northwind | Ann | $120,000 | Mar 7, 2027 | Committed → Chosen | Dana: A signing date is set",
      "Infrastructure modernization Halcyon Pharmaceuticals | Christopher | $85,000 | Mar 12, 2027 | Funded → Qualified | Ruth Alvarez: A budget is set aside",
    ]
    expect risk_rows(tab, falls_table) == [
      "Branch rollout Kestrel Bank | $12,380,000 | Omar Haddad | 4 stages | Committed → Unconfirmed | ",
      "Fleet tracking Northwind | $120,000 | Dana | 4 stages | Committed → Unconfirmed | ",
      "Infrastructure modernization Halcyon Pharmaceuticals | $85,000 | Ruth Alvarez | 2 stages | Funded → Unconfirmed | ",
    ]

    // A line is about 20 pixels high.
    for width in [820, 900, 1050] {
      tab.resize(width, 1180)
      expect tab.bounding_boxes(css(".move > span")).all(name => name.height < 30.0)
    }
  })
}

test "on a tablet, whom to ask and each whole ladder are in view, with no scrolling sideways" {
  play(() => {
    tab = open_risk()
    expect not tab.overflows_horizontally(css("html, .data-table, td"))
    boxes = tab.bounding_boxes(css(".causes li, {falls_table} .rung"))
    expect boxes.size == 3 + 3 * 4
    expect boxes.all(box => box.width >= 20.0 and box.x + box.width <= 820.0)
  })
}

test "on a tablet, the falls can be sorted, and a deal opened from them" {
  play(() => {
    tab = open_risk()
    tab.type(css("[aria-label='Falls'] select"), "Value, ascending")
    smallest = "Infrastructure modernization"
    expect tab.texts(css("{falls_table} .row-link"))
      == [smallest, "Fleet tracking", "Branch rollout"]
    expect not tab.overflows_horizontally(css("html, .data-table"))

    tab.click(css("{falls_table} .row-link", text: smallest))
    expect tab.texts(css("h1")) == [smallest]
  })
}
