import test_tabs { css }
import server/scenarios { TestClient }
import ../days { february, march }
import ../deals { seen_by, summary_of }
import ../main { play }
import ../playbook { give_lifetime }
import ./budget { Budgeted, budget, confirm_on, set_up_budget, signing_date, skip_to }

with scenarios, test_tabs

// What the deal's screen says of a slip, and then what its card says.
fn warnings(client: TestClient, deal_id: Str) -> (Text, Text) {
  tab = client.open_tab("/deals/{deal_id}")
  on_screen = tab.texts(css(".slip")).join("")
  tab.visit("/")
  on_card = tab.texts(css(".slip")).join("")
  tab.close()
  (on_screen, on_card)
}

test "a deal's screen and card give the day that it slips, until it has" {
  play(() => {
    Budgeted { meg, ann, fleet, .. } = set_up_budget()
    to_qualified: Text = "Slips to Qualified on Mar 12, 2027"
    expect warnings(ann, fleet) == (to_qualified, to_qualified)

    give_lifetime(meg, signing_date, 25)
    to_chosen: Text = "Slips to Chosen on Mar 7, 2027"
    expect warnings(ann, fleet) == (to_chosen, to_chosen)

    skip_to(march(7))
    expect warnings(ann, fleet) == (to_qualified, to_qualified)
    skip_to(march(12))
    expect warnings(ann, fleet) == ("", "")
  })
}

test "a card warns from 14 days before a slip, which a later word puts off" {
  play(() => {
    Budgeted { ann, fleet, dana, eli, .. } = set_up_budget()
    confirm_on(february(20), ann, fleet, eli, [budget])
    expect warnings(ann, fleet) == ("Slips to Qualified on Mar 22, 2027", "")

    confirm_on(march(1), ann, fleet, dana, [budget])
    warning: Text = "Slips to Qualified on Mar 31, 2027"
    skip_to(march(16))
    expect warnings(ann, fleet) == (warning, "")
    skip_to(march(17))
    expect warnings(ann, fleet) == (warning, warning)
  })
}

test "a closed deal has no day to slip" {
  play(() => {
    Budgeted { ann, fleet, .. } = set_up_budget()
    ann.send(Server.deals.close(seen_by(ann, fleet), each(:won, :lost)))
    expect summary_of(ann, fleet).forecast is none
  })
}
