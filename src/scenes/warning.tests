import test_tabs { css }
import server/scenarios { TestClient }
import ../deals
import ../main { play }
import ../helpers/accounts { joined }
import ../helpers/calendar { february, march, skip_to }
import ../helpers/deal_calls { confirm_on, leaving, seen_by, summary_of }
import ../helpers/lifetimes { Budgeted, set_up_budget }
import ../helpers/playbook_calls { budget, first_choice, give_lifetime, signing_date }
import ../helpers/screens { to_ask }

with scenarios, test_tabs

// What the deal's screen says of a slip, and then what its card says.
fn warnings(client: TestClient, deal_id: Str) -> (Text, Text) {
  tab = client.open_tab("/deals/{deal_id}")
  on_screen = tab.texts(css(".slip")).join("")
  tab.visit("/")
  on_card = tab.texts(css(".deal:has(a[href$='{deal_id}']) .slip")).join("")
  tab.close()
  (on_screen, on_card)
}

test "a deal's screen and card give the day that it slips, until it has" {
  play(() => {
    Budgeted { meg, ann, fleet, .. } = set_up_budget()
    to_qualified: Text = "Slips to Qualified on Mar 12, 2027"
    expect warnings(ann, fleet) == (to_qualified, to_qualified)

    give_lifetime(meg, signing_date, 25)
    to_chosen: Text = "Slips to Chosen on Mar 7, 2027"
    expect warnings(ann, fleet) == (to_chosen, to_chosen)

    skip_to(march(7))
    expect warnings(ann, fleet) == (to_qualified, to_qualified)
    skip_to(march(12))
    expect warnings(ann, fleet) == ("", "")
  })
}

test "a card warns from 14 days before a slip, which a later word puts off" {
  play(() => {
    Budgeted { ann, fleet, dana, eli, .. } = set_up_budget()
    confirm_on(february(20), ann, fleet, eli, [budget])
    expect warnings(ann, fleet) == ("Slips to Qualified on Mar 22, 2027", "")

    confirm_on(march(1), ann, fleet, dana, [budget])
    warning: Text = "Slips to Qualified on Mar 31, 2027"
    skip_to(march(16))
    expect warnings(ann, fleet) == (warning, "")
    skip_to(march(17))
    expect warnings(ann, fleet) == (warning, warning)
  })
}

test "a closed deal has no day to slip" {
  play(() => {
    Budgeted { ann, fleet, .. } = set_up_budget()
    ann.send(Server.deals.close(seen_by(ann, fleet), each(:won, :lost)))
    expect summary_of(ann, fleet).forecast is none
  })
}

test "the list is soonest first and then by value, and has just the deals that its reader may see" {
  play(() => {
    Budgeted { meg, ann, dana, .. } = set_up_budget()
    bo = joined("Bo")
    for (title, value, day) in [
      ("Vans", 70_000, 14), ("Cranes", 50_000, 13), ("Depots", 200_000, 10),
    ] {
      id = bo.send(Server.deals.open("Northwind", title, value))
      confirm_on(february(day), bo, id, dana, [0, 1, 2, 3])
    }

    unconfirmed = bo.send(Server.deals.open("Northwind", "Pallets", 9_000))
    confirm_on(february(10), bo, unconfirmed, dana, [budget])
    expect summary_of(bo, unconfirmed).level == 0 and warnings(bo, unconfirmed) == ("", "")

    ask = "→ Qualified | Dana: A budget is set aside"
    depots: Text = "Depots Northwind | Bo | $200,000 | Mar 12, 2027 | Funded {ask}"
    fleet: Text = "Fleet tracking Northwind | Ann | $120,000 | Mar 12, 2027 | Committed {ask}"
    cranes: Text = "Cranes Northwind | Bo | $50,000 | Mar 15, 2027 | Funded {ask}"
    vans: Text = "Vans Northwind | Bo | $70,000 | Mar 16, 2027 | Funded {ask}"
    expect to_ask(meg) == [depots, fleet, cranes, "$370,000"]
    expect to_ask(ann) == [fleet, "$120,000"]
    expect to_ask(bo) == [depots, cranes, "$250,000"]

    skip_to(march(2))
    expect to_ask(meg) == [depots, fleet, cranes, vans, "$440,000"]
    expect to_ask(ann) == [fleet, "$120,000"]
    expect to_ask(bo) == [depots, cranes, vans, "$320,000"]
  })
}

test "the list names a current contact for each fact, and drops a deal whose slip is put off" {
  play(() => {
    Budgeted { meg, ann, fleet, dana, eli } = set_up_budget()
    give_lifetime(meg, first_choice, 40)
    confirm_on(february(10), ann, fleet, eli, [first_choice])
    confirm_on(february(20), ann, fleet, eli, [budget])
    expect to_ask(ann).is_empty()

    skip_to(march(12))
    tab = ann.open_tab("/risk")
    expect tab.texts(css(".causes li"))
      == ["Eli: A budget is set aside", "Dana: We're their first choice"]

    confirm_on(march(12), ann, fleet, dana, [budget])
    confirm_on(march(12), ann, fleet, eli, [first_choice])
    expect to_ask(ann).is_empty()

    ann.send(leaving(fleet, eli))
    expect to_ask(ann) == [
      "Fleet tracking Northwind | Ann | $120,000 | Mar 22, 2027 | Committed → Funded | Dana: We're their first choice",
      "$120,000",
    ]
  })
}
