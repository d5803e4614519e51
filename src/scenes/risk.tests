import test_tabs { css }
import server/scenarios
import ../deals
import ../main { play }
import ../helpers/accounts { joined }
import ../helpers/deal_calls { confirm }
import ../helpers/lifetimes { Budgeted, set_up_two_lifetimes }
import ../helpers/playbook_calls { all_facts }
import ../helpers/screens { ask_again_table, falls_table }
import ../helpers/team { set_up_team }

with scenarios, test_tabs

test "open deals are ranked by how far they'd fall, and then by value" {
  play(() => {
    tab = set_up_team().meg.open_tab("/risk")
    expect tab.texts(css("tbody td")).chunks(6).map(cells => cells[..5].join(" | ")) == [
      "Fleet tracking Northwind Freight | $120,000 | Dana Okafor | 3 stages | Chosen → Unconfirmed",
      "Branch rollout Kestrel Bank | $210,000 | Omar Haddad | 1 stage | Committed → Chosen",
      "Patient portal Halcyon Health | $85,000 | Tom Becker | 1 stage | Qualified → Unconfirmed",
      "Warehouse scanners Northwind Freight | $40,000 | Dana Okafor | 1 stage | Funded → Qualified",
      "District license Juniper Schools | $96,000 |  |  | Stays at Qualified",
      "Cold chain pilot Brightwater Foods | $24,000 |  |  | Stays at Unconfirmed",
    ]
  })
}

test "each table keeps its own order" {
  play(() => {
    Budgeted { meg, ann, dana, .. } = set_up_two_lifetimes()
    confirm(ann, ann.send(Server.deals.open("Northwind", "Vans", 200_000)), dana, all_facts[..4])
    tab = meg.open_tab("/risk")
    (to_ask_again, falls) = (css("{ask_again_table} .row-link"), css("{falls_table} .row-link"))
    expect tab.texts(to_ask_again) == ["Fleet tracking", "Vans"]
    expect tab.texts(falls) == ["Fleet tracking", "Vans"]

    // The first press puts the least first.
    for _ in 0..2 {
      tab.click(css("{ask_again_table} th button", showing: "Value"))
    }

    expect tab.texts(to_ask_again) == ["Vans", "Fleet tracking"]
    expect tab.texts(falls) == ["Fleet tracking", "Vans"]
  })
}

test "the bars and the key people add up" {
  play(() => {
    tab = set_up_team().meg.open_tab("/risk")
    expect tab.texts(css(".bars dt"))
      == ["Committed", "Chosen", "Funded", "Qualified", "Unconfirmed"]
    expect tab.texts(css(".bars dd")).chunks(2).map(pair => pair.join(" to ")) == [
      "$210,000 to $0",
      "$120,000 to $210,000",
      "$40,000 to $0",
      "$181,000 to $136,000",
      "$24,000 to $229,000",
    ]

    // $210,000 is 36.5% of the open pipeline's $575,000.
    expect tab.count(css(`.bars .rung[style*="36.5"]`)) == 2

    expect tab.texts(css(".key-people b")) == ["Omar Haddad", "Dana Okafor", "Tom Becker"]
    expect tab.texts(css(".key-people .number")) == ["$210,000", "$160,000", "$85,000"]
    expect tab.is_visible("Northwind Freight · key to 2 deals")
  })
}

test "with no deals, the screen says so" {
  play(() => {
    tab = joined("Ann").open_tab("/risk")
    expect tab.is_visible("No deal rests on one person.")
      and tab.is_visible("There are no open deals.")
  })
}
