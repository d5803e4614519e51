import test_tabs { css }
import server/scenarios { wait }
import ../deals
import ../main { play }
import ../helpers/deal_calls { seen_by }
import ../helpers/team { Team, set_up_team }

with scenarios, test_tabs

test "the table has closed deals too, and can be searched and filtered by stage" {
  play(() => {
    Team { bo, rollout, .. } = set_up_team()
    bo.send(Server.deals.close(seen_by(bo, rollout), :won))
    tab = bo.open_tab("/deals")
    expect tab.texts(css("tbody td")).chunks(5).map(cells => cells.join(" | ")) == [
      "Branch rollout | Kestrel Bank | Bo | Won | $210,000",
      "Warehouse scanners | Northwind Freight | Bo | Funded | $40,000",
      "District license | Juniper Schools | Bo | Qualified | $96,000",
      "Video archive | Orbit Media | Bo | Lost | $15,000",
    ]

    tab.type("Search", "juniper")
    wait(1s)
    expect tab.texts(css(".row-link")) == ["District license"]
    tab.type("Search", "")
    wait(1s)
    tab.click(css("button:not(table *)", text: "Stage"))
    tab.click("Lost")
    expect tab.texts(css(".row-link")) == ["Video archive"]
  })
}
