import test_tabs { BrowserTab, css }
import server/scenarios { becomes_true, wait }
import ../main { play }
import ../helpers/accounts { joined }
import ../helpers/deal_calls { leaving }
import ../helpers/team { Team, set_up_team }

with scenarios, test_tabs

fn figures(tab: BrowserTab) -> Text { tab.texts(css(".stats dd")).join(", ") }

test "a manager's board has each open deal in its column, with the right totals" {
  play(() => {
    tab = set_up_team().meg.open_tab("/")
    expect figures(tab) == "$575,000, 6 deals, $210,000, 1 deal, $455,000, 4 deals, $85,000, 1 deal"
    expect tab.texts(css(".column h2"))
      == ["Unconfirmed", "Qualified", "Funded", "Chosen", "Committed"]
    expect tab.texts(css(".column header p")) == [
      "$24,000 · 1 deal", "$181,000 · 2 deals", "$40,000 · 1 deal", "$120,000 · 1 deal",
      "$210,000 · 1 deal",
    ]
    expect tab.texts(css(".level-1 h3")) == ["District license", "Patient portal"]
    expect tab.texts(css(".level-1 strong")) == ["$96,000", "$85,000"]
    expect tab.texts(css(".level-1 .signals li")) == [
      "Next: A budget is set aside (+1 more)",
      "Set back 2 stages",
      "Falls 1 stage without Tom Becker",
      "Next: A budget is set aside (+1 more)",
    ]
    expect tab.count(css(".level-4 .firm")) == 3 and tab.count(css(".level-4 .shaky")) == 1
    expect tab.count(css(".level-1 .lost")) == 2 and tab.count(css(".level-1 .ahead")) == 4

    tab.type("Rep", "Bo")
    expect figures(tab) == "$346,000, 3 deals, $210,000, 1 deal, $250,000, 2 deals, $0, 0 deals"
  })
}

test "a rep's board has only their deals, and follows a departure that another rep marks" {
  play(() => {
    Team { ann, bo, fleet, dana, .. } = set_up_team()
    tab = bo.open_tab("/")
    expect tab.texts(css("h3")) == ["District license", "Warehouse scanners", "Branch rollout"]
    ann.send(leaving(fleet, dana))
    expect becomes_true(15s, () => tab.is_visible("Set back 1 stage"))
    expect tab.texts(css(".level-1 h3")) == ["District license", "Warehouse scanners"]
  })
}

test "a deal is opened once, whatever the network does, even before there are stages" {
  play(() => {
    tab = joined("Ann").open_tab("/")
    expect tab.has_text(css("main"), "There are no stages yet.")
    tab.click("New deal")
    tab.type("Customer", "Acme")
    tab.type("What they'd buy", "Anvils")
    tab.type("Value in dollars", "-5")
    tab.click("Open deal")
    expect tab.is_visible("Enter a whole number of dollars, up to a billion.")

    tab.type("Value in dollars", "5,000")
    tab.set_network(each(:lost_request(1), :lost_reply(1), :repeat(5s)))
    tab.click("Open deal")
    wait(45s)
    expect tab.address().starts_with("/deals/")
    tab.visit("/")
    expect figures(tab) == "$5,000, 1 deal, $0, 0 deals, $0, 0 deals, $0, 0 deals"
  })
}

test "a rep who is disabled leaves their deals for a manager to find" {
  play(() => {
    tab = set_up_team().meg.open_tab("/people")
    tab.click("Disable ann@example.com")
    tab.click("Ann's deals")
    expect tab.texts(css("h3")) == ["Cold chain pilot", "Patient portal", "Fleet tracking"]
  })
}
