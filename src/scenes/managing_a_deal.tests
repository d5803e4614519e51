import test_tabs { css }
import server/scenarios { becomes_true }
import ../main { play }
import ../helpers/screens { stage_shown }
import ../helpers/team { Team, set_up_team }

with scenarios, test_tabs

test "a rep reprices a fully confirmed deal, wins it and reopens it" {
  play(() => {
    Team { bo, rollout, .. } = set_up_team()
    tab = bo.open_tab("/deals/{rollout}")
    tab.click("Manage")
    tab.click("Edit name or value")
    tab.type("Value in dollars", "199000")
    tab.click("Save")
    expect tab.is_visible("Bo (bo@example.com) changed the value from $210,000 to $199,000")

    tab.click("Close as won")
    tab.click("Close it")
    expect tab.is_visible("This deal was won.") and tab.count(css(".fact button")) == 0
    tab.click("Reopen")
    expect stage_shown(tab) == "Committed"
  })
}

test "a rep can lose an unfinished deal, but isn't offered a way to win it or hand it over" {
  play(() => {
    Team { ann, fleet, .. } = set_up_team()
    tab = ann.open_tab("/deals/{fleet}")
    tab.click("Manage")
    expect not tab.is_visible("Close as won") and not tab.is_visible("Hand to another rep")
    tab.click("Close as lost")
    tab.click("Close it")
    expect tab.is_visible("This deal was lost.")
  })
}

test "a deal that's handed over leaves its old rep's open screen" {
  play(() => {
    Team { meg, ann, fleet, .. } = set_up_team()
    (office, desk) = (meg.open_tab("/deals/{fleet}"), ann.open_tab("/deals/{fleet}"))
    office.click("Manage")
    office.click("Hand to another rep")
    expect office.texts(css("option")) == ["Choose someone", "Admin", "Bo"]
    office.type("New rep", "Bo")
    office.click("Hand over")
    expect office.is_visible("Meg (meg@example.com) handed the deal to Bo (bo@example.com)")
    expect stage_shown(office) == "Chosen"
    expect becomes_true(15s, () => desk.has_text(css("main"), "belongs to another rep"))
  })
}

test "a customer's name can be corrected, but not to another customer's" {
  play(() => {
    Team { ann, bo, fleet, .. } = set_up_team()
    tab = ann.open_tab("/deals/{fleet}")
    tab.click("Manage")
    tab.click("Rename the customer")
    tab.type("Name", "kestrel bank")
    tab.click("Save")
    expect tab.is_visible("Another customer has that name.")
    tab.type("Name", "NorthWind Freight")
    tab.click("Save")
    expect bo.open_tab("/").is_visible("NorthWind Freight")
  })
}

test "a contact who is added from a deal's screen is listed there" {
  play(() => {
    Team { ann, fleet, .. } = set_up_team()
    tab = ann.open_tab("/deals/{fleet}")
    tab.click("Add contact")
    tab.type("Name", "Ivo Lund")
    tab.click("Add")
    expect tab.is_visible("More for Ivo Lund") and stage_shown(tab) == "Chosen"
  })
}
