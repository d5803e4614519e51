// The example in README.md, step by step.
import test_tabs { css, open_tab }
import server/scenarios
import ../main { play }
import ../helpers/accounts { sign_in_by_form }
import ../helpers/screens { stage_shown }

with scenarios, test_tabs

test "a newcomer's first deal reaches a stage, and slips back when its buyer leaves" {
  play(() => {
    tab = open_tab("/")
    sign_in_by_form(tab, "admin", "a-password")
    for label in ["Playbook", "Use the suggested stages", "Pipeline", "New deal"] {
      tab.click(label)
    }

    tab.type("Customer", "Northwind")
    tab.type("What they'd buy", "Fleet tracking")
    tab.type("Value in dollars", "120000")
    tab.click("Open deal")
    expect tab.is_visible("No stage yet. Qualified needs 2 more facts confirmed.")

    tab.click("Add contact")
    tab.type("Name", "Dana")
    tab.click("Add")
    for fact in ["They agree that they have the need", "Someone there owns the problem"] {
      tab.click("Says who? {fact}")
      tab.type("Who confirmed it", "Dana")
      tab.click("Record it")
    }

    expect stage_shown(tab) == "Qualified"
    expect tab.is_visible("If Dana left, it would fall 1 stage, to Unconfirmed.")

    for label in ["More for Dana", "They've left", "Mark as left"] { tab.click(label) }
    expect stage_shown(tab) == ""
    expect tab.is_visible("Set back 1 stage. Had nobody left, this deal would be at Qualified.")
    expect tab.texts(css(".timeline .danger")) == ["Qualified → Unconfirmed"]
  })
}
