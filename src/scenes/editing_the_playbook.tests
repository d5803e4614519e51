import calls { Seen }
import test_tabs { css }
import server/scenarios { becomes_true }
import ../main { play }
import ../playbook
import ../helpers/accounts { joined, signed_in }
import ../helpers/acme { Scene, set_scene }
import ../helpers/deal_calls { confirm }
import ../helpers/playbook_calls { stage_at }
import ../helpers/screens { entries_shown, stage_shown }
import ../helpers/team { Team, set_up_team }

with scenarios, test_tabs

test "a manager writes the playbook, and a rep can only read it" {
  play(() => {
    tab = signed_in("admin").open_tab("/playbook")
    expect tab.is_visible("No changes have been recorded yet.")
    tab.click("Use the suggested stages")
    tab.click("New stage")
    tab.type("Name", "Legal")
    tab.type("A fact that it requires", "Lawyers agree")
    tab.click("Add stage")
    expect tab.is_disabled("Remove Lawyers agree")
    tab.click("Edit Legal")
    tab.type("Name", "Cleared")
    tab.click("Save")
    tab.click("Edit Lawyers agree")
    tab.type("Fact", "Their lawyers agree")
    tab.click("Save")
    tab.click("Remove Chosen")
    tab.click("Remove")

    reader = joined("Ann").open_tab("/playbook")
    expect reader.texts(css("h2")) == ["Qualified", "Funded", "Committed", "Cleared", "History"]
    expect reader.is_visible("Their lawyers agree") and reader.count(css("main button")) == 0
  })
}

test "a rep's open deal follows a new fact, its removal, and a new order of stages" {
  play(() => {
    Scene { meg, ann, anvils, dana, .. } = set_scene()
    confirm(ann, anvils, dana, [0, 1, 2, 3])
    (office, desk) = (meg.open_tab("/playbook"), ann.open_tab("/deals/{anvils}"))
    office.type("New fact for Funded", "Finance agrees")
    office.click("Add to Funded")
    expect becomes_true(15s, () => stage_shown(desk) == "Qualified")
    office.click("Remove Finance agrees")
    office.click("Remove")
    expect becomes_true(15s, () => stage_shown(desk) == "Funded")

    office.press_in("Move Chosen", "enter")
    office.press("up")
    office.press("enter")
    expect office.texts(css("h2")) == ["Qualified", "Chosen", "Funded", "Committed", "History"]
    expect becomes_true(15s, () => stage_shown(desk) == "Qualified")
  })
}

test "a screen that's open follows when its deal's stage is removed" {
  play(() => {
    Team { meg, bo, rollout, .. } = set_up_team()
    tab = bo.open_tab(each("/", "/risk", "/deals", "/deals/{rollout}"))
    expect tab.is_visible("Committed")
    meg.send(Server.playbook.remove_stage(Seen.of(stage_at(meg, 3))))
    expect becomes_true(15s, () => {
      tab.is_visible("Meg (meg@example.com) removed the stage Committed")
        or not tab.is_visible("Committed")
    })

    expect tab.is_visible("Branch rollout") and tab.is_visible("Chosen")
  })
}

test "a manager sets and clears a lifetime, and everyone sees it" {
  play(() => {
    Scene { meg, ann, .. } = set_scene()
    (office, desk) = (meg.open_tab("/playbook"), ann.open_tab("/playbook"))
    expect office.count(css(".lifetime")) == 0

    office.click("Set the lifetime of A budget is set aside")
    office.type("Lifetime in days", each("0", "731", "1.5"))
    office.click("Save")
    expect office.has_text(css("dialog"), "Enter a whole number")
    office.type("Lifetime in days", "30")
    office.click("Save")
    expect office.is_visible("A budget is set aside Lasts 30 days")
    expect becomes_true(15s, () => desk.is_visible("A budget is set aside Lasts 30 days"))
    expect desk.count(css(".lifetime")) == 1

    office.click("Set the lifetime of A budget is set aside")
    expect office.value("Lifetime in days") == "30"
    office.type("Lifetime in days", "")
    office.click("Save")
    expect office.count(css(".lifetime")) == 0
    expect entries_shown(office)[..2] == [
      "Meg (meg@example.com) changed the lifetime of “A budget is set aside” from 30 days to none, in Funded",
      "Meg (meg@example.com) changed the lifetime of “A budget is set aside” from none to 30 days, in Funded",
    ]
  })
}
