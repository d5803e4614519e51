import test_tabs { css }
import server/scenarios { becomes_true, wait }
import ../confirmations
import ../main { play }
import ../helpers/acme { Scene, set_scene }
import ../helpers/deal_calls { confirm, dossier_of, leaving }
import ../helpers/playbook_calls { give_lifetime }
import ../helpers/screens { stage_shown }

with scenarios, test_tabs

test "a rep names a new contact as a fact's witness, and then withdraws that" {
  play(() => {
    Scene { ann, anvils, dana, .. } = set_scene()
    confirm(ann, anvils, dana, [0])
    tab = ann.open_tab("/deals/{anvils}")
    tab.click("Says who? Someone there owns the problem")
    tab.click("Add someone new")
    tab.type("Name", "Flo")
    tab.click("Add")
    tab.type("When", "2027-03-09")
    tab.type("Note", "On our call")
    tab.click("Record it")
    expect tab.is_visible("That day hasn't come yet.")

    tab.type("When", "2027-02-26")
    tab.set_network(:lost_reply(1))
    tab.click("Record it")
    wait(45s)
    expect tab.texts(css(".says")) == ["Says Dana, Feb 10, 2027", "Says Flo, Feb 26, 2027"]
    expect stage_shown(tab) == "Qualified" and tab.is_visible("On our call")

    tab.click("Withdraw Flo: Someone there owns the problem")
    tab.click("Withdraw")
    expect stage_shown(tab) == ""
      and tab.texts(css(".timeline .danger")) == ["Qualified → Unconfirmed"]
  })
}

test "a deal falls as far as the page warned, and comes back if that was a mistake" {
  play(() => {
    Scene { ann, anvils, dana, eli, .. } = set_scene()
    confirm(ann, anvils, dana, [0, 1, 2, 3, 4, 5])
    confirm(ann, anvils, eli, [0, 1])
    tab = ann.open_tab("/deals/{anvils}")
    tab.click("More for Dana")
    tab.click("They've left")
    expect tab.is_visible("This deal will fall to Qualified.")
    tab.click("Mark as left")
    expect stage_shown(tab) == "Qualified" and tab.is_visible("Left on Mar 1, 2027")

    tab.click("Says who? A signing date is set")
    expect tab.texts(css("option")) == ["Choose a contact", "Eli"]
    tab.click("Cancel")

    tab.click("More for Dana")
    tab.click("They're still there")
    expect stage_shown(tab) == "Chosen"
  })
}

test "a rep is told if their witness is marked as gone while the form is on its way" {
  play(() => {
    Scene { meg, ann, anvils, dana, .. } = set_scene()
    tab = ann.open_tab("/deals/{anvils}")
    tab.click("Says who? A budget is set aside")
    tab.type("Who confirmed it", "Dana")
    tab.set_network(:late_request(2s))
    tab.click("Record it")
    meg.send(leaving(anvils, dana))
    expect becomes_true(9s, () => tab.is_visible("Dana has left, so their word no longer counts."))
  })
}

test "a manager can correct a contact, but is offered no way to confirm or withdraw" {
  play(() => {
    Scene { meg, ann, anvils, dana, .. } = set_scene()
    confirm(ann, anvils, dana, [0])
    tab = meg.open_tab("/deals/{anvils}")
    expect tab.count(css(".fact button")) == 0
    expect tab.is_visible("Only Ann can add confirmations to this deal.")
    id = copy dossier_of(meg, anvils).confirmations[0].id
    expect meg.send(Server.confirmations.withdraw(anvils, id)) fails e and e.kind is :forbidden

    tab.click("More for Dana")
    tab.click("Edit name or job")
    tab.type("Name", "Dana Lee")
    tab.click("Save")
    expect tab.texts(css(".says")) == ["Says Dana Lee, Feb 10, 2027"]
  })
}

test "what was typed for one fact doesn't turn up under another" {
  play(() => {
    Scene { ann, anvils, .. } = set_scene()
    tab = ann.open_tab("/deals/{anvils}")
    tab.click("Says who? A budget is set aside")
    tab.type("Who confirmed it", "Dana")
    tab.type("Note", "About the budget")
    if each(true, false) { tab.reload() } else { tab.click("Cancel") }
    tab.click("Says who? A signing date is set")
    expect tab.value("Note") == "" and tab.value("Who confirmed it") == ""
  })
}

test "a change of lifetime doesn't stop a confirmation that a rep is filling in" {
  play(() => {
    Scene { meg, ann, anvils, .. } = set_scene()
    tab = ann.open_tab("/deals/{anvils}")
    tab.click("Says who? A budget is set aside")
    tab.type("Who confirmed it", "Dana")
    if each(true, false) {
      give_lifetime(meg, 2, 30)
      wait(5s)
      tab.click("Record it")
    } else {
      tab.set_network(:late_request(2s))
      tab.click("Record it")
      give_lifetime(meg, 2, 30)
    }

    expect becomes_true(15s, () => tab.is_visible("Expires on Mar 31, 2027"))
  })
}
