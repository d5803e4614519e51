// The "Still holds" dialog.
import calls { Seen }
import test_tabs { BrowserTab, css }
import server/scenarios { TestClient, becomes_true, wait }
import ../confirmations
import ../deals
import ../main { play }
import ../playbook
import ../helpers/calendar { february, march, skip_to }
import ../helpers/deal_calls { confirm, confirm_on, dossier_of, leaving, seen_by }
import ../helpers/histories { news }
import ../helpers/lifetimes { Budgeted, set_up_two_lifetimes }
import ../helpers/playbook_calls {
  budget, fact_at, give_lifetime, need, reword_fact, signer, signing_date, stage_at,
}
import ../helpers/screens { footings, stage_shown, to_ask, to_expiry }

with scenarios, test_tabs

const need_text = "They agree that they have the need"
const budget_text = "A budget is set aside"
const signer_text = "We know who signs"
const date_text = "A signing date is set"

fn open_dialog(rep: TestClient, deal_id: Str, name: Str) -> BrowserTab {
  tab = rep.open_tab("/deals/{deal_id}")
  tab.click("Still holds: {name}")
  tab
}

fn listed(tab: BrowserTab) -> List<Text> { tab.texts(css(".word label")) }
fn ticked(tab: BrowserTab) -> List<Text> { tab.texts(css(".word label:has(:checked)")) }

// The confirmations since the eight that the scene begins with.
fn new_words(client: TestClient, deal_id: Str) -> List<Text> {
  dossier_of(client, deal_id).confirmations[8..].map(it => {
    Text("{it.contact.profile.name}, {it.day}, {it.wording}: {it.note}")
  })
}

const danas_entry = "Ann recorded that Dana's word still holds on"

test "one call puts off a slip, with a confirmation for each fact that has a lifetime" {
  play(() => {
    Budgeted { ann, fleet, .. } = set_up_two_lifetimes()
    expect not to_ask(ann).is_empty()
    tab = open_dialog(ann, fleet, "Dana")
    expect listed(tab) == List.filled_by(8, number => Text(fact_at(ann, number).text))
    expect ticked(tab) == [budget_text, date_text] and tab.value("When") == "2027-03-01"
    tab.type("Note", "Monthly call")
    tab.set_network(each(:ok, :lost_reply(1)))
    tab.click("Record it")
    expect becomes_true(45s, () => listed(tab).is_empty())

    expect new_words(ann, fleet) == [
      "Dana, 2027-03-01, {budget_text}: Monthly call",
      "Dana, 2027-03-01, {date_text}: Monthly call",
    ]
    expect tab.texts(css(".testimony:has(.note) .expiry"))
      == ["Expires on Mar 31, 2027", "Expires on Mar 26, 2027"]
    expect stage_shown(tab) == "Committed" and tab.is_visible("Slips to Chosen on Mar 26, 2027")
    expect to_ask(ann).is_empty()
    expect news(ann, fleet) == ["2027-03-01 {danas_entry} “{budget_text}” and “{date_text}”"]
  })
}

test "one entry gives the whole recovery, and its confirmations are withdrawn one by one" {
  play(() => {
    Budgeted { ann, fleet, .. } = set_up_two_lifetimes()
    skip_to(march(15))
    tab = ann.open_tab("/deals/{fleet}")
    expect stage_shown(tab) == "Qualified"
    expect footings(tab)[1..] == [to_expiry, to_expiry, to_expiry]
    tab.click("Still holds: Dana")
    tab.click("Record it")
    expect stage_shown(tab) == "Committed"
    expect news(ann, fleet) == [
      "2027-03-07T00:00:00.000Z Confirmation of “{date_text}” expired: down from Committed to Chosen",
      "2027-03-12T00:00:00.000Z Confirmation of “{budget_text}” expired: down from Chosen to Qualified",
      "2027-03-15 {danas_entry} “{budget_text}” and “{date_text}”: up from Qualified to Committed",
    ]

    tab.click("Withdraw Dana: {date_text}")
    tab.click("Withdraw")
    expect new_words(ann, fleet) == ["Dana, 2027-03-15, {budget_text}: "]
    expect stage_shown(tab) == "Chosen"
  })
}

test "just the ticked facts are recorded" {
  play(() => {
    Budgeted { ann, fleet, .. } = set_up_two_lifetimes()
    skip_to(march(15))
    tab = open_dialog(ann, fleet, "Dana")
    tab.click(date_text)
    tab.click(signer_text)
    tab.click("Record it")
    expect new_words(ann, fleet)
      == ["Dana, 2027-03-15, {budget_text}: ", "Dana, 2027-03-15, {signer_text}: "]
    expect news(ann, fleet)[2..] == [
      "2027-03-15 {danas_entry} “{budget_text}” and “{signer_text}”: up from Qualified to Chosen",
    ]
    expect footings(tab)[3] == to_expiry
  })
}

test "a refusal says why, saves nothing and leaves the dialog filled in" {
  set_time_limit(2m)
  play(() => {
    Budgeted { ann, fleet, .. } = set_up_two_lifetimes()
    before = dossier_of(ann, fleet)
    (ticks, day, note, reason): (List<Text>, Str, Text, Str) = each(
      ([], "2027-02-28", "A call", "Tick at least one fact."),
      ([signer_text], "2027-03-03", "A call", "That day hasn't come yet."),
      ([signer_text], "2027-02-28", "é".repeat(501), "Keep the note to 500 characters."),
      (
        [signer_text],
        "2027-02-10",
        "A call",
        "Dana already confirmed “We know who signs” on Feb 10, 2027. Untick it, or choose a later day.",
      ),
    )

    tab = open_dialog(ann, fleet, "Dana")
    for fact in ticked(tab) + ticks { tab.click(fact) }
    tab.type("When", day)
    tab.type("Note", note)
    tab.click("Record it")
    expect tab.is_visible(reason) and dossier_of(ann, fleet) == before
    expect ticked(tab) == ticks and tab.value("When") == day and tab.value("Note") == note

    tab.click(budget_text)
    tab.type("When", "2027-02-28")
    if note.char_count() > 500 { tab.type("Note", "é".repeat(500)) }
    tab.click("Record it")
    expect new_words(ann, fleet).size == ticks.size + 1
  })
}

test "a contact's dialog has only their own facts on this deal, and changes no other" {
  play(() => {
    Budgeted { ann, fleet, eli, .. } = set_up_two_lifetimes()
    danas = dossier_of(ann, fleet).confirmations
    expect not ann.open_tab("/deals/{fleet}").is_visible("Still holds: Eli")
    confirm_on(february(20), ann, fleet, eli, [budget])
    vans = ann.send(Server.deals.open("Northwind", "Vans", 70_000))
    confirm_on(february(20), ann, vans, eli, [budget, signer])
    other = dossier_of(ann, vans)

    tab = open_dialog(ann, fleet, "Eli")
    expect listed(tab) == [budget_text]
    tab.click("Record it")
    expect new_words(ann, fleet)
      == ["Eli, 2027-02-20, {budget_text}: ", "Eli, 2027-03-01, {budget_text}: "]
    expect news(ann, fleet)[1..]
      == ["2027-03-01 Ann recorded that Eli's word still holds on “{budget_text}”"]
    expect dossier_of(ann, fleet).confirmations[..8] == danas and dossier_of(ann, vans) == other
  })
}

test "each fact is listed once, in the playbook's order and in today's words" {
  play(() => {
    Budgeted { meg, ann, fleet, eli, .. } = set_up_two_lifetimes()
    confirm(ann, fleet, eli, [budget, need, signing_date])
    confirm_on(february(20), ann, fleet, eli, [budget])
    reword_fact(meg, fact_at(meg, budget), "There's money")
    meg.send(Server.playbook.remove_fact(Seen.of(fact_at(meg, need))))
    meg.send(Server.playbook.move_stage(stage_at(meg, 1).id, none))

    tab = open_dialog(ann, fleet, "Eli")
    expect listed(tab) == [date_text, "There's money"]
    expect tab.texts(css(".word small")) == ["Confirmed when it read “{budget_text}”"]
  })
}

test "it's offered only where it could be saved" {
  play(() => {
    Budgeted { meg, ann, fleet, dana, eli } = set_up_two_lifetimes()
    expect meg.open_tab("/deals/{fleet}").count(css(".still-holds")) == 0
    confirm(ann, fleet, eli, [need])
    meg.send(Server.playbook.remove_fact(Seen.of(fact_at(meg, need))))
    tab = ann.open_tab("/deals/{fleet}")
    expect tab.is_visible("Still holds: Dana") and not tab.is_visible("Still holds: Eli")

    ann.send(each(leaving(fleet, dana), Server.deals.close(seen_by(ann, fleet), :lost)))
    tab.reload()
    expect tab.count(css(".still-holds")) == 0
  })
}

test "a new lifetime, or new words for an unticked fact, neither stops a call nor moves its ticks" {
  play(() => {
    Budgeted { meg, ann, fleet, .. } = set_up_two_lifetimes()
    tab = open_dialog(ann, fleet, "Dana")
    give_lifetime(meg, budget, none)
    give_lifetime(meg, signer, 90)
    reword_fact(meg, fact_at(meg, need), "They need it")
    expect becomes_true(5s, () => listed(tab)[0] == "They need it")
    tab.click("Record it")
    expect new_words(ann, fleet)
      == ["Dana, 2027-03-01, {budget_text}: ", "Dana, 2027-03-01, {date_text}: "]
  })
}

test "a rep is stopped once if a ticked fact is reworded or withdrawn while the dialog is open" {
  play(() => {
    Budgeted { meg, ann, fleet, .. } = set_up_two_lifetimes()
    tab = open_dialog(ann, fleet, "Dana")
    tab.type("Note", "A call")
    if each(true, false) {
      reword_fact(meg, fact_at(meg, budget), "They've paid")
    } else {
      hers = dossier_of(ann, fleet).confirmations[budget].id
      ann.send(Server.confirmations.withdraw(fleet, hers))
    }

    expect becomes_true(5s, () => not listed(tab).has(budget_text))
    if each(true, false) { tab.click(signer_text) }
    before = dossier_of(ann, fleet)
    tab.click("Record it")
    expect dossier_of(ann, fleet) == before and tab.count(css(".form-error")) == 1

    count = ticked(tab).size
    tab.click("Record it")
    expect tab.count(css(".note", text: "A call")) == count
  })
}

test "a dialog stays filled in if its contact leaves or its deal is closed meanwhile" {
  play(() => {
    Budgeted { meg, ann, fleet, dana, .. } = set_up_two_lifetimes()
    tab = open_dialog(ann, fleet, "Dana")
    tab.type("Note", "A call")
    (change, reason) = each(
      (leaving(fleet, dana), "Dana has left, so their word no longer counts."),
      (
        Server.deals.close(seen_by(meg, fleet), :lost),
        "This deal has been closed. Reopen it first.",
      ),
    )
    meg.send(change)
    wait(5s)
    tab.click("Record it")
    expect tab.is_visible(reason) and new_words(ann, fleet).is_empty()
    expect ticked(tab) == [budget_text, date_text] and tab.value("Note") == "A call"
  })
}

test "what was entered for one contact doesn't turn up under another" {
  play(() => {
    Budgeted { ann, fleet, eli, .. } = set_up_two_lifetimes()
    confirm(ann, fleet, eli, [budget, signer])
    tab = open_dialog(ann, fleet, "Dana")
    tab.click(budget_text)
    tab.click(signer_text)
    tab.type("Note", "Dana's words")
    if each(true, false) { tab.reload() } else { tab.click("Cancel") }
    tab.click("Still holds: Eli")
    expect ticked(tab) == [budget_text] and tab.value("Note") == ""
  })
}

test "a slip's entry joins its facts with “and”, and a call's entry with commas" {
  play(() => {
    Budgeted { meg, ann, fleet, .. } = set_up_two_lifetimes()
    for number in [need, signer] { give_lifetime(meg, number, 25) }
    skip_to(march(7))
    open_dialog(ann, fleet, "Dana").click("Record it")
    expect news(ann, fleet) == [
      "2027-03-07T00:00:00.000Z Confirmation of “{need_text}” and “{signer_text}” and “{date_text}” expired: down from Committed to Unconfirmed",
      "2027-03-07 {danas_entry} “{need_text}”, “{budget_text}”, “{signer_text}” and “{date_text}”: up from Unconfirmed to Committed",
    ]
  })
}

test "a day before 2000 is refused here, just as it is for one fact" {
  play(() => {
    Budgeted { ann, fleet, .. } = set_up_two_lifetimes()
    tab = ann.open_tab("/deals/{fleet}")
    for label in ["Ask again: Dana, {budget_text}", "Still holds: Dana"] {
      tab.click(label)
      tab.type("When", "1999-12-31")
      tab.click("Record it")
      expect tab.is_visible("Enter a year from 2000 on.")
      tab.click("Cancel")
    }

    expect new_words(ann, fleet).is_empty()
  })
}
