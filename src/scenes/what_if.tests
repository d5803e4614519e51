// "What if" on a deal's screen, which is the "it" of these tests' titles.
import calls { Edit }
import test_tabs { BrowserTab, css }
import server/scenarios { becomes_true, wait }
import ../confirmations
import ../contacts { Contact }
import ../deals { Details, Outcome }
import ../main { play }
import ../helpers/accounts { invited, joined }
import ../helpers/calendar { february, march, skip_to }
import ../helpers/deal_calls {
  add_contact, confirm_on, dossier_of, leaving, rename_contact, seen_by,
}
import ../helpers/lifetimes { Budgeted, set_up_two_lifetimes }
import ../helpers/playbook_calls {
  all_facts, budget, give_lifetime, manager_with_playbook, signing_date,
}
import ../helpers/screens {
  entries_shown, footings, not_reached, reached, resting, stage_cards, stage_shown, to_departure,
  to_expiry,
}
import ../helpers/team { Team, set_up_team }

with scenarios, test_tabs

fn message(tab: BrowserTab) -> Text { tab.texts(css(".alert[role=status]")).join("") }

test "it shows the fall as more people leave, and saves nothing" {
  play(() => {
    Team { bo, rollout, .. } = set_up_team()
    tab = bo.open_tab("/deals/{rollout}")
    expect tab.texts(css(".weight"))
      == ["Leaving would cost no stage", "Leaving would cost 1 stage"]
    expect tab.texts(css(".contacts li:has(.badge) b")) == ["Omar Haddad"]
    expect tab.count(css(".lone")) == 2
    tab.click("What if Lena Fischer left?")
    expect tab.count(css(".lone")) == 8
    expect tab.has_text(css(".alert"), "without Lena Fischer, it would stay at Committed.")
    tab.click("What if Omar Haddad left?")
    expect tab.has_text(
      css(".alert"),
      "Lena Fischer and Omar Haddad, it would fall to Unconfirmed.",
    )
    expect tab.count(css(".fallen")) == 14 and tab.count(css(".track .lost")) == 4
    tab.click("Back to today")
    expect stage_shown(tab) == "Committed"
  })
}

test "without someone who has confirmed nothing, a deal still rests on its key contact" {
  play(() => {
    Budgeted { ann, fleet, .. } = set_up_two_lifetimes()
    tab = ann.open_tab("/deals/{fleet}")
    tab.click("What if Eli left?")
    expect footings(tab) == [resting, resting, resting, resting]
    expect message(tab)
      == "Just supposing: without Eli, it would stay at Committed. Its key contact would be Dana. Back to today"
  })
}

test "its message is as wide as the ladder above it" {
  play(() => {
    Budgeted { ann, fleet, .. } = set_up_two_lifetimes()
    tab = ann.open_tab("/deals/{fleet}")
    tab.click("What if Dana left?")
    expect tab.bounding_box(css(".alert")).width == tab.bounding_box(css(".track")).width
  })
}

test "each press shows who the deal would then rest on" {
  play(() => {
    Budgeted { ann, fleet, eli, .. } = set_up_two_lifetimes()
    confirm_on(february(20), ann, fleet, eli, all_facts)
    confirm_on(february(20), ann, fleet, add_contact(ann, fleet, "Flo"), all_facts[..4])
    (tab, before) = (ann.open_tab("/deals/{fleet}"), dossier_of(ann, fleet))
    expect footings(tab) == [reached, reached, reached, reached]

    tab.click("What if Eli left?")
    expect footings(tab) == [reached, reached, resting, resting]
    expect message(tab).contains("stay at Committed. Its key contact would be Dana.")

    tab.click("What if Dana left?")
    expect footings(tab) == [resting, resting, to_departure, to_departure]
    expect message(tab).contains("fall to Funded. Its key contact would be Flo.")

    tab.click("Back to today")
    expect footings(tab) == [reached, reached, reached, reached]
    expect dossier_of(ann, fleet) == before
  })
}

test "the stages' cards and their confirmations are as they'd be too" {
  play(() => {
    Budgeted { ann, fleet, eli, .. } = set_up_two_lifetimes()
    confirm_on(february(20), ann, fleet, eli, [0, 1, 4, 5])
    tab = ann.open_tab("/deals/{fleet}")
    tab.click("What if Dana left?")
    expect stage_cards(tab)
      == ["Reached", "0 of 2 confirmed", "Waiting on Funded", "0 of 2 confirmed"]
    expect tab.texts(css(".fallen b")) == List.filled(8, Text("Dana"))
    expect tab.count(css(".lone")) == 4

    tab.click("Back to today")
    expect stage_cards(tab) == ["Reached", "Reached", "Reached", "Reached"]
  })
}

test "a stage isn't lost to expiry if nobody who is left ever confirmed it" {
  play(() => {
    Budgeted { ann, fleet, eli, .. } = set_up_two_lifetimes()
    danas = dossier_of(ann, fleet).confirmations
    ann.send(Server.confirmations.withdraw(fleet, danas[signing_date].id))
    confirm_on(february(20), ann, fleet, eli, all_facts)
    skip_to(march(17))
    tab = ann.open_tab("/deals/{fleet}")
    expect footings(tab)[3] == to_expiry

    // Only Eli gave a signing date, so without him no lifetime would make the deal Committed.
    tab.click("What if Eli left?")
    expect footings(tab)[1..] == [to_departure, to_departure, not_reached]
    ann.send(leaving(fleet, eli))
    tab.reload()
    expect footings(tab)[1..] == [to_departure, to_departure, not_reached]
  })
}

type FactNumber = Int where 0 <= it <= 7
type Gaps = List<FactNumber> where it.size <= 3
type Fate = stays | pressed | gone

// A contact who confirms every fact but their gaps. An early word on the budget has expired.
data Witness { gaps: Gaps, is_early: Bool, fate: Fate }
type Witnesses = List<Witness> where 2 <= it.size <= 4

// The words of each stage, and how its rung is drawn.
fn ladder(tab: BrowserTab) -> List<(Text, Text?)> {
  List.filled_by(4, index => {
    step: Text = ".track li:nth-child({index + 1})"
    (tab.texts(css(step)).join(""), tab.attribute(css("{step} .rung"), "class"))
  })
}

test "it shows the ladder and the key contact that really leaving then gives" (
  witnesses: Witnesses,
  first_pressed: u8,
) {
  set_time_limit(2m)
  play(() => {
    (meg, ann) = (manager_with_playbook(), joined("Ann"))
    give_lifetime(meg, budget, 30)
    fleet = ann.send(Server.deals.open("Northwind", "Fleet tracking", 120_000))
    var leavers = List<Contact>()
    for index, witness in witnesses {
      contact = add_contact(ann, fleet, "Buyer {index}")
      day = february(if witness.is_early { 10 } else { 20 })
      confirm_on(
        day,
        ann,
        fleet,
        contact,
        all_facts.filter(it => not witness.gaps.any(gap => gap == it)),
      )
      if witness.fate is :pressed or index == Int(first_pressed) % witnesses.size {
        leavers.push(contact)
      } else if witness.fate is :gone {
        ann.send(leaving(fleet, contact))
      }
    }

    skip_to(march(12))
    tab = ann.open_tab("/deals/{fleet}")
    contacts_today = tab.texts(css(".contacts li"))
    for contact in leavers { tab.click("What if {contact.profile.name} left?") }
    (foretold, said) = (ladder(tab), message(tab))
    expect tab.texts(css(".contacts li")) == contacts_today

    for contact in leavers { ann.send(leaving(fleet, contact)) }
    tab.reload()
    expect foretold == ladder(tab)
    match tab.texts(css(".contacts li:has(.badge) b")).first() {
      some(name) => expect said.contains("Its key contact would be {name}.")
      none => expect not said.contains("key contact")
    }
  })
}

fn expect_it_is_off(tab: BrowserTab) {
  expect message(tab) == "" and tab.count(css(".fallen, [aria-pressed=true]")) == 0
}

test "closing a deal ends it on each screen, and reopening doesn't bring it back" {
  play(() => {
    Budgeted { meg, ann, fleet, .. } = set_up_two_lifetimes()
    outcome = each(Outcome.won, Outcome.lost)
    (desk, office) = (ann.open_tab("/deals/{fleet}"), meg.open_tab("/deals/{fleet}"))
    for tab in [copy desk, copy office] { tab.click("What if Dana left?") }

    if outcome is :lost { desk.click("Manage") }
    desk.click("Close as {outcome.name}")
    desk.click("Close it")
    for tab in [copy desk, copy office] {
      expect becomes_true(5s, () => tab.is_visible("This deal was {outcome.name}."))
      expect_it_is_off(tab)
    }

    desk.click("Reopen")
    for tab in [copy desk, copy office] {
      expect becomes_true(5s, () => stage_shown(tab) == "Committed")
      expect_it_is_off(tab)
    }
  })
}

test "a renaming or a handover doesn't end it, but really leaving does" {
  play(() => {
    Budgeted { meg, ann, fleet, dana, eli } = set_up_two_lifetimes()
    (_, bo_id) = invited("Bo")
    tab = meg.open_tab("/deals/{fleet}")
    tab.click("What if Dana left?")
    without_dana = "Just supposing: without Dana, it would fall to Unconfirmed. Back to today"

    // This entry ends with the words that a reopening's consists of.
    _ = rename_contact(ann, fleet, eli, "reopened the deal")
    expect becomes_true(5s, () => entries_shown(tab)[0].ends_with("Eli to reopened the deal"))
    expect message(tab) == without_dana

    meg.send(Server.deals.hand_over(seen_by(meg, fleet), bo_id))
    expect becomes_true(5s, () => entries_shown(tab)[0].contains("handed the deal to Bo"))
    expect message(tab) == without_dana

    meg.send(leaving(fleet, dana))
    expect becomes_true(5s, () => message(tab) == "")
    expect tab.is_visible("Set back 4 stages. Had nobody left, this deal would be at Committed.")
  })
}

// Meg presses "What if" or switches tabs, and Ann does the rest. Two quick changes may reach Meg's
// screen as one.
type Step = press | switch_tabs | reprice | close(Outcome) | reopen | close_and_reopen(Outcome)
type Steps = List<Step> where it.size <= 8

test "it's on just while the deal has stayed open since the button was pressed" (steps: Steps) {
  set_time_limit(2m)
  play(() => {
    Budgeted { meg, ann, fleet, .. } = set_up_two_lifetimes()
    tab = meg.open_tab("/deals/{fleet}")
    tab.click("What if Dana left?")
    var is_on = true, is_hidden = false, ending: Outcome? = none
    for number, step in steps {
      match step {
        :press => if ending is none and not is_hidden {
          tab.click("What if Dana left?")
          is_on = not is_on
        }
        :switch_tabs => {
          if is_hidden { tab.show() } else { tab.hide() }
          is_hidden = not is_hidden
        }
        :reprice => if ending is none {
          was = seen_by(ann, fleet).value.details
          _ = ann.send(Server.deals.update(fleet, Edit.of(was, Details { ..was, value: number })))
        }
        :close(outcome) | :close_and_reopen(outcome) => if ending is none {
          ann.send(Server.deals.close(seen_by(ann, fleet), outcome))
          (ending, is_on) = (outcome, false)
        }
        :reopen => {}
      }

      if step is :reopen | :close_and_reopen(_) and ending is not none {
        ann.send(Server.deals.reopen(seen_by(ann, fleet)))
        ending = none
      }

      wait(3s)
      if is_hidden { continue }
      if is_on {
        expect message(tab).contains("without Dana, it would fall to Unconfirmed.")
      } else {
        expect_it_is_off(tab)
      }

      if ending is some(outcome) { expect tab.is_visible("This deal was {outcome.name}.") }
    }
  })
}
