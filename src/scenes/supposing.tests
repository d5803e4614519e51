// "What if" on a deal's screen.
import test_tabs { BrowserTab, css }
import server/scenarios
import ../contacts { add_contact }
import ../days { february }
import ../main { play }
import ./budget { Budgeted, confirm_on, set_up_two_lifetimes }
import ./northwind { all_facts }
import ./renewing { dossier_of }

with scenarios, test_tabs

const reached = "Reached"
const resting = "Rests on the key contact"
const lost = "Lost to a departure"

fn footings(tab: BrowserTab) -> List<Text> { tab.texts(css(".track small")) }
fn message(tab: BrowserTab) -> Text { tab.texts(css(".alert[role=status]")).join("") }

test "without someone who has confirmed nothing, a deal still rests on its key contact" {
  play(() => {
    Budgeted { ann, fleet, .. } = set_up_two_lifetimes()
    tab = ann.open_tab("/deals/{fleet}")
    tab.click("What if Eli left?")
    expect footings(tab) == [resting, resting, resting, resting]
    expect message(tab)
      == "Just supposing: without Eli, it would stay at Committed. Its key contact would be Dana. Back to today"
  })
}

test "each supposed departure shows who the deal would then rest on" {
  play(() => {
    Budgeted { ann, fleet, eli, .. } = set_up_two_lifetimes()
    confirm_on(february(20), ann, fleet, eli, all_facts)
    confirm_on(february(20), ann, fleet, add_contact(ann, fleet, "Flo"), all_facts[..4])
    (tab, before) = (ann.open_tab("/deals/{fleet}"), dossier_of(ann, fleet))
    expect footings(tab) == [reached, reached, reached, reached]

    tab.click("What if Eli left?")
    expect footings(tab) == [reached, reached, resting, resting]
    expect message(tab).contains("stay at Committed. Its key contact would be Dana.")

    tab.click("What if Dana left?")
    expect footings(tab) == [resting, resting, lost, lost]
    expect message(tab).contains("fall to Funded. Its key contact would be Flo.")

    tab.click("Back to today")
    expect footings(tab) == [reached, reached, reached, reached]
    expect dossier_of(ann, fleet) == before
  })
}
