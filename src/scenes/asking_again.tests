import test_tabs { css }
import server/scenarios
import ../main { play }
import ../helpers/calendar { february, march, skip_to }
import ../helpers/deal_calls { confirm_on, leaving }
import ../helpers/lifetimes { Budgeted, set_up_budget }
import ../helpers/playbook_calls { budget }
import ../helpers/screens { stage_shown }

with scenarios, test_tabs

const ask_dana = "Ask again: Dana, A budget is set aside"

test "a rep asks again from a confirmation, and withdrawing the newer leaves the earlier" {
  play(() => {
    Budgeted { meg, ann, fleet, dana, .. } = set_up_budget()
    expect confirm_on(march(1), meg, fleet, dana, [budget]) fails e and e.kind is :forbidden
    expect not meg.open_tab("/deals/{fleet}").is_visible(ask_dana)

    desk = ann.open_tab("/deals/{fleet}")
    desk.click(ask_dana)
    for too_early in ["2027-02-10", "2027-02-09"] {
      desk.type("When", too_early)
      desk.click("Record it")
      expect desk.is_visible("Dana already confirmed this on Feb 10, 2027. Choose a later day.")
    }

    desk.type("When", "2027-03-01")
    desk.click("Record it")
    expect desk.texts(css(".expiry")) == ["Expires on Mar 12, 2027", "Expires on Mar 31, 2027"]
    expect desk.texts(css(".earlier .says")) == ["Says Dana, Feb 10, 2027"]
    expect desk.count(css(".lone")) == 8 and desk.count(css(".ask-again")) == 8

    skip_to(march(20))
    desk.reload()
    expect stage_shown(desk) == "Committed"
    desk.click("Withdraw Dana: A budget is set aside")
    desk.click("Withdraw")
    expect stage_shown(desk) == "Qualified" and desk.count(css(".earlier")) == 0
    expect desk.texts(css(".expiry")) == ["Expired on Mar 12, 2027"]
  })
}

test "a refusal names the latest of that contact's days, and nobody else's" {
  play(() => {
    Budgeted { ann, fleet, dana, eli, .. } = set_up_budget()
    confirm_on(march(1), ann, fleet, eli, [budget])
    confirm_on(february(20), ann, fleet, dana, [budget])
    day = each(february(9), february(15), february(20))
    expect confirm_on(day, ann, fleet, dana, [budget]) fails e
      and e.message.contains("on Feb 20, 2027")
  })
}

test "a contact whose word has expired can be asked again, unless they've left" {
  play(() => {
    Budgeted { ann, fleet, dana, .. } = set_up_budget()
    skip_to(march(12))
    desk = ann.open_tab("/deals/{fleet}")
    if each(true, false) {
      desk.click(ask_dana)
    } else {
      desk.click("Says who? A budget is set aside")
      desk.type("Who confirmed it", "Dana")
    }

    desk.type("When", "2027-03-12")
    desk.click("Record it")
    expect stage_shown(desk) == "Committed"

    ann.send(leaving(fleet, dana))
    desk.reload()
    expect desk.count(css(".ask-again")) == 0
  })
}

test "what was typed while asking one contact doesn't turn up under another" {
  play(() => {
    Budgeted { ann, fleet, eli, .. } = set_up_budget()
    confirm_on(february(20), ann, fleet, eli, [budget])
    desk = ann.open_tab("/deals/{fleet}")
    desk.click(ask_dana)
    desk.type("Note", "Dana's words")
    if each(true, false) { desk.reload() } else { desk.click("Cancel") }
    desk.click("Ask again: Eli, A budget is set aside")
    expect desk.value("Note") == "" and desk.value("Who confirmed it") == eli.id
  })
}
