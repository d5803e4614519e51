// What a ladder says of the stages that a deal doesn't hold.
import test_tabs { css }
import server/scenarios
import ../main { play }
import ../helpers/calendar { february, march, skip_to }
import ../helpers/deal_calls { confirm_on, leaving }
import ../helpers/histories { history_lines }
import ../helpers/lifetimes { Budgeted, set_up_two_lifetimes }
import ../helpers/playbook_calls { all_facts }
import ../helpers/screens { footings, not_reached, resting, stage_shown, to_departure, to_expiry }

with scenarios, test_tabs

test "a stage that's lost to expiry says so on every ladder, and in the key" {
  play(() => {
    Budgeted { ann, fleet, .. } = set_up_two_lifetimes()
    skip_to(march(15))
    tab = ann.open_tab("/deals/{fleet}")
    expect stage_shown(tab) == "Qualified"
    expect footings(tab)[1..] == [to_expiry, to_expiry, to_expiry]
    expect tab.count(css(".track .expired")) == 3

    for screen in ["Pipeline", "Risk"] {
      tab.click(screen)
      expect tab.count(css(".ladder .expired")) == 3
      expect tab.count(css(".ladder [data-tip='Funded: Lost to expiry']")) == 1
      expect tab.texts(css(".ladder-key li:has(.expired)")) == [to_expiry]
    }
  })
}

test "a departure wins where a stage is lost to both" {
  play(() => {
    Budgeted { ann, fleet, eli, .. } = set_up_two_lifetimes()
    confirm_on(february(20), ann, fleet, eli, all_facts)
    skip_to(march(12))
    ann.send(leaving(fleet, eli))
    tab = ann.open_tab("/deals/{fleet}")
    expect stage_shown(tab) == "Qualified"
    expect footings(tab)[1..] == [to_departure, to_departure, to_departure]

    skip_to(march(17))
    tab.reload()
    expect footings(tab)[1..] == [to_departure, to_departure, to_expiry]
  })
}

test "a stage that needs both a departure and an expiry undone reads as not reached" {
  play(() => {
    Budgeted { ann, fleet, dana, .. } = set_up_two_lifetimes()
    skip_to(march(15))
    ann.send(leaving(fleet, dana))
    tab = ann.open_tab("/deals/{fleet}")
    expect footings(tab) == [to_departure, not_reached, not_reached, not_reached]
    expect history_lines(ann, fleet)[0]
      == "Ann marked Dana as having left: down from Qualified to Unconfirmed"

    tab.click("More for Dana")
    tab.click("They're still there")
    expect footings(tab) == [resting, to_expiry, to_expiry, to_expiry]
    expect history_lines(ann, fleet)[0]
      == "Ann marked Dana as still there: up from Unconfirmed to Qualified"
  })
}
