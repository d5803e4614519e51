// What a deal's history says when time alone moves it.
import calls
import tasks
import test_tabs { css }
import time
import server/scenarios { TestClient, kill, power_loss, start, wait }
import ../confirmations
import ../deals
import ../main { play }
import ../playbook
import ../helpers/accounts { signed_in }
import ../helpers/calendar { april, february, march, set_clock, skip_to }
import ../helpers/deal_calls { confirm_on, dossier_of, leaving, seen_by, summary_of }
import ../helpers/histories { news }
import ../helpers/lifetimes { Budgeted, set_up_budget }
import ../helpers/playbook_calls {
  all_facts, budget, fact_at, first_choice, give_lifetime, need, rename_stage, reword_fact,
  signing_date, stage_at,
}

with scenarios, test_tabs

const budget_slip = "2027-03-12T00:00:00.000Z Confirmation of “A budget is set aside” expired: down from Committed to Qualified"
const recovery = "2027-03-12 Ann recorded that Dana confirmed “A budget is set aside”: up from Qualified to Committed"

fn slip_day(client: TestClient, deal_id: Str) -> time.Date? {
  summary_of(client, deal_id).forecast.map(slip => time.Date.from_day_number(slip.day))
}

test "a slip has one entry from the moment of expiry, which names no account" {
  play(() => {
    Budgeted { meg, ann, fleet, .. } = set_up_budget()
    set_clock(march(12).start_of_day() - 1s)
    expect news(ann, fleet).is_empty()
    skip_to(march(12))
    expect news(ann, fleet) == [budget_slip]
    wait(1m)
    expect news(ann, fleet) == [budget_slip]

    tab = meg.open_tab("/deals/{fleet}")
    expect tab.texts(css(".timeline li:first-child :is(p, .danger, small)")) == [
      "Confirmation of “A budget is set aside” expired",
      "Committed → Qualified",
      "Mar 12, 2027, 00:00 UTC",
    ]
  })
}

test "withdrawing the word that put a slip off is the rep's move, and not time's" {
  play(() => {
    Budgeted { ann, fleet, dana, .. } = set_up_budget()
    confirm_on(march(1), ann, fleet, dana, [budget])
    skip_to(march(20))
    newer = copy dossier_of(ann, fleet).confirmations[8]
    ann.send(Server.confirmations.withdraw(fleet, newer.id))
    skip_to(march(21))
    expect news(ann, fleet) == [
      "2027-03-01 Ann recorded that Dana confirmed “A budget is set aside”",
      "2027-03-20 Ann withdrew Dana's confirmation of “A budget is set aside”: down from Committed to Qualified",
    ]
  })
}

test "an expiry that moves nothing gets no entry" {
  play(() => {
    Budgeted { ann, fleet, eli, .. } = set_up_budget()
    confirm_on(february(20), ann, fleet, eli, all_facts)
    skip_to(march(12))
    ann.send(leaving(fleet, eli))
    skip_to(march(22))
    expect news(ann, fleet)[8..]
      == ["2027-03-12 Ann marked Eli as having left: down from Committed to Qualified"]
  })
}

test "slips while the server was off get an entry each, before that of the next change" {
  play(() => {
    Budgeted { meg, ann, fleet, dana, .. } = set_up_budget()
    give_lifetime(meg, signing_date, 25)
    give_lifetime(meg, first_choice, 30)
    give_lifetime(meg, need, 40)
    expect slip_day(ann, fleet) == march(7)

    // She signs in again so that her session lasts, and her confirmation can be the first change.
    set_clock(march(2).start_of_day() + 12h)
    later_ann = signed_in("Ann")
    kill()
    skip_to(april(1))
    start([])
    confirm_on(april(1), later_ann, fleet, dana, [need])

    expected: List<Text> = [
      "2027-03-07T00:00:00.000Z Confirmation of “A signing date is set” expired: down from Committed to Chosen",
      "2027-03-12T00:00:00.000Z Confirmation of “A budget is set aside” and “We're their first choice” expired: down from Chosen to Qualified",
      "2027-03-22T00:00:00.000Z Confirmation of “They agree that they have the need” expired: down from Qualified to Unconfirmed",
      "2027-04-01 Ann recorded that Dana confirmed “They agree that they have the need”: up from Unconfirmed to Qualified",
    ]
    expect news(later_ann, fleet) == expected
    start([])
    wait(1m)
    expect news(later_ann, fleet) == expected
  })
}

test "a move that a new lifetime causes is the manager's" {
  play(() => {
    Budgeted { meg, ann, fleet, .. } = set_up_budget()
    entry_count = meg.send(Server.playbook.changes()).size
    give_lifetime(meg, budget, 19)
    expect summary_of(ann, fleet).level == 1
    give_lifetime(meg, budget, 20)
    expect summary_of(ann, fleet).level == 4 and slip_day(ann, fleet) == march(2)

    give_lifetime(meg, budget, 20)
    reword_fact(meg, fact_at(meg, budget), "There's money for it")
    expect fact_at(ann, budget).lifetime == 20
    give_lifetime(meg, budget, none)
    expect slip_day(ann, fleet) is none

    skip_to(march(12))
    expect news(ann, fleet) == [
      "2027-03-01 Meg changed the lifetime of “A budget is set aside” from 30 days to 19 days: down from Committed to Qualified",
      "2027-03-01 Meg changed the lifetime of “A budget is set aside” from 19 days to 20 days: up from Qualified to Committed",
    ]
    expect meg.send(Server.playbook.changes()).size == entry_count + 4
  })
}

test "a won deal stays won with no entry, and reopens where its confirmations then put it" {
  play(() => {
    Budgeted { ann: earlier_ann, fleet, eli, .. } = set_up_budget()
    earlier_ann.send(Server.deals.close(seen_by(earlier_ann, fleet), :won))
    skip_to(april(1))
    (meg, ann) = (signed_in("Meg"), signed_in("Ann"))
    expect summary_of(ann, fleet).heading.status is :won and news(ann, fleet).size == 1

    meg.send(Server.deals.reopen(seen_by(meg, fleet)))
    expect summary_of(ann, fleet).level == 1
    confirm_on(march(2), ann, fleet, eli, [budget])
    expect ann.open_tab("/deals/{fleet}").is_visible("Expired on Apr 1, 2027")
    confirm_on(march(3), ann, fleet, eli, [budget])
    expect slip_day(ann, fleet) == april(2)
    expect news(ann, fleet) == [
      "2027-03-01 Ann closed the deal as won, at Committed",
      "2027-04-01 Meg reopened the deal",
      "2027-04-01 Ann recorded that Eli confirmed “A budget is set aside”",
      "2027-04-01 Ann recorded that Eli confirmed “A budget is set aside”: up from Qualified to Committed",
    ]
  })
}

test "a slip's entry is as things were, whatever the first change after it does" {
  play(() => {
    Budgeted { meg, ann, fleet, .. } = set_up_budget()
    (fact, stage) = (fact_at(meg, budget), stage_at(meg, 3))
    skip_to(march(13))
    match each("rename", "reword", "clear", "close") {
      "rename" => rename_stage(meg, stage, "Signed")
      "reword" => reword_fact(meg, fact, "Money")
      "clear" => give_lifetime(meg, budget, none)
      else => meg.send(Server.deals.close(seen_by(meg, fleet), :lost))
    }

    expect news(ann, fleet)[0] == budget_slip
    expect news(ann, fleet).count(line => line.contains("expired")) == 1
  })
}

test "a slip is there once and in its place, even if the clock goes back and passes it again" {
  play(() => {
    Budgeted { ann, fleet, eli, .. } = set_up_budget()
    skip_to(march(12))
    wait(1m)
    skip_to(march(11))
    confirm_on(february(10), ann, fleet, eli, [need])
    skip_to(march(13))
    wait(1m)
    expect news(ann, fleet) == [
      budget_slip,
      "2027-03-11 Ann recorded that Eli confirmed “They agree that they have the need”",
    ]
  })
}

test "a slip is there once when two people act at midnight" {
  play(() => {
    Budgeted { meg, ann, fleet, dana, eli } = set_up_budget()
    asking =
      Server.confirmations.add(fleet, calls.Seen.of(fact_at(ann, budget)), dana.id, march(12), "")
    racing = [ann.new_call(asking), meg.new_call(leaving(fleet, eli))]
    skip_to(march(12))
    simulate(only: [], () => {
      expect tasks.map_index(2, i => racing[i].send().status()) == [200, 200]
    })

    lines = news(ann, fleet)
    expect lines[0] == budget_slip
    expect lines[1..].sorted() == [recovery, "2027-03-12 Meg marked Eli as having left"]
  })
}

test "a slip is there once, even if the server crashes or its disk fails as it's saved" {
  play(() => {
    Budgeted { ann, fleet, dana, .. } = set_up_budget()
    asking =
      Server.confirmations.add(fleet, calls.Seen.of(fact_at(ann, budget)), dana.id, march(12), "")
    same_sender = ann.with_header("idempotency-key", "first-try")

    // At noon, a small jump of the clock doesn't change the day.
    set_clock(march(12).start_of_day() + 12h)
    _ = simulate(() => same_sender.post_call(asking))
    same_sender.send(asking)
    power_loss()
    start([])
    expect news(ann, fleet) == [budget_slip, recovery]
  })
}
