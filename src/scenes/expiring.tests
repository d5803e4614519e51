import test_tabs { BrowserTab, css }
import server/scenarios { becomes_true, kill, start, wait }
import ../deals
import ../main { play }
import ../helpers/acme { Scene, set_scene }
import ../helpers/calendar { february, march, set_clock, skip_to }
import ../helpers/deal_calls { confirm, confirm_on, leaving, seen_by, summary_of }
import ../helpers/lifetimes { Budgeted, set_up_budget }
import ../helpers/playbook_calls { all_facts, budget, fact_at, give_lifetime }
import ../helpers/screens { stage_shown }

with scenarios, test_tabs

const had_nothing_expired = "Had nothing expired, this deal would be at Committed."
const had_nobody_left = "Set back 3 stages. Had nobody left, this deal would be at Committed."

fn set_back_by_departures(board: BrowserTab) -> List<Text> { board.texts(css(".stats dd"))[6..] }

test "a deal slips at midnight in UTC, and can't then be won from an earlier screen" {
  play(() => {
    Budgeted { ann, fleet, .. } = set_up_budget()
    set_clock(march(12).start_of_day() - 1s)
    from_old_screen = Server.deals.close(seen_by(ann, fleet), :won)
    expect summary_of(ann, fleet).level == 4

    skip_to(march(12))
    expect summary_of(ann, fleet).level == 1
    expect summary_of(ann, fleet).missing == [fact_at(ann, budget)]
    expect ann.send(from_old_screen) fails e and e.message.contains("their word hasn't expired")

    board = ann.open_tab("/")
    expect board.texts(css(".level-1 .signals li")) == [
      "Would be at Committed had nothing expired",
      "Falls 1 stage without Dana",
      "Next: A budget is set aside",
    ]
    expect set_back_by_departures(board) == ["$0", "0 deals"]
  })
}

test "a screen that's left open follows an expiry" {
  play(() => {
    Budgeted { ann, fleet, .. } = set_up_budget()
    set_clock(march(12).start_of_day() - 1m)
    (desk, board) = (ann.open_tab("/deals/{fleet}"), ann.open_tab("/"))
    expect stage_shown(desk) == "Committed" and desk.is_visible("Close as won")
    expect desk.texts(css(".expiry")) == ["Expires on Mar 12, 2027"]
    expect not desk.is_visible(had_nothing_expired) and desk.count(css(".fallen")) == 0

    wait(1m)
    expect becomes_true(5s, () => stage_shown(desk) == "Qualified")
    expect desk.texts(css(".fallen .expiry")) == ["Expired on Mar 12, 2027"]
    expect desk.is_visible(had_nothing_expired) and not desk.is_visible("Close as won")
    expect becomes_true(5s, () => board.count(css(".level-1 .deal")) == 1)
  })
}

test "expiry changes who a deal rests on, and is told apart from a departure" {
  play(() => {
    Budgeted { ann, fleet, eli, .. } = set_up_budget()
    confirm_on(february(20), ann, fleet, eli, all_facts)
    desk = ann.open_tab("/deals/{fleet}")
    expect desk.is_visible("No single departure would set this deal back.")
    expect desk.count(css(".lone")) == 0

    skip_to(march(12))
    desk.reload()
    expect stage_shown(desk) == "Committed" and desk.count(css(".lone")) == 1
    expect desk.is_visible("If Eli left, it would fall 3 stages, to Qualified.")
    desk.click("What if Eli left?")
    expect stage_shown(desk) == "Qualified"

    ann.send(leaving(fleet, eli))
    desk.reload()
    expect stage_shown(desk) == "Qualified"
    expect desk.is_visible(had_nobody_left) and desk.is_visible(had_nothing_expired)
    board = ann.open_tab("/")
    expect board.texts(css(".signals .danger"))
      == ["Set back 3 stages", "Would be at Committed had nothing expired"]
    expect set_back_by_departures(board) == ["$120,000", "1 deal"]

    skip_to(march(22))
    desk.reload()
    board.reload()
    expect not desk.is_visible(had_nobody_left) and desk.is_visible(had_nothing_expired)
    expect set_back_by_departures(board) == ["$0", "0 deals"]
  })
}

test "a clock that's put back doesn't bring a word back, even if nobody was there at midnight" {
  play(() => {
    Budgeted { ann, fleet, .. } = set_up_budget()
    set_clock(march(12).start_of_day() - 1m)
    wait(2m)
    kill()
    skip_to(march(11))
    start([])
    expect summary_of(ann, fleet).level == 1
    expect ann.send(Server.deals.close(seen_by(ann, fleet), :won)) fails e and e.kind is :invalid
  })
}

test "a clock that ran ahead while nothing could expire leaves no trace" {
  play(() => {
    Scene { meg, ann, anvils, dana, .. } = set_scene()
    skip_to(march(20))
    confirm(ann, anvils, dana, all_facts)
    skip_to(march(2))
    give_lifetime(meg, budget, 30)
    expect summary_of(ann, anvils).level == 4
  })
}
