import calls { Seen }
import test_tabs { css }
import server/scenarios
import ../contacts
import ../deals
import ../main { play }
import ../playbook
import ../helpers/accounts { id_of, signed_in }
import ../helpers/deal_calls { confirm, dossier_of, leaving, seen_by, summary_of }
import ../helpers/histories { history_lines }
import ../helpers/lifetimes { Budgeted, set_up_two_lifetimes }
import ../helpers/northwind { Northwind, set_up_northwind }
import ../helpers/playbook_calls { all_facts, budget, fact_at }
import ../helpers/screens { stage_shown }

with scenarios, test_tabs

test "a manager who brings a buyer back can't win the deal, but its rep can" {
  play(() => {
    Northwind { meg, ann, fleet, dana, .. } = set_up_northwind()
    confirm(ann, fleet, dana, all_facts)
    ann.send(leaving(fleet, dana))
    departed = copy dossier_of(meg, fleet).contacts[0]
    meg.send(Server.contacts.mark_present(fleet, Seen.of(departed)))

    before = dossier_of(ann, fleet)
    for boss in [copy meg, signed_in("admin")] {
      expect boss.send(Server.deals.close(seen_by(boss, fleet), :won)) fails e
        and e.message == "Only the deal's rep can close it as won."
      office = boss.open_tab("/deals/{fleet}")
      expect stage_shown(office) == "Committed" and not office.is_visible("Close as won")
    }

    expect dossier_of(ann, fleet) == before

    desk = ann.open_tab("/deals/{fleet}")
    desk.click("Close as won")
    desk.click("Close it")
    expect desk.is_visible("This deal was won.")
    expect desk.is_visible("Ann (ann@example.com) closed the deal as won, at Committed")

    meg.send(Server.deals.reopen(seen_by(meg, fleet)))
    meg.send(Server.deals.close(seen_by(meg, fleet), :lost))
    expect summary_of(ann, fleet).heading.status is :lost
  })
}

test "the right to win a deal goes with it when it's handed over" {
  play(() => {
    Northwind { meg, ann, bo, fleet, dana, .. } = set_up_northwind()
    confirm(ann, fleet, dana, all_facts)
    from_old_screen = Server.deals.close(seen_by(ann, fleet), :won)
    meg.send(Server.deals.hand_over(seen_by(meg, fleet), id_of(meg, "Bo")))
    expect ann.send(from_old_screen) fails e and e.kind is :not_found
    bo.send(Server.deals.close(seen_by(bo, fleet), :won))
    expect summary_of(bo, fleet).heading.status is :won
  })
}

test "a manager can win a deal of their own" {
  play(() => {
    Northwind { meg, dana, .. } = set_up_northwind()
    depots = meg.send(Server.deals.open("Northwind", "Depots", 1))
    confirm(meg, depots, dana, all_facts)
    tab = meg.open_tab("/deals/{depots}")
    tab.click("Close as won")
    tab.click("Close it")
    expect tab.is_visible("This deal was won.")
  })
}

test "a fact that's removed is hidden on a won deal, which reopens with no move" {
  play(() => {
    Budgeted { meg, ann, fleet, .. } = set_up_two_lifetimes()
    ann.send(Server.deals.close(seen_by(ann, fleet), :won))
    meg.send(Server.playbook.remove_fact(Seen.of(fact_at(meg, budget))))
    tab = ann.open_tab("/deals/{fleet}")
    expect tab.is_visible("This deal was won.") and tab.count(css(".testimony")) == 7
    expect history_lines(ann, fleet)[0] == "Ann closed the deal as won, at Committed"

    tab.click("Reopen")
    expect stage_shown(tab) == "Committed" and tab.is_visible("Slips to Chosen on Mar 7, 2027")
    expect history_lines(ann, fleet)[0] == "Ann reopened the deal"
  })
}
