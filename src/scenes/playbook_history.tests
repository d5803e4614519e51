import calls { Seen }
import test_tabs { css }
import server/scenarios { kill, start, wait }
import ../deals
import ../main { play }
import ../playbook
import ../helpers/deal_calls { confirm, seen_by }
import ../helpers/northwind { Northwind, set_up_northwind }
import ../helpers/playbook_calls { fact_at, rename_stage, reword_fact, stage_at }
import ../helpers/screens { entries_shown }

with scenarios, test_tabs

fn by_meg(actions: [Str]) -> List<Text> {
  actions.map(action => Text("Meg (meg@example.com) {action}"))
}

test "a rep can read who renamed, reworded and moved what, and when, even after a restart" {
  play(() => {
    Northwind { meg, ann, .. } = set_up_northwind()
    wait(1h)
    rename_stage(meg, stage_at(meg, 1), "Budgeted")
    reword_fact(meg, fact_at(meg, 3), "The signer is named")
    wait(1h)
    meg.send(Server.playbook.move_stage(stage_at(meg, 2).id, stage_at(meg, 1).id))
    if each(false, true) {
      kill()
      start([])
    }

    tab = ann.open_tab("/playbook")
    expect entries_shown(tab) == by_meg([
      "moved the stage Chosen to just before Budgeted",
      "reworded “We know who signs” to “The signer is named”, in Budgeted",
      "renamed the stage Funded to Budgeted",
      "added the suggested stages",
    ])
    expect tab.texts(css(".timeline small"))
      == ["11:00", "10:00", "10:00", "9:00"].map(time => Text("Mar 1, 2027, {time} AM"))
  })
}

test "a request that's refused, or that changes nothing, gets no entry" {
  play(() => {
    Northwind { meg, ann, .. } = set_up_northwind()
    (funded, fact) = (stage_at(meg, 1), fact_at(meg, 0))
    rename_stage(meg, stage_at(meg, 1), "Funded")
    reword_fact(meg, fact, fact.text)
    meg.send(Server.playbook.move_stage(funded.id, stage_at(meg, 2).id))
    meg.send(Server.playbook.move_stage(stage_at(meg, 3).id, none))
    expect meg.send(Server.playbook.add_stage("Won", "A fact")) fails e and e.kind is :invalid
    expect ann.send(Server.playbook.add_fact(funded.id, "A fact")) fails e and e.kind is :forbidden
    expect entries_shown(ann.open_tab("/playbook")) == by_meg(["added the suggested stages"])
  })
}

test "a win that rests on a shortened playbook names its stage, and the playbook tells the rest" {
  play(() => {
    Northwind { meg, ann, fleet, dana, .. } = set_up_northwind()
    confirm(ann, fleet, dana, [0, 1])
    meg.send(Server.deals.close(seen_by(meg, fleet), :lost))
    for _ in 0..3 {
      meg.send(Server.playbook.remove_stage(Seen.of(stage_at(meg, 1))))
    }

    meg.send(Server.deals.reopen(seen_by(meg, fleet)))
    ann.send(Server.deals.close(seen_by(ann, fleet), :won))
    rename_stage(meg, stage_at(meg, 0), "Interested")

    expect entries_shown(ann.open_tab("/deals/{fleet}"))[..3] == [
      "Ann (ann@example.com) closed the deal as won, at Qualified",
      "Meg (meg@example.com) reopened the deal",
      "Meg (meg@example.com) closed the deal as lost",
    ]
    expect entries_shown(ann.open_tab("/playbook")) == by_meg([
      "renamed the stage Qualified to Interested",
      "removed the stage Committed",
      "removed the stage Chosen",
      "removed the stage Funded",
      "added the suggested stages",
    ])
  })
}
