import calls { Edit, Seen }
import tasks
import server/scenarios
import ./contacts { Profile }
import ./customers
import ./deals
import ./main { play }
import ./playbook
import ./helpers/accounts { joined }
import ./helpers/acme { Scene, set_scene }
import ./helpers/deal_calls { confirm, confirming, dossier_of, leaving, seen_by }
import ./helpers/histories { history_lines }
import ./helpers/playbook_calls { fact_at, stage_at }

with scenarios

test "a rep can read who set their deal back, and why" {
  play(() => {
    Scene { ann, anvils, dana, eli, .. } = set_scene()
    bo = joined("Bo")
    rockets = bo.send(Server.deals.open("Acme", "Rockets", 1))
    confirm(bo, rockets, dana, [0, 1])
    ann.send(leaving(anvils, dana))
    renaming = Edit.of(eli.profile, Profile { name: "Elias", job: "" })
    _ = ann.send(Server.contacts.update(anvils, eli.id, renaming))

    expect history_lines(bo, rockets) == [
      "Ann renamed the contact Eli to Elias",
      "Ann marked Dana as having left: down from Qualified to Unconfirmed",
      "Bo recorded that Dana confirmed “Someone there owns the problem”: up from Unconfirmed to Qualified",
      "Bo recorded that Dana confirmed “They agree that they have the need”",
      "Bo opened the deal",
    ]
  })
}

test "a change to the playbook is in the history of just the deals that it moves" {
  play(() => {
    Scene { meg, ann, anvils, dana, .. } = set_scene()
    confirm(ann, anvils, dana, [0, 1, 2, 3])
    meg.send(Server.playbook.add_fact(stage_at(meg, 2).id, "A pilot went well"))
    expect history_lines(ann, anvils).size == 5

    meg.send(Server.playbook.add_fact(stage_at(meg, 1).id, "Finance agrees"))
    meg.send(Server.playbook.remove_fact(Seen.of(fact_at(meg, 4))))
    meg.send(Server.playbook.move_stage(stage_at(meg, 3).id, stage_at(meg, 0).id))
    meg.send(Server.playbook.remove_stage(Seen.of(stage_at(meg, 0))))
    expect history_lines(ann, anvils)[..4] == [
      "Meg removed the stage Committed: up from Unconfirmed to Funded",
      "Meg reordered the stages: down from Funded to Unconfirmed",
      "Meg removed “Finance agrees” from the playbook: up from Qualified to Funded",
      "Meg added “Finance agrees” to the playbook: down from Funded to Qualified",
    ]
  })
}

test "a confirmation and its entry are saved once, even if the server crashes or its disk fails" {
  play(() => {
    Scene { ann, anvils, dana, .. } = set_scene()
    call = confirming(anvils, fact_at(ann, 0), dana)
    same_sender = ann.with_header("idempotency-key", "first-try")
    _ = simulate(() => same_sender.post_call(call))
    same_sender.send(call)
    saved = dossier_of(ann, anvils)
    expect saved.confirmations.size == 1 and saved.history.size == 2
  })
}

test "a deal hasn't slipped just because an earlier stage was removed" {
  play(() => {
    Scene { meg, ann, anvils, dana, .. } = set_scene()
    confirm(ann, anvils, dana, [0, 1, 2, 3])
    before = history_lines(ann, anvils)
    meg.send(Server.playbook.remove_stage(Seen.of(stage_at(meg, 0))))
    expect history_lines(ann, anvils) == before
  })
}

test "a deal has no moves while it's closed, and reopens at the stage that it has by then" {
  play(() => {
    Scene { meg, ann, anvils, dana, .. } = set_scene()
    confirm(ann, anvils, dana, [0, 1])
    ann.send(Server.deals.close(seen_by(ann, anvils), :lost))
    meg.send(leaving(anvils, dana))
    ann.send(Server.deals.reopen(seen_by(ann, anvils)))
    departed = copy dossier_of(ann, anvils).contacts[0]
    ann.send(Server.contacts.mark_present(anvils, Seen.of(departed)))
    expect history_lines(ann, anvils)[..4] == [
      "Ann marked Dana as still there: up from Unconfirmed to Qualified",
      "Ann reopened the deal",
      "Meg marked Dana as having left",
      "Ann closed the deal as lost",
    ]
  })
}

test "a manager can't hide that they brought a witness back by closing the deal first" {
  play(() => {
    Scene { meg, ann, anvils, dana, .. } = set_scene()
    confirm(ann, anvils, dana, [0, 1])
    ann.send(leaving(anvils, dana))
    departed = copy dossier_of(meg, anvils).contacts[0]
    meg.send(Server.deals.close(seen_by(meg, anvils), :lost))
    meg.send(Server.contacts.mark_present(anvils, Seen.of(departed)))
    meg.send(Server.deals.reopen(seen_by(meg, anvils)))
    expect history_lines(ann, anvils)[..3]
      == ["Meg reopened the deal", "Meg marked Dana as still there", "Meg closed the deal as lost"]
  })
}

test "a won deal's history tells who renamed its witness or its customer" {
  play(() => {
    Scene { ann, anvils, dana, .. } = set_scene()
    confirm(ann, anvils, dana, [0, 1, 2, 3, 4, 5, 6, 7])
    ann.send(Server.deals.close(seen_by(ann, anvils), :won))
    bo = joined("Bo")
    rockets = bo.send(Server.deals.open("Acme", "Rockets", 1))
    renaming = Edit.of(dana.profile, Profile { name: "The CEO", job: "" })
    _ = bo.send(Server.contacts.update(rockets, dana.id, renaming))
    _ = bo.send(Server.customers.rename(rockets, Edit.of("Acme", "Globex")))
    _ = bo.send(Server.customers.rename(rockets, Edit.of("Globex", "Globex")))
    expect history_lines(ann, anvils)[..3] == [
      "Bo renamed the customer Acme to Globex",
      "Bo renamed the contact Dana to The CEO",
      "Ann closed the deal as won, at Committed",
    ]
  })
}

test "a win that races a departure either comes first, or is refused after the deal has slipped" {
  play(() => {
    Scene { meg, ann, anvils, dana, .. } = set_scene()
    confirm(ann, anvils, dana, [0, 1, 2, 3, 4, 5, 6, 7])
    winning = Server.deals.close(seen_by(ann, anvils), :won)
    racing = [(copy ann, winning), (meg, leaving(anvils, dana))]
    replies = simulate(only: [], () => tasks.map_index(2, i => racing[i].0.post_call(racing[i].1)))
    is_won = replies[0].status() == 200
    expect (is_won or replies[0].contains("confirmed every fact")) and replies[1].status() == 200

    lines = history_lines(ann, anvils)
    departure = "Meg marked Dana as having left"
    if is_won {
      expect lines.size == 11
        and lines[..2] == [departure, "Ann closed the deal as won, at Committed"]
    } else {
      expect lines.size == 10 and lines[0] == "{departure}: down from Committed to Unconfirmed"
    }
  })
}
