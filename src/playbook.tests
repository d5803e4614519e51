import tasks
import server/scenarios { TestClient, anonymous }
import ./main { play }
import ./helpers/accounts { joined, signed_in }
import ./helpers/acme { Scene, set_scene }
import ./helpers/histories { playbook_lines }
import ./helpers/playbook_calls {
  fact_at, give_lifetime, manager_with_playbook, rename_stage, stage_at,
}

with scenarios

fn stage_names(client: TestClient) -> Text {
  client.send(Server.playbook.list()).map(stage => Text(stage.name)).join(" ")
}

test "a new server has no stages or history, and a visitor can't ask for either" {
  play(() => {
    ann = joined("ann")
    expect ann.send(Server.playbook.list()).is_empty()
    expect ann.send(Server.playbook.changes()).is_empty()
    expect anonymous().send(Server.playbook.changes()) fails e and e.kind is :signed_out
    expect anonymous().send(Server.playbook.list()) fails e and e.kind is :signed_out
  })
}

test "a manager adds, renames, moves and removes stages" {
  play(() => {
    meg = manager_with_playbook()
    meg.send(Server.playbook.add_stage("Legal", "Their lawyers are content"))
    legal = stage_at(meg, 4)
    expect legal.name == "Legal"
    rename_stage(meg, legal, "Cleared")
    meg.send(Server.playbook.move_stage(legal.id, stage_at(meg, 1).id))
    expect stage_names(meg) == "Qualified Cleared Funded Chosen Committed"
    meg.send(Server.playbook.move_stage(legal.id, stage_at(meg, 4).id))
    meg.send(Server.playbook.remove_stage(Seen.of(stage_at(meg, 0))))
    expect stage_names(meg) == "Funded Chosen Cleared Committed"
  })
}

test "a stage's name is its own, and there are at most ten" {
  play(() => {
    meg = manager_with_playbook()
    expect meg.send(Server.playbook.add_stage(" funded", "A fact")) fails e
      and e.message == "Another stage has that name."
    expect rename_stage(meg, stage_at(meg, 0), "Funded") fails e
      and e.message == "Another stage has that name."
    expect meg.send(Server.playbook.use_suggested()) fails e and e.message.contains("already")

    for number in 5..=10 {
      meg.send(Server.playbook.add_stage("Stage {number}", "A fact"))
    }

    expect meg.send(Server.playbook.add_stage("Eleven", "A fact")) fails e
      and e.message.contains("up to 10 stages")
  })
}

test "a stage keeps its last fact, and isn't removed if it has changed since it was seen" {
  play(() => {
    meg = manager_with_playbook()
    seen = stage_at(meg, 0)
    meg.send(Server.playbook.remove_fact(Seen.of(seen.facts[0])))
    expect meg.send(Server.playbook.remove_fact(Seen.of(seen.facts[1]))) fails e
      and e.message.contains("at least one fact")
    expect meg.send(Server.playbook.remove_stage(Seen.of(seen))) fails e
      and e.code == "changed_elsewhere"
  })
}

test "a stage can't pass for a closed deal, or for no stage" {
  play(() => {
    adding = Server.playbook.add_stage(each("Won", "lost", "Unconfirmed"), "A fact")
    expect manager_with_playbook().send(adding) fails e and e.message.contains("That name is kept")
  })
}

test "of two managers who make the same move at once, just one gets an entry" {
  play(() => {
    managers = [manager_with_playbook(), signed_in("admin")]
    moving = Server.playbook.move_stage(stage_at(managers[0], 0).id, none)
    simulate(only: [], () => {
      expect tasks.map_index(2, i => managers[i].post_call(moving).status()) == [200, 200]
    })

    lines = playbook_lines(managers[0])
    expect lines.size == 2 and lines[0].ends_with("moved the stage Qualified to the end")
  })
}

test "a change and its entry are saved once, even if the server crashes or its disk fails" {
  play(() => {
    meg = manager_with_playbook()
    call = Server.playbook.add_fact(stage_at(meg, 1).id, "Finance agrees")
    same_sender = meg.with_header("idempotency-key", "first-try")
    _ = simulate(() => same_sender.post_call(call))
    same_sender.send(call)
    expect stage_at(meg, 1).facts.size == 3
    expect playbook_lines(meg)
      == ["Meg added “Finance agrees” to Funded", "Meg added the suggested stages"]
    expect meg.send(Server.playbook.changes()).all(it => it.actor?.address == "meg@example.com")
  })
}

test "only a manager sets a lifetime, and only to 1 to 730 whole days" {
  play(() => {
    Scene { meg, ann, .. } = set_scene()
    expect give_lifetime(ann, 2, 30) fails e and e.kind is :forbidden

    id = fact_at(meg, 2).id
    (typed, saved): (Str, Lifetime?) = each(
      ("1", some(1)),
      ("730", some(730)),
      ("0", none),
      ("731", none),
      ("1.5", none),
      ("-1", none),
    )
    body: Text = "\{\"id\": \"{id}\", \"lifetime\": \{\"was\": null, \"now\": {typed}}}"
    reply = meg.post("/_calls/playbook/set_lifetime", body)
    expect reply.status() == if saved is none { 400 } else { 200 }
    expect fact_at(ann, 2).lifetime == saved
  })
}

test "of two managers who set a lifetime at once, the second is told that it has changed" {
  play(() => {
    managers = [manager_with_playbook(), signed_in("admin")]
    (id, lifetimes): (Text, List<Lifetime?>) = (fact_at(managers[0], 2).id, [10, 20])
    replies = simulate(only: [], () => tasks.map_index(2, i => {
      managers[i].post_call(Server.playbook.set_lifetime(id, Edit.of(none, lifetimes[i])))
    }))

    winner = replies.find_where(reply => reply.status() == 200) else panic("both were refused")
    expect replies[1 - winner].contains("changed_elsewhere")
    expect fact_at(managers[0], 2).lifetime == lifetimes[winner]
    expect playbook_lines(managers[0]).size == 2
  })
}
