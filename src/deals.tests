import server/scenarios { TestClient }
import ./main { play }
import ./pipeline
import ./helpers/accounts { id_of, invited, joined }
import ./helpers/acme { Scene, set_scene }
import ./helpers/deal_calls { confirm, leaving, seen_by, summary_of }
import ./helpers/playbook_calls { manager_with_playbook }

with scenarios

fn titles(client: TestClient) -> List<Text> {
  client.send(Server.pipeline.list()).deals.map(it => Text(it.heading.details.title))
}

test "a rep sees their own deals, and a manager sees everyone's" {
  play(() => {
    (meg, ann, bo) = (manager_with_playbook(), joined("Ann"), joined("Bo"))
    _ = ann.send(Server.deals.open("Acme", "Anvils", 5_000))
    _ = bo.send(Server.deals.open(" ACME ", "Rockets", 9_000))
    expect titles(ann) == ["Anvils"] and titles(bo) == ["Rockets"]
    expect titles(meg) == ["Anvils", "Rockets"]
    expect bo.send(Server.customers.names()) == ["Acme"]
  })
}

test "a manager's edit leaves the deal with its rep, and isn't overwritten by a stale one" {
  play(() => {
    (meg, ann, bo) = (manager_with_playbook(), joined("Ann"), joined("Bo"))
    id = ann.send(Server.deals.open("Acme", "Anvils", 5_000))
    seen = copy summary_of(ann, id).heading.details
    raise = Server.deals.update(id, Edit.of(seen, Details { title: "Anvils", value: 6_000 }))
    expect bo.send(raise) fails e and e.kind is :not_found
    _ = meg.send(raise)

    stale = Server.deals.update(id, Edit.of(seen, Details { title: "Anvils", value: 1 }))
    expect ann.send(stale) fails e and e.code == "changed_elsewhere"
    expect summary_of(ann, id).heading.details.value == 6_000
  })
}

test "a deal that has slipped can't be won from a screen that still shows the last stage" {
  play(() => {
    Scene { meg, ann, anvils, dana, eli } = set_scene()
    confirm(ann, anvils, eli, [0, 1, 2, 3, 4, 5, 6])
    confirm(ann, anvils, dana, [7])
    winning = Server.deals.close(seen_by(ann, anvils), :won)
    meg.send(leaving(anvils, dana))
    expect ann.send(winning) fails e and e.message.contains("confirmed every fact")
    confirm(ann, anvils, eli, [7])
    ann.send(winning)
    expect summary_of(ann, anvils).heading.status is :won
  })
}

test "a closed deal takes no confirmations until it's reopened" {
  play(() => {
    Scene { ann, anvils, dana, .. } = set_scene()
    ann.send(Server.deals.close(seen_by(ann, anvils), :lost))
    expect confirm(ann, anvils, dana, [0]) fails e and e.message.contains("has been closed")
    ann.send(Server.deals.reopen(seen_by(ann, anvils)))
    confirm(ann, anvils, dana, [0])
  })
}

test "a deal that's handed over keeps its stage, and only its new rep can confirm" {
  play(() => {
    Scene { meg, ann, anvils, dana, .. } = set_scene()
    (bo, bo_id) = invited("Bo")
    confirm(ann, anvils, dana, [0, 1, 2])
    handing = Server.deals.hand_over(seen_by(meg, anvils), bo_id)
    expect ann.send(handing) fails e and e.message == "Only a manager can hand a deal over."
    meg.send(handing)
    expect confirm(ann, anvils, dana, [3]) fails e and e.kind is :not_found
    confirm(bo, anvils, dana, [3])
    expect summary_of(bo, anvils).level == 2 and titles(ann).is_empty()
  })
}

test "a manager can't take a deal, or hand it to someone who can't sign in" {
  play(() => {
    Scene { meg, anvils, .. } = set_scene()
    (seen, bo_id) = (seen_by(meg, anvils), invited("Bo").1)
    meg.send(Server.people.set_disabled(bo_id, true))
    meg.send(Server.people.invite("Cy", "cy@example.com", :rep))
    expect meg.send(Server.deals.hand_over(seen, id_of(meg, "Meg"))) fails e
      and e.message == "You can't hand a deal to yourself."
    for id in [bo_id, id_of(meg, "Cy"), "nobody"] {
      expect meg.send(Server.deals.hand_over(seen, id)) fails e
        and e.message.contains("can sign in")
    }
  })
}
