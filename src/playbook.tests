import server/scenarios { TestClient, anonymous }
import ./account { joined }
import ./main { play }
import ./people { invited }

with scenarios

// Returns Meg, a manager who has set up the four suggested stages, of two facts each.
pub fn manager_with_playbook() -> TestClient {
  (meg, _) = invited("Meg", :manager)
  meg.send(Server.playbook.use_suggested())
  meg
}

pub fn stage_at(client: TestClient, index: Size) -> Stage {
  copy client.send(Server.playbook.list())[index]
}

fn stage_names(client: TestClient) -> Text {
  client.send(Server.playbook.list()).map(stage => Text(stage.name)).join(" ")
}

test "a new server has no stages, and a visitor can't ask for them" {
  play(() => {
    expect joined("ann").send(Server.playbook.list()).is_empty()
    expect anonymous().send(Server.playbook.list()) fails e and e.kind is :signed_out
  })
}

test "a manager adds, renames, moves and removes stages" {
  play(() => {
    meg = manager_with_playbook()
    meg.send(Server.playbook.add_stage("Legal", "Their lawyers are content"))
    legal = stage_at(meg, 4).id
    _ = meg.send(Server.playbook.rename_stage(legal, Edit.of("Legal", "Cleared")))
    meg.send(Server.playbook.move_stage(legal, stage_at(meg, 1).id))
    expect stage_names(meg) == "Qualified Cleared Funded Chosen Committed"
    meg.send(Server.playbook.move_stage(legal, stage_at(meg, 4).id))
    meg.send(Server.playbook.remove_stage(Seen.of(stage_at(meg, 0))))
    expect stage_names(meg) == "Funded Chosen Cleared Committed"
  })
}

test "a stage's name is its own, and there are at most ten" {
  play(() => {
    meg = manager_with_playbook()
    expect meg.send(Server.playbook.add_stage(" funded", "A fact")) fails e
      and e.message == "Another stage has that name."
    renaming = Server.playbook.rename_stage(stage_at(meg, 0).id, Edit.of("Qualified", "Funded"))
    expect meg.send(renaming) fails e and e.message == "Another stage has that name."
    expect meg.send(Server.playbook.use_suggested()) fails e and e.message.contains("already")

    for number in 5..=10 {
      meg.send(Server.playbook.add_stage("Stage {number}", "A fact"))
    }

    expect meg.send(Server.playbook.add_stage("Eleven", "A fact")) fails e
      and e.message.contains("up to 10 stages")
  })
}

test "a stage keeps its last fact, and isn't removed if it has changed since it was seen" {
  play(() => {
    meg = manager_with_playbook()
    seen = stage_at(meg, 0)
    meg.send(Server.playbook.remove_fact(Seen.of(seen.facts[0])))
    expect meg.send(Server.playbook.remove_fact(Seen.of(seen.facts[1]))) fails e
      and e.message.contains("at least one fact")
    expect meg.send(Server.playbook.remove_stage(Seen.of(seen))) fails e
      and e.code == "changed_elsewhere"
  })
}

test "a stage can't pass for a closed deal, or for no stage" {
  play(() => {
    adding = Server.playbook.add_stage(each("Won", "lost", "Unconfirmed"), "A fact")
    expect manager_with_playbook().send(adding) fails e and e.message.contains("That name is kept")
  })
}
