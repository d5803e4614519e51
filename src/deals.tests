import server/scenarios { TestClient }
import ./account { joined }
import ./main { play }
import ./pipeline { Summary }
import ./playbook { manager_with_playbook }

with scenarios

pub fn summary_of(client: TestClient, id: Str) -> Summary {
  listed = client.send(Server.pipeline.list()).deals
  copy (listed.first_where(it => it.heading.id == id) else panic("the deal isn't listed"))
}

fn titles(client: TestClient) -> List<Text> {
  client.send(Server.pipeline.list()).deals.map(it => Text(it.heading.details.title))
}

test "a rep sees their own deals, and a manager sees everyone's" {
  play(() => {
    (meg, ann, bo) = (manager_with_playbook(), joined("Ann"), joined("Bo"))
    _ = ann.send(Server.deals.open("Acme", "Anvils", 5_000))
    _ = bo.send(Server.deals.open(" ACME ", "Rockets", 9_000))
    expect titles(ann) == ["Anvils"] and titles(bo) == ["Rockets"]
    expect titles(meg) == ["Anvils", "Rockets"]
    expect bo.send(Server.customers.names()) == ["Acme"]
  })
}

test "a manager's edit leaves the deal with its rep, and isn't overwritten by a stale one" {
  play(() => {
    (meg, ann, bo) = (manager_with_playbook(), joined("Ann"), joined("Bo"))
    id = ann.send(Server.deals.open("Acme", "Anvils", 5_000))
    seen = copy summary_of(ann, id).heading.details
    raise = Server.deals.update(id, Edit.of(seen, Details { title: "Anvils", value: 6_000 }))
    expect bo.send(raise) fails e and e.kind is :not_found
    _ = meg.send(raise)

    stale = Server.deals.update(id, Edit.of(seen, Details { title: "Anvils", value: 1 }))
    expect ann.send(stale) fails e and e.code == "changed_elsewhere"
    expect summary_of(ann, id).heading.details.value == 6_000
  })
}
