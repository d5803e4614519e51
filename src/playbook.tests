import server/scenarios { anonymous }
import ./account { joined }
import ./main { play }

with scenarios

test "a new server has no stages, and a visitor can't ask for them" {
  play(() => {
    expect joined("ann").send(Server.playbook.list()).is_empty()
    expect anonymous().send(Server.playbook.list()) fails e and e.kind is :signed_out
  })
}
