// A small sales team for the scenes that use the page. Each deal's stage is worked out by hand in
// the comment above it.
import server/scenarios { TestClient }
import ../contacts { Contact }
import ../deals
import ./accounts { joined }
import ./deal_calls { add_contact, confirm, leaving, seen_by }
import ./playbook_calls { manager_with_playbook }

// `fleet`, `portal` and `rollout` are deals' ids.
pub data Team {
  meg: TestClient,
  ann: TestClient,
  bo: TestClient,
  fleet: Text,
  portal: Text,
  rollout: Text,
  dana: Contact,
}

pub fn set_up_team() -> Team {
  (meg, ann, bo) = (manager_with_playbook(), joined("Ann"), joined("Bo"))

  // Chosen, and Unconfirmed without Dana.
  fleet = ann.send(Server.deals.open("Northwind Freight", "Fleet tracking", 120_000))
  dana = add_contact(ann, fleet, "Dana Okafor", job: "Head of operations")
  priya = add_contact(ann, fleet, "Priya Raman", job: "Finance director")
  confirm(ann, fleet, dana, [0, 1, 2, 4, 5])
  confirm(ann, fleet, priya, [2, 3, 6])

  // Qualified, but Chosen had Ruth stayed, and Unconfirmed without Tom.
  portal = ann.send(Server.deals.open("Halcyon Health", "Patient portal", 85_000))
  confirm(ann, portal, add_contact(ann, portal, "Tom Becker", job: "IT lead"), [0, 1, 4, 5])
  ruth = add_contact(ann, portal, "Ruth Alvarez", job: "CFO")
  confirm(ann, portal, ruth, [0, 2, 3])
  ann.send(leaving(portal, ruth))

  // Unconfirmed.
  _ = ann.send(Server.deals.open("Brightwater Foods", "Cold chain pilot", 24_000))

  // Committed, and Chosen without Omar.
  rollout = bo.send(Server.deals.open("Kestrel Bank", "Branch rollout", 210_000))
  confirm(bo, rollout, add_contact(bo, rollout, "Lena Fischer"), [0, 1, 2, 3, 4, 5])
  confirm(bo, rollout, add_contact(bo, rollout, "Omar Haddad"), [0, 1, 2, 3, 4, 5, 6, 7])

  // Funded, and Qualified without Dana.
  scanners = bo.send(Server.deals.open("Northwind Freight", "Warehouse scanners", 40_000))
  confirm(bo, scanners, dana, [0, 1, 2, 3])
  confirm(bo, scanners, priya, [0, 1])

  // Qualified, whoever leaves.
  license = bo.send(Server.deals.open("Juniper Schools", "District license", 96_000))
  confirm(bo, license, add_contact(bo, license, "Sam Price"), [0, 1])
  confirm(bo, license, add_contact(bo, license, "Wei Zhang"), [0, 1])

  // Lost, so it's in none of the pipeline's figures.
  archive = bo.send(Server.deals.open("Orbit Media", "Video archive", 15_000))
  confirm(bo, archive, add_contact(bo, archive, "Jo March"), [0, 1])
  bo.send(Server.deals.close(seen_by(bo, archive), :lost))

  Team { meg, ann, bo, fleet, portal, rollout, dana }
}
