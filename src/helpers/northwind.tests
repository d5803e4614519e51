// Two reps who share a customer, for the scenes in which one person affects another's deal.
import server/scenarios { TestClient }
import ../contacts { Contact }
import ../deals
import ./accounts { joined }
import ./deal_calls { add_contact }
import ./playbook_calls { manager_with_playbook }

// Meg is the manager. Ann's deal is `fleet` and Bo's is `scanners`, and nothing is confirmed yet.
pub data Northwind {
  meg: TestClient,
  ann: TestClient,
  bo: TestClient,
  fleet: Text,
  scanners: Text,
  dana: Contact,
}

pub fn set_up_northwind() -> Northwind {
  (meg, ann, bo) = (manager_with_playbook(), joined("Ann"), joined("Bo"))
  fleet = ann.send(Server.deals.open("Northwind", "Fleet tracking", 120_000))
  scanners = bo.send(Server.deals.open("Northwind", "Warehouse scanners", 40_000))
  dana = add_contact(ann, fleet, "Dana Okafor")
  Northwind { meg, ann, bo, fleet, scanners, dana }
}
