// Where the scenes about expiry begin. The budget lasts 30 days, and Dana confirmed all eight facts
// of Ann's $120,000 deal on February 10. So it's Committed until March 12.
import server/scenarios { TestClient }
import ../contacts { Contact }
import ../deals
import ./accounts { joined }
import ./deal_calls { add_contact, confirm }
import ./playbook_calls { all_facts, budget, give_lifetime, manager_with_playbook, signing_date }

pub data Budgeted { meg: TestClient, ann: TestClient, fleet: Text, dana: Contact, eli: Contact }

pub fn set_up_budget() -> Budgeted {
  (meg, ann) = (manager_with_playbook(), joined("Ann"))
  give_lifetime(meg, budget, 30)
  fleet = ann.send(Server.deals.open("Northwind", "Fleet tracking", 120_000))
  (dana, eli) = (add_contact(ann, fleet, "Dana"), add_contact(ann, fleet, "Eli"))
  confirm(ann, fleet, dana, all_facts)
  Budgeted { meg, ann, fleet, dana, eli }
}

// The signing date lasts 25 days too, so the deal slips to Chosen on March 7.
pub fn set_up_two_lifetimes() -> Budgeted {
  scene = set_up_budget()
  give_lifetime(scene.meg, signing_date, 25)
  scene
}
