// The plainest place for a scene to begin: one deal, on which nothing is confirmed yet.
import server/scenarios { TestClient }
import ../contacts { Contact }
import ../deals
import ./accounts { joined }
import ./deal_calls { add_contact }
import ./playbook_calls { manager_with_playbook }

// Meg is the manager. Ann has a deal for anvils with Acme, where Dana and Eli work.
pub data Scene { meg: TestClient, ann: TestClient, anvils: Text, dana: Contact, eli: Contact }

pub fn set_scene() -> Scene {
  (meg, ann) = (manager_with_playbook(), joined("Ann"))
  anvils = ann.send(Server.deals.open("Acme", "Anvils", 50_000))
  (dana, eli) = (add_contact(ann, anvils, "Dana"), add_contact(ann, anvils, "Eli"))
  Scene { meg, ann, anvils, dana, eli }
}
