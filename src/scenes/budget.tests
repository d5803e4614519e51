// Where the scenes about expiry begin. The budget lasts 30 days, and Dana confirmed all eight facts
// of Ann's $120,000 deal on February 10. So it's Committed until March 12.
import calls { Seen }
import time
import server/scenarios { TestClient, checkpoint, move_clock }
import ../account { joined }
import ../confirmations { confirm, fact_at }
import ../contacts { Contact, add_contact }
import ../deals
import ../playbook { give_lifetime, manager_with_playbook }
import ./northwind { all_facts }

// The facts' numbers in the suggested playbook.
pub const need = 0
pub const budget = 2
pub const first_choice = 5
pub const signing_date = 7

pub data Budgeted { meg: TestClient, ann: TestClient, fleet: Text, dana: Contact, eli: Contact }

pub fn set_up_budget() -> Budgeted {
  (meg, ann) = (manager_with_playbook(), joined("Ann"))
  give_lifetime(meg, budget, 30)
  fleet = ann.send(Server.deals.open("Northwind", "Fleet tracking", 120_000))
  (dana, eli) = (add_contact(ann, fleet, "Dana"), add_contact(ann, fleet, "Eli"))
  confirm(ann, fleet, dana, all_facts)
  Budgeted { meg, ann, fleet, dana, eli }
}

// The signing date lasts 25 days too, so the deal slips to Chosen on March 7.
pub fn set_up_two_lifetimes() -> Budgeted {
  scene = set_up_budget()
  give_lifetime(scene.meg, signing_date, 25)
  scene
}

pub fn confirm_on(day: time.Date, rep: TestClient, deal_id: Str, contact: Contact, facts: [Int]) {
  for number in facts {
    rep.send(Server.confirmations.add(deal_id, Seen.of(fact_at(rep, number)), contact.id, day, ""))
  }
}

// No background work has had a turn when this returns.
pub fn set_clock(moment: Moment) { move_clock(Duration.from_ms(moment.ms() - checkpoint().at)) }

pub fn skip_to(day: time.Date) { set_clock(day.start_of_day()) }
