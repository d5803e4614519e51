// Reads and changes a deal, its contacts and its confirmations, as the page would. A name that ends
// in "ing" returns a call, for the test to send when it likes.
import calls { Edit, ExportCall, Seen }
import time
import server/scenarios { TestClient }
import ../../share/stages { Fact }
import ../confirmations
import ../contacts { Contact, Profile }
import ../deals { Heading }
import ../dossier { Dossier }
import ../pipeline { Summary }
import ./calendar { february }
import ./playbook_calls { fact_at }

pub fn summary_of(client: TestClient, id: Str) -> Summary {
  listed = client.send(Server.pipeline.list()).deals
  copy (listed.first_where(it => it.heading.id == id) else panic("the deal isn't listed"))
}

pub fn dossier_of(client: TestClient, id: Str) -> Dossier {
  client.send(Server.dossier.of_deal(id))
}

pub fn seen_by(client: TestClient, id: Str) -> Seen<Heading> {
  Seen.of(summary_of(client, id).heading)
}

pub fn add_contact(rep: TestClient, deal_id: Str, name: Str, job: Str = "Buyer") -> Contact {
  profile = Profile { name, job }
  Contact { id: rep.send(Server.contacts.add(deal_id, profile)), profile, left_on: none }
}

pub fn rename_contact(rep: TestClient, deal_id: Str, contact: Contact, name: Str) -> Contact {
  renaming = Edit.of(contact.profile, Profile { ..contact.profile, name })
  Contact { ..contact, profile: rep.send(Server.contacts.update(deal_id, contact.id, renaming)) }
}

pub fn leaving(deal_id: Str, contact: Contact) -> ExportCall<()> {
  Server.contacts.mark_left(deal_id, Seen.of(contact), february(20))
}

pub fn confirming(deal_id: Str, fact: Fact, contact: Contact) -> ExportCall<()> {
  Server.confirmations.add(deal_id, Seen.of(fact), contact.id, february(10), "")
}

pub fn confirm(rep: TestClient, deal_id: Str, contact: Contact, facts: [Int]) {
  for number in facts { rep.send(confirming(deal_id, fact_at(rep, number), contact)) }
}

pub fn confirm_on(day: time.Date, rep: TestClient, deal_id: Str, contact: Contact, facts: [Int]) {
  for number in facts {
    rep.send(Server.confirmations.add(deal_id, Seen.of(fact_at(rep, number)), contact.id, day, ""))
  }
}

pub fn renewing(
  deal_id: Str,
  contact: Contact,
  facts: List<Fact>,
  day: time.Date,
) -> ExportCall<()> {
  Server.confirmations.renew(deal_id, contact.id, Seen.of(facts), day, "")
}
