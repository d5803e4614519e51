// Every deal that the user may see, and where each stands.
import server/backend { User }
import ../share/stages { Fact, Stage }
import ../share/standing { Evidence }
import ./access { DealFile }
import ./contacts { Contact }
import ./deals { Heading }
import ./state { State }

pub data Summary {
  heading: Heading,
  level: Size,
  missing: List<Fact>,  // what the next stage still needs
  level_had_nobody_left: Size,
  key_contact: Contact?,
  level_without_key_contact: Size,
}

// The playbook comes too, since a level means nothing beside a different one.
pub data Pipeline { playbook: List<Stage>, deals: List<Summary> }

export query list(user: User, db: State) -> Pipeline {
  summaries = access.visible_deals(db, user).map(file => summarize(db, file))
  Pipeline { playbook: db.playbook, deals: summaries }
}

pub fn summarize(db: State, file: DealFile) -> Summary {
  evidence = file.evidence(db)
  level = standing.level(db.playbook, evidence)
  next_facts = db.playbook.get(level)?.facts else []
  everyone = contacts.all_for(db, file).map(contact => contact.id)
  key_id = standing.key_contact(db.playbook, evidence)

  Summary {
    heading: deals.heading(db, file),
    level,
    missing: next_facts.filter(fact => not evidence.confirms(fact.id)),
    level_had_nobody_left: standing.level(db.playbook, Evidence {
      ..evidence,
      current_contacts: everyone,
    }),
    key_contact: key_id.map(id => contacts.find(db, file, id)),
    level_without_key_contact: key_id.map(id => standing.level_without(db.playbook, evidence, id))
      else level,
  }
}
