// Works out where a deal stands. A stage is never saved, so there's nothing for anyone to set.
//
// A deal's *level* is how many stages it has reached: 0 is none, and 1 is the first stage.
import ./expiry { Day }
import ./stages { Fact, Stage }

pub data Statement { fact_id: Text, contact_id: Text, day: Day }

// All that a deal's stage depends on: who is still at the customer, who has confirmed what and
// when, and what day it is.
pub data Evidence { current_contacts: List<Text>, statements: List<Statement>, today: Day }

// Whether this statement is of the fact, and still counts.
pub fn Evidence.backs(self, fact: Fact, said: Statement) -> Bool {
  said.fact_id == fact.id
    and not expiry.has_expired(fact, said.day, @today)
    and @current_contacts.has(said.contact_id)
}

pub fn Evidence.confirms(self, fact: Fact) -> Bool { @statements.any(said => @backs(fact, said)) }

// The evidence as it would be on another day.
pub fn Evidence.as_of(self, day: Day) -> Evidence { Evidence { ..self, today: day } }

// The brief's "fully confirmed by current contacts", written apart from the code that it checks.
pub spec fn is_fully_confirmed(stage: Stage, evidence: Evidence) -> Bool {
  every fact in stage.facts {
    any said in evidence.statements {
      said.fact_id == fact.id
        and evidence.current_contacts.has(said.contact_id)
        and not (fact.lifetime is some(lifetime) and said.day + lifetime <= evidence.today)
    }
  }
}

pub fn level(playbook: [Stage], evidence: Evidence) -> Size {
  claim result <= playbook.size
  claim every i in 0..result { is_fully_confirmed(playbook[i], evidence) }
  claim result == playbook.size or not is_fully_confirmed(playbook[result], evidence)

  for index, stage in playbook {
    if not stage.facts.all(fact => evidence.confirms(fact)) { return index }
  }

  playbook.size
}

pub fn level_name(playbook: [Stage], reached: Size) -> Text {
  if reached == 0 { "Unconfirmed" } else { playbook[reached - 1].name }
}

pub fn is_at_last_stage(playbook: [Stage], evidence: Evidence) -> Bool {
  claim result
    == (playbook.size > 0 and every stage in playbook { is_fully_confirmed(stage, evidence) })

  not playbook.is_empty() and level(playbook, evidence) == playbook.size
}

// The evidence as it would be if this contact left.
pub fn Evidence.without(self, contact_id: Str) -> Evidence {
  claim result.statements == @statements and result.today == @today
  claim every id: Text {
    result.current_contacts.has(id) == (@current_contacts.has(id) and id != contact_id)
  }

  Evidence {
    current_contacts: @current_contacts.filter(id => id != contact_id),
    statements: copy @statements,
    today: @today,
  }
}

pub fn level_without(playbook: [Stage], evidence: Evidence, contact_id: Str) -> Size {
  // The claims about the key contact rest on this one.
  claim result == level(playbook, evidence.without(contact_id))

  // A departure never moves a deal forward.
  claim result <= level(playbook, evidence)

  level(playbook, evidence.without(contact_id))
}

// How many facts have this contact as their only current witness.
pub fn facts_resting_on(playbook: [Stage], evidence: Evidence, contact_id: Str) -> Int {
  remaining = evidence.without(contact_id)
  playbook
    .flat_map(stage => stage.facts)
    .count(fact => evidence.confirms(fact) and not remaining.confirms(fact))
}

fn Evidence.first_witness(self, fact: Fact) -> Text? {
  said = try @statements.first_where(it => @backs(fact, it))
  said.contact_id
}

// A fact stands for as long as its first current witness stays, so nobody else's leaving can move
// the deal. That leaves at most one contact to try for each fact, however many the customer has.
fn first_witnesses(playbook: [Stage], evidence: Evidence) -> List<Text> {
  claim every id in result { evidence.current_contacts.has(id) }
  claim every id in evidence.current_contacts {
    result.has(id) or level_without(playbook, evidence, id) == level(playbook, evidence)
  }

  facts = playbook.flat_map(stage => stage.facts)
  found = facts.filter_map(fact => evidence.first_witness(fact))
  evidence.current_contacts.filter(id => found.has(id))
}

// The contact whose leaving would drop the deal furthest, or none if nobody's would move it. A tie
// goes to whoever alone backs more facts, and then to the first.
pub fn key_contact(playbook: [Stage], evidence: Evidence) -> Text? {
  claim if result is some(chosen) {
    evidence.current_contacts.has(chosen)
      and level_without(playbook, evidence, chosen) < level(playbook, evidence)
      and every id in evidence.current_contacts {
        level_without(playbook, evidence, chosen) <= level_without(playbook, evidence, id)
      }
  } else {
    every id in evidence.current_contacts {
      level_without(playbook, evidence, id) == level(playbook, evidence)
    }
  }

  contacts = first_witnesses(playbook, evidence)
  lowest = try contacts.map(id => level_without(playbook, evidence, id)).min()
  if lowest == level(playbook, evidence) { return none }

  tied = contacts.filter(id => level_without(playbook, evidence, id) == lowest)
  tied.min_by(id => -facts_resting_on(playbook, evidence, id))
}

// Where a deal stands, and where else it might. That's all that its ladder is drawn from.
pub data Standing {
  level: Size,
  level_had_nobody_left: Size,
  level_had_nothing_expired: Size,
  key_contact_id: Text?,
  level_without_key_contact: Size,
}

// The server gives this today's evidence, and "What if" gives it what departures would leave.
// `everyone` has the ids of the customer's contacts, past and present.
pub fn assess(playbook: [Stage], evidence: Evidence, take everyone: List<Text>) -> Standing {
  reached = level(playbook, evidence)
  key_id = key_contact(playbook, evidence)
  Standing {
    level: reached,
    level_had_nobody_left: level(playbook, Evidence { ..evidence, current_contacts: everyone }),
    level_had_nothing_expired: level(playbook, evidence.as_of(expiry.first_day)),
    level_without_key_contact: key_id.map(id => level_without(playbook, evidence, id)) else reached,
    key_contact_id: key_id,
  }
}

// ## Harm that must never happen

// Recording what a buyer said never costs a rep a stage.
pub proof fn confirming_never_sets_back(playbook: [Stage], before: Evidence, after: Evidence) {
  require after.current_contacts == before.current_contacts and after.today == before.today
  require every said in before.statements { after.statements.has(said) }
  claim level(playbook, after) >= level(playbook, before)
}

// A deal whose witnesses have all gone isn't at any stage, however the playbook is written.
pub proof fn no_stage_on_nobodys_word(playbook: [Stage], evidence: Evidence) {
  require every said in evidence.statements { not evidence.current_contacts.has(said.contact_id) }
  claim level(playbook, evidence) == 0
}

// Waiting never gains a deal a stage.
pub proof fn time_never_moves_forward(playbook: [Stage], evidence: Evidence, later: Day) {
  require later >= evidence.today
  claim level(playbook, evidence.as_of(later)) <= level(playbook, evidence)
}

// A deal would be just where it is if its expired confirmations had never been recorded.
pub proof fn expired_words_count_for_nothing(
  playbook: [Stage],
  evidence: Evidence,
  rest: Evidence,
) {
  require rest.current_contacts == evidence.current_contacts and rest.today == evidence.today
  require every said in rest.statements { evidence.statements.has(said) }
  require every said in evidence.statements {
    rest.statements.has(said) or every stage in playbook {
      every fact in stage.facts {
        fact.id != said.fact_id or expiry.has_expired(fact, said.day, evidence.today)
      }
    }
  }

  claim level(playbook, rest) == level(playbook, evidence)
}
