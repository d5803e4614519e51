// What time alone will do to a deal, if nothing more is recorded.
import ./expiry { Day }
import ./stages { Fact, Stage }
import ./standing { Evidence, level }

// A fall from one level to another as `day` begins, and the facts behind it.
pub data Slip { day: Day, from: Size, to: Size, facts: List<Fact> }

// The day of the latest word on this fact that still counts.
fn latest_word(evidence: Evidence, fact: Fact) -> Day? {
  claim if result is some(day) {
    any said in evidence.statements { evidence.backs(fact, said) and said.day == day }
  }

  claim every said in evidence.statements {
    if evidence.backs(fact, said) { result is some(day) and said.day <= day }
  }

  var latest: Day? = none
  for said in evidence.statements {
    if latest is some(day) and said.day <= day { continue }
    if evidence.backs(fact, said) { latest = said.day }
  }

  latest
}

// The day on which a fact that stands now will stop standing, if there is one.
fn lapses_on(evidence: Evidence, fact: Fact) -> Day? {
  if fact.lifetime is none { return none }
  expiry.expires_on(fact, try latest_word(evidence, fact))
}

pub fn next(playbook: [Stage], evidence: Evidence) -> Slip? {
  // The deal stays where it is until the slip's day, or for good if there's no slip.
  claim every day: Day {
    if day >= evidence.today and not (result is some(slip) and slip.day <= day) {
      level(playbook, evidence.as_of(day)) == level(playbook, evidence)
    }
  }

  claim if result is some(slip) {
    slip.day > evidence.today
      and slip.from == level(playbook, evidence)
      and slip.to == level(playbook, evidence.as_of(slip.day))
      and slip.to < slip.from
  }

  from = level(playbook, evidence)
  reached = playbook[..from].flat_map(stage => stage.facts)
  day = try reached.filter_map(fact => lapses_on(evidence, fact)).min()
  then = evidence.as_of(day)
  Slip {
    day,
    from,
    to: level(playbook, then),
    facts: reached.filter(fact => not then.confirms(fact)),
  }
}

// Every slip after the evidence's own day, up to and including `last`, in order.
pub fn through(playbook: [Stage], evidence: Evidence, last: Day) -> List<Slip> {
  var found = List<Slip>(), day = evidence.today
  while next(playbook, evidence.as_of(day)) is some(slip) and slip.day <= last {
    day = slip.day
    found.push(slip)
  }

  found
}

// The current contact whose word on a fact lasts longest. A tie goes to the first contact.
pub fn whom_to_ask(evidence: Evidence, fact: Fact) -> Text? {
  day = try latest_word(evidence, fact)
  latest = evidence.statements.filter(said => said.fact_id == fact.id and said.day == day)
  tied = Set.of(latest.map(said => said.contact_id))
  evidence.current_contacts.first_where(id => tied.has(id))
}
