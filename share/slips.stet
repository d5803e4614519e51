// What time alone will do to a deal, if nothing more is recorded.
import ./expiry { Day }
import ./stages { Fact, Stage }
import ./standing { Evidence, level }

// A fall from one level to another as `day` begins, and the facts behind it.
pub data Slip { day: Day, from: Size, to: Size, facts: List<Fact> }

// The day of the latest word on this fact that still counts.
fn latest_word(evidence: Evidence, fact: Fact) -> Day? {
  claim if result is some(day) {
    any said in evidence.statements { evidence.backs(fact, said) and said.day == day }
  }

  claim every said in evidence.statements {
    if evidence.backs(fact, said) { result is some(day) and said.day <= day }
  }

  var latest: Day? = none
  for said in evidence.statements {
    if latest is some(day) and said.day <= day { continue }
    if evidence.backs(fact, said) { latest = said.day }
  }

  latest
}

// The day on which a fact that stands now will stop standing, if there is one.
fn lapses_on(evidence: Evidence, fact: Fact) -> Day? {
  claim every day: Day {
    if day >= evidence.today and evidence.confirms(fact) {
      evidence.as_of(day).confirms(fact) != (result is some(end) and end <= day)
    }
  }

  claim if result is some(end) { end > evidence.today }

  if fact.lifetime is none { return none }
  expiry.expires_on(fact, try latest_word(evidence, fact))
}

// The facts of the stages that the deal has reached.
fn reached_facts(playbook: [Stage], evidence: Evidence) -> List<Fact> {
  claim every fact: Fact {
    result.has(fact) == any i in 0..level(playbook, evidence) { playbook[i].facts.has(fact) }
  }

  claim every fact in result { evidence.confirms(fact) }

  // The deal stays where it is for just as long as they all stand.
  claim every day: Day {
    if day >= evidence.today {
      (level(playbook, evidence.as_of(day)) == level(playbook, evidence))
        == every fact in result { evidence.as_of(day).confirms(fact) }
    }
  }

  playbook[..level(playbook, evidence)].flat_map(stage => stage.facts)
}

pub fn next(playbook: [Stage], evidence: Evidence) -> Slip? {
  // The deal stays where it is until the slip's day, or for good if there's no slip.
  claim every day: Day {
    if day >= evidence.today and not (result is some(slip) and slip.day <= day) {
      level(playbook, evidence.as_of(day)) == level(playbook, evidence)
    }
  }

  claim if result is some(slip) {
    slip.day > evidence.today
      and slip.from == level(playbook, evidence)
      and slip.to == level(playbook, evidence.as_of(slip.day))
      and slip.to < slip.from
  }

  // The facts behind it are those in the reached stages that no longer stand then.
  claim if result is some(slip) {
    every fact: Fact {
      slip.facts.has(fact)
        == (not evidence.as_of(slip.day).confirms(fact)
          and any i in 0..slip.from { playbook[i].facts.has(fact) })
    }
  }

  reached = reached_facts(playbook, evidence)
  day = try reached.filter_map(fact => lapses_on(evidence, fact)).min()
  then = evidence.as_of(day)
  proof standing.time_never_moves_forward(playbook, evidence, day)
  Slip {
    day,
    from: level(playbook, evidence),
    to: level(playbook, then),
    facts: reached.filter(fact => not then.confirms(fact)),
  }
}

pub spec fn falls_on(playbook: [Stage], evidence: Evidence, day: Day) -> Bool {
  day > expiry.first_day
    and level(playbook, evidence.as_of(day)) < level(playbook, evidence.as_of(day - 1))
}

pub spec fn Slip.is_true_of(self, playbook: [Stage], evidence: Evidence) -> Bool {
  falls_on(playbook, evidence, @day)
    and @from == level(playbook, evidence.as_of(@day - 1))
    and @to == level(playbook, evidence.as_of(@day))
}

// Every slip after the evidence's own day, up to and including `last`, in order.
pub fn through(playbook: [Stage], evidence: Evidence, last: Day) -> List<Slip> {
  claim every slip in result {
    evidence.today < slip.day <= last and slip.is_true_of(playbook, evidence)
  }

  claim every day: Day {
    if evidence.today < day <= last and falls_on(playbook, evidence, day) {
      any slip in result { slip.day == day }
    }
  }

  claim every i in 1..result.size { result[i - 1].day < result[i].day }

  var found = List<Slip>(), day = evidence.today
  while next(playbook, evidence.as_of(day)) is some(slip) and slip.day <= last {
    invariant day >= evidence.today
    invariant every done in found {
      evidence.today < done.day <= min(day, last) and done.is_true_of(playbook, evidence)
    }

    invariant every past: Day {
      if evidence.today < past <= day and falls_on(playbook, evidence, past) {
        any done in found { done.day == past }
      }
    }

    invariant every i in 1..found.size { found[i - 1].day < found[i].day }

    day = slip.day
    found.push(slip)
  }

  found
}

// The current contact whose word on a fact lasts longest. A tie goes to the first contact.
pub fn whom_to_ask(evidence: Evidence, fact: Fact) -> Text? {
  claim (result is not none) == evidence.confirms(fact)
  claim if result is some(id) {
    any theirs in evidence.statements {
      theirs.contact_id == id
        and evidence.backs(fact, theirs)
        and every said in evidence.statements {
          if evidence.backs(fact, said) { said.day <= theirs.day }
        }
    }
  }

  day = try latest_word(evidence, fact)
  latest = evidence.statements.filter(said => said.fact_id == fact.id and said.day == day)
  tied = Set.of(latest.map(said => said.contact_id))
  evidence.current_contacts.first_where(id => tied.has(id))
}
