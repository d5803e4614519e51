// Reads a deal's evidence from the store. The spec functions say what the saved rows mean, apart
// from the code that gathers them, and the server's claims about stages are in their terms.
part of state

// ## What the rows mean

pub spec fn State.deal(self, id: Str) -> Deal? { deal_in(@deals.row(id)) }

// Whether this person is at that customer, and hasn't left.
pub spec fn State.is_current(self, customer_id: Str, contact_id: Str) -> Bool {
  @contacts.row((customer_id, contact_id)) is some(contact) and contact.left_on is none
}

pub spec fn State.confirmation(self, deal_id: Str, id: Str) -> Confirmation? {
  stored = try @confirmations.row((deal_id, id))
  stored.read(private_rows.read_as(deal_id))
}

pub spec fn State.entry(self, deal_id: Str, id: Str) -> Entry? {
  stored = try @history.row((deal_id, id))
  stored.read(private_rows.read_as(deal_id))
}

spec fn slip_in(saved: SlipTable, key: (Text, Day)) -> SlipEntry? {
  stored = try saved.row(key)
  stored.read(private_rows.read_as(key.0))
}

// Whether the deal has a saved confirmation of that fact by that contact on that day.
pub spec fn State.was_said(self, deal_id: Str, said: Statement) -> Bool {
  any id: Text {
    @confirmation(deal_id, id) is some(saved)
      and saved.fact_id == said.fact_id
      and saved.contact_id == said.contact_id
      and saved.day.day_number() == said.day
  }
}

// Whether the deal has another confirmation of that fact by that contact, which is at least as
// recent.
pub spec fn State.is_repeat(self, deal_id: Str, id: Str) -> Bool {
  @confirmation(deal_id, id) is some(this) and any other: Text {
    other != id
      and @confirmation(deal_id, other) is some(that)
      and that.fact_id == this.fact_id
      and that.contact_id == this.contact_id
      and that.day >= this.day
  }
}

// Whose word counts. It's really the current contacts', and the other two are suppositions.
pub type Witnesses = current | current_but(Text) | past_and_present

pub spec fn State.counts(self, customer_id: Str, contact_id: Str, witnesses: Witnesses) -> Bool {
  match witnesses {
    :current => @is_current(customer_id, contact_id)
    :current_but(leaver) => @is_current(customer_id, contact_id) and contact_id != leaver
    :past_and_present => @contacts.row((customer_id, contact_id)) is not none
  }
}

// Whether one of the witnesses at the deal's own customer has confirmed this fact for it, and their
// word hasn't expired.
pub spec fn State.stands(self, deal_id: Str, fact: Fact, witnesses: Witnesses, today: Day) -> Bool {
  deal = @deal(deal_id) else return false
  any id: Text {
    @confirmation(deal_id, id) is some(saved)
      and saved.fact_id == fact.id
      and @counts(deal.customer_id, saved.contact_id, witnesses)
      and not (fact.lifetime is some(lifetime) and saved.day.day_number() + lifetime <= today)
  }
}

pub spec fn State.is_met(
  self,
  deal_id: Str,
  stage: Stage,
  witnesses: Witnesses,
  today: Day,
) -> Bool {
  every fact in stage.facts { @stands(deal_id, fact, witnesses, today) }
}

// How many stages the saved rows give this deal on that day. Only these four fields have a say,
// and naming them shows a proof at once that a change to any other moves no deal.
pub spec fn State.level(self, deal_id: Str, witnesses: Witnesses, today: Day) -> Int {
  rows = State {
    playbook: @playbook,
    contacts: @contacts,
    deals: @deals,
    confirmations: @confirmations,
  }

  rows.stages_met(deal_id, witnesses, today)
}

spec fn State.stages_met(self, deal_id: Str, witnesses: Witnesses, today: Day) -> Int {
  opaque

  claim 0 <= result <= @playbook.size
  claim every i in 0..result { @is_met(deal_id, @playbook[i], witnesses, today) }
  claim result == @playbook.size or not @is_met(deal_id, @playbook[result], witnesses, today)

  @playbook.find_where(stage => not @is_met(deal_id, stage, witnesses, today)) else @playbook.size
}

// The furthest stage that the deal has reached.
pub spec fn State.stage(self, deal_id: Str, today: Day) -> Stage? {
  @playbook.get(@level(deal_id, :current, today) - 1)
}

pub spec fn State.is_at_last_stage(self, deal_id: Str, today: Day) -> Bool {
  @playbook.size > 0 and @level(deal_id, :current, today) == @playbook.size
}

pub spec fn State.stage_name(self, deal_id: Str, today: Day) -> Text {
  if @stage(deal_id, today) is some(stage) { stage.name } else { "Unconfirmed" }
}

// Whether `evidence` has just those witnesses, and just the deal's saved confirmations.
pub spec fn State.is_evidence(
  self,
  deal_id: Str,
  witnesses: Witnesses,
  evidence: Evidence,
) -> Bool {
  deal = @deal(deal_id) else return false
  (every id: Text {
    evidence.current_contacts.has(id) == @counts(deal.customer_id, id, witnesses)
  }) and every said: Statement { evidence.statements.has(said) == @was_said(deal_id, said) }
}

// share/standing.stet gets from a deal's evidence just what its saved rows give.
pub proof fn evidence_agrees(db: State, deal_id: Str, witnesses: Witnesses, evidence: Evidence) {
  require db.is_evidence(deal_id, witnesses, evidence)
  claim every fact: Fact {
    evidence.confirms(fact) == db.stands(deal_id, fact, witnesses, evidence.today)
  }

  claim every stage in db.playbook {
    standing.is_fully_confirmed(stage, evidence)
      == db.is_met(deal_id, stage, witnesses, evidence.today)
  }

  claim standing.level(db.playbook, evidence) == db.level(deal_id, witnesses, evidence.today)

  prove every id: Text {
    if db.confirmation(deal_id, id) is some(saved) {
      evidence.statements.has(Statement {
        fact_id: saved.fact_id,
        contact_id: saved.contact_id,
        day: saved.day.day_number(),
      })
    }
  }
}

// The same goes for the deal on any other day.
pub proof fn days_agree(db: State, deal_id: Str, evidence: Evidence) {
  require db.is_evidence(deal_id, :current, evidence)
  claim every day: Day {
    standing.level(db.playbook, evidence.as_of(day)) == db.level(deal_id, :current, day)
  } by {
    evidence_agrees(db, deal_id, :current, evidence.as_of(day))
  }
}

// And for the deal as it would be without any one person.
pub proof fn falls_agree(db: State, deal_id: Str, evidence: Evidence) {
  require db.is_evidence(deal_id, :current, evidence)
  claim every leaver: Text {
    standing.level_without(db.playbook, evidence, leaver)
      == db.level(deal_id, :current_but(leaver), evidence.today)
  } by {
    evidence_agrees(db, deal_id, :current_but(leaver), evidence.without(leaver))
  }

  claim every leaver: Text {
    if not evidence.current_contacts.has(leaver) {
      standing.level(db.playbook, evidence)
        == db.level(deal_id, :current_but(leaver), evidence.today)
    }
  }
}

// ## Reading them

// The confirmations of the deal that `reader` is for, by id.
pub fn State.confirmations_for(self, reader: Reader) -> Map<Text, Confirmation> {
  claim every id: Text { result.get(id) == @confirmation(reader.owner, id) }

  var found = Map<Text, Confirmation>()
  rows = @confirmations.all().under(reader.owner).to_list()
  prove every (key, _) in rows { key.0 == reader.owner }
  prove every id: Text {
    if @confirmations.row((reader.owner, id)) is not none {
      rows.map(row => row.0).has((reader.owner, id))
    }
  }

  for done, (key, stored) in rows {
    invariant every id, saved in found { @confirmation(reader.owner, id) == saved }
    invariant every i in 0..done { found.has(rows[i].0.1) }

    found[key.1] = stored.read(reader) else panic("a confirmation's owner is the deal it's under")
  }

  found
}

pub fn State.evidence_for(self, deal: Deal, reader: Reader, today: Day) -> Evidence {
  claim result.today == today

  // No current contact or saved confirmation is left out, and none is made up.
  claim every id: Text {
    result.current_contacts.has(id) == @is_current(deal.customer_id, id)
  }

  claim every said: Statement { result.statements.has(said) == @was_said(reader.owner, said) }

  Evidence {
    current_contacts: @current_contacts(deal.customer_id),
    statements: @statements_for(reader),
    today,
  }
}

fn State.current_contacts(self, customer_id: Str) -> List<Text> {
  claim every id: Text { result.has(id) == @is_current(customer_id, id) }

  everyone = @contacts.all().under(customer_id).to_list()
  prove every (key, _) in everyone { key.0 == customer_id }
  prove every id: Text {
    if @contacts.row((customer_id, id)) is not none {
      everyone.map(row => row.0).has((customer_id, id))
    }
  }

  var found = List<Text>()
  for done, (key, contact) in everyone {
    // Nobody has been made up so far, and nobody left out.
    invariant every id in found { @is_current(customer_id, id) }
    invariant every i in 0..done {
      if everyone[i].1.left_on is none { found.has(everyone[i].0.1) }
    }

    if contact.left_on is none { found.push(key.1) }
  }

  found
}

fn State.statements_for(self, reader: Reader) -> List<Statement> {
  claim every said: Statement { result.has(said) == @was_said(reader.owner, said) }

  saved = @confirmations_for(reader)
  saved.values().map(it => Statement {
    fact_id: it.fact_id,
    contact_id: it.contact_id,
    day: it.day.day_number(),
  })
}
