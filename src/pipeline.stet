// Every deal that the user may see, and where each stands.
import server/backend { Now, User }
import ../share/expiry { Day }
import ../share/slips
import ../share/stages { Fact, Stage }
import ../share/standing { Evidence }
import ./access { DealFile }
import ./contacts { Contact }
import ./deals { Heading }
import ./state { State }

const warning_days = 14

// The day on which a deal will slip if nothing more is recorded, and the level that it will slip
// to.
pub data Forecast { day: Day, level: Size, is_soon: Bool, causes: List<Cause> }

// A fact behind a slip, and whom to ask about it again.
pub data Cause { fact: Fact, contact: Contact }

pub data Summary {
  heading: Heading,
  level: Size,
  missing: List<Fact>,  // what the next stage still needs
  level_had_nobody_left: Size,
  level_had_nothing_expired: Size,
  key_contact: Contact?,
  level_without_key_contact: Size,
  forecast: Forecast?,  // none once the deal is closed
}

// The playbook comes too, since a level means nothing beside a different one.
pub data Pipeline { playbook: List<Stage>, deals: List<Summary> }

// Whether all that the summary says about stages is what its deal's saved rows give on that day.
pub spec fn Summary.is_true_of(self, db: State, today: Day) -> Bool {
  id = @heading.id
  @level == db.level(id, :current, today)
    and @level_had_nobody_left == db.level(id, :past_and_present, today)
    and @level_had_nothing_expired == db.level(id, :current, expiry.first_day)
    and @has_the_worst_fall(db, today)
    and @lists_what_is_missing(db, today)
    and @foretells_the_slip(db, today)
}

// An open deal stays where it is until the day that's shown, or for good if none is, and then falls
// to the level that's shown.
spec fn Summary.foretells_the_slip(self, db: State, today: Day) -> Bool {
  id = @heading.id
  if db.deal(id)?.status != :open { return @forecast is none }

  stays = every day: Day {
    if day >= today and not (@forecast is some(slip) and slip.day <= day) {
      db.level(id, :current, day) == @level
    }
  }

  slip = @forecast else return stays
  stays
    and slip.day > today
    and slip.level == db.level(id, :current, slip.day)
    and slip.level < @level
    and slip.is_soon == (slip.day <= today + 14)
}

spec fn Summary.lists_what_is_missing(self, db: State, today: Day) -> Bool {
  next = db.playbook.get(@level) else return @missing.is_empty()
  every fact: Fact {
    @missing.has(fact)
      == (next.facts.has(fact) and not db.stands(@heading.id, fact, :current, today))
  }
}

// Nobody's leaving would drop the deal further than is shown, and the key contact's would drop it
// just that far.
spec fn Summary.has_the_worst_fall(self, db: State, today: Day) -> Bool {
  (id, landing) = (@heading.id, @level_without_key_contact)
  is_reached = match @key_contact {
    some(contact) => landing == db.level(id, :current_but(contact.id), today) and landing < @level
    none => landing == @level
  }

  is_reached and every leaver: Text { landing <= db.level(id, :current_but(leaver), today) }
}

export query list(user: User, db: State, now: Now) -> Pipeline {
  claim succeeds and result.playbook == db.playbook
  claim succeeds and every summary in result.deals {
    summary.is_true_of(db, db.today(now)) and access.may_see(db, user, summary.heading.id)
  }

  // No deal goes missing from the pipeline of someone who may see it.
  claim succeeds and every id: Text {
    if access.may_see(db, user, id) {
      any summary in result.deals { summary.heading.id == id }
    }
  }

  today = db.today(now)
  summaries = access.visible_deals(db, user).map(file => summarize(db, file, today))
  Pipeline { playbook: db.playbook, deals: summaries }
}

pub fn summarize(db: State, file: DealFile, today: Day) -> Summary {
  proved require file.is_from(db)
  claim succeeds and result.heading.id == file.id and result.is_true_of(db, today)

  evidence = file.evidence(db, today)
  everyone = contacts.ids_at(db, file.deal.customer_id)
  spec had_nobody_left = Evidence { ..evidence, current_contacts: everyone }
  proof state.evidence_agrees(db, file.id, :current, evidence)
  proof state.evidence_agrees(db, file.id, :past_and_present, had_nobody_left)
  proof state.evidence_agrees(db, file.id, :current, evidence.as_of(expiry.first_day))
  proof state.falls_agree(db, file.id, evidence)
  proof state.days_agree(db, file.id, evidence)

  stands = standing.assess(db.playbook, evidence, everyone)
  next_facts = db.playbook.get(stands.level)?.facts else []
  Summary {
    heading: deals.heading(db, file),
    level: stands.level,
    missing: next_facts.filter(fact => not evidence.confirms(fact)),
    level_had_nobody_left: stands.level_had_nobody_left,
    level_had_nothing_expired: stands.level_had_nothing_expired,
    key_contact: stands.key_contact_id.map(id => contacts.find(db, file, id)),
    level_without_key_contact: stands.level_without_key_contact,
    forecast: forecast(db, file, evidence),
  }
}

fn forecast(db: State, file: DealFile, evidence: Evidence) -> Forecast? {
  if file.deal.status is not :open { return none }

  slip = try slips.next(db.playbook, evidence)
  causes = slip.facts.map(fact => {
    id = slips.whom_to_ask(evidence, fact) else panic("a fact behind a slip stands until then")
    Cause { fact, contact: contacts.find(db, file, id) }
  })

  Forecast {
    day: slip.day,
    level: slip.to,
    is_soon: slip.day - evidence.today <= warning_days,
    causes,
  }
}
