// Plays a whole team's stories against the server and the model. After each step, they have to
// agree on whether it was allowed, on what each person is shown, and on every history.
import calls { Edit, Seen }
import time
import server/scenarios { TestClient, move_clock }
import ../../share/stages { Lifetime }
import ../confirmations
import ../contacts
import ../customers
import ../deals { Details }
import ../dossier { Dossier }
import ../main { play }
import ../pipeline { Summary }
import ../playbook
import ../timeline
import ../helpers/accounts { invited }
import ../helpers/deal_calls { add_contact, leaving, rename_contact, renewing }
import ../helpers/playbook_calls { rename_stage, reword_fact }
import ./model {
  Days, DealStep, Model, Person, Pick, Shown, StageStep, Step, date_of, describe_forecast,
  describe_move, picked, ticked,
}

with scenarios

// `people` has each Person's client and id.
type Story { people: List<(TestClient, Text)>, model: Model = Model {}, deal_ids: List<Text> = [] }

// Ann and Bo share Acme, where Ann's deal is at the last of three stages and Bo's at the second.
// Bo's deal with Globex is at the first. The second and third stages will soon be lost to expiry.
const opening: List<Step> = [
  :add_stage(:meg), :add_stage(:meg), :add_stage(:meg),
  :open(:ann, 0), :open(:bo, 0), :open(:bo, 1),
  :on_deal(:its_rep, 0, :add_contact), :on_deal(:its_rep, 1, :add_contact),
  :on_deal(:its_rep, 2, :add_contact),
  :on_deal(:its_rep, 0, :confirm(0, 0, 1)), :on_deal(:its_rep, 0, :confirm(1, 0, 1)),
  :on_deal(:its_rep, 0, :confirm(0, 1, 1)), :on_deal(:its_rep, 0, :confirm(1, 2, 1)),
  :on_deal(:its_rep, 1, :confirm(1, 0, 1)), :on_deal(:its_rep, 1, :confirm(0, 1, 1)),
  :on_deal(:its_rep, 2, :confirm(0, 0, 1)),
  :on_stage(:meg, 1, :set_lifetime(5)), :on_stage(:meg, 2, :set_lifetime(3)),
]

fn begin_story() -> Story {
  var story = Story { people: [invited("ann"), invited("bo"), invited("meg", :manager)] }
  for step in opening { expect story.take_step(step) }
  story
}

// A step can't pick from an empty list, and a story ends before its people's sessions do.
fn Story.can_try(self, step: Step) -> Bool {
  if step is :wait(days) { return @model.today + days < 30 }
  :on_deal(_, pick, change) =
    step else return step is not :on_stage(_, _, _) or @model.playbook.size > 0
  match change {
    :confirm(_, _, _) => @model.playbook.size > 0
    :still_holds(_, _, _) | :withdraw(_) => @model.deals[picked(@model.deals, pick)].words.size > 0
    else => true
  }
}

// Returns whether the step was allowed.
fn Story.take_step(edit self, step: Step) -> Bool {
  var is_accepted = true
  @send(step) catch e {
    // Any other kind would mean that the mutation had left it to the store's rules, or panicked.
    expect e.kind is :invalid | :forbidden | :not_found
    is_accepted = false
  }

  is_allowed = @model.take_step(step)
  expect is_accepted == is_allowed
  is_allowed
}

fn Story.send(edit self, step: Step) {
  if step is :wait(days) { return move_clock(24h * days) }

  (client, name) = (copy @people[Int(@model.actor(step))].0, @model.new_name())
  match step {
    :wait(_) => never
    :open(_, pick) => {
      customer = @model.customers[picked(@model.customers, pick)]
      @deal_ids.push(client.send(Server.deals.open(customer.name, name, 100)))
    }
    :on_deal(_, pick, change) => @change_deal(client, @dossier(picked(@deal_ids, pick)), change)
    :add_stage(_) => client.send(Server.playbook.add_stage(name, name))
    :on_stage(_, pick, change) => change_stage(client, pick, change, name)
  }
}

fn Story.dossier(self, index: Int) -> Dossier {
  @people[Int(Person.meg)].0.send(Server.dossier.of_deal(@deal_ids[index]))
}

fn Story.change_deal(self, client: TestClient, deal: Dossier, change: DealStep) {
  (heading, name) = (deal.summary.heading, @model.new_name())
  (id, seen) = (heading.id, Seen.of(heading))
  match change {
    :confirm(buyer, fact, ago) => {
      facts = deal.playbook.flat_map(stage => stage.facts)
      contact = deal.contacts[picked(deal.contacts, buyer)]
      (said, day) = (Seen.of(facts[picked(facts, fact)]), date_of(@model.today - ago))
      client.send(Server.confirmations.add(id, said, contact.id, day, ""))
    }
    :still_holds(word, ticks, ago) => {
      contact = deal.confirmations[picked(deal.confirmations, word)].contact
      theirs = deal.confirmations.filter(it => it.contact == contact).map(it => it.fact_id)
      listed = deal.playbook.flat_map(stage => stage.facts).filter(fact => theirs.has(fact.id))
      client.send(renewing(id, contact, ticked(listed, ticks), date_of(@model.today - ago)))
    }
    :withdraw(word) => {
      confirmation = deal.confirmations[picked(deal.confirmations, word)]
      client.send(Server.confirmations.withdraw(id, confirmation.id))
    }
    :mark_left_or_back(buyer) => {
      contact = deal.contacts[picked(deal.contacts, buyer)]
      returning = Server.contacts.mark_present(id, Seen.of(contact))
      client.send(if contact.left_on is none { leaving(id, contact) } else { returning })
    }
    :add_contact => _ = add_contact(client, id, name)
    :rename_contact(buyer) => {
      contact = deal.contacts[picked(deal.contacts, buyer)]
      _ = rename_contact(client, id, contact, name)
    }
    :rename_customer =>
      _ = client.send(Server.customers.rename(id, Edit.of(heading.customer, name)))
    :raise_value => {
      raised = Details { ..heading.details, value: heading.details.value + 1 }
      _ = client.send(Server.deals.update(id, Edit.of(heading.details, raised)))
    }
    :hand_to(rep) => client.send(Server.deals.hand_over(seen, @people[Int(rep)].1))
    :win => client.send(Server.deals.close(seen, :won))
    :lose => client.send(Server.deals.close(seen, :lost))
    :reopen => client.send(Server.deals.reopen(seen))
  }
}

fn change_stage(client: TestClient, pick: Pick, change: StageStep, name: Str) {
  stages = client.send(Server.playbook.list())
  stage = stages[picked(stages, pick)]
  fact = stage.facts[0]
  match change {
    :add_fact => client.send(Server.playbook.add_fact(stage.id, name))
    :reword_fact => reword_fact(client, fact, name)
    :set_lifetime(days) => {
      lifetime = Edit.of(fact.lifetime, days.map(it => Lifetime(it)))
      _ = client.send(Server.playbook.set_lifetime(fact.id, lifetime))
    }
    :remove_fact => client.send(Server.playbook.remove_fact(Seen.of(fact)))
    :rename => rename_stage(client, stage, name)
    :move_before(next) =>
      client.send(Server.playbook.move_stage(stage.id, stages[picked(stages, next)].id))
    :move_last => client.send(Server.playbook.move_stage(stage.id, none))
    :remove => client.send(Server.playbook.remove_stage(Seen.of(stage)))
  }
}

fn Story.expect_agreement(self) {
  for person in Person.all {
    listed = @people[Int(person)].0.send(Server.pipeline.list())
    theirs = @model.deals.filter(deal => deal.rep == person or person is :meg)
    expect listed.deals.map(in_models_terms) == theirs.map(deal => @model.shown(deal))
    expect listed.playbook.map(it => (Text(it.name), it.facts.map(fact => Text(fact.text))))
      == @model.playbook.map(it => (it.name, it.facts.map(fact => fact.text)))
  }

  changes = @people[Int(Person.ann)].0.send(Server.playbook.changes())
  expect changes.reversed().map(it => Text("{entry_line(it)} {it.action}"))
    == @model.playbook_history

  for index, deal in @model.deals {
    Dossier { summary, confirmations, history, .. } = @dossier(index)
    expect in_models_terms(summary) == @model.shown(deal)
    expect confirmations.map(it => (Text(it.contact.profile.name), it.former_name, it.wording))
      == deal.words.map(word => @model.testimony(deal, word))
    expect history.reversed().map(entry_line) == deal.history
  }
}

fn in_models_terms(summary: Summary) -> Shown {
  heading = summary.heading
  Shown {
    heading: "{heading.customer}, ${heading.details.value}, {heading.rep}, {heading.status.name}",
    level: summary.level,
    missing: summary.missing.map(fact => Text(fact.text)),
    level_had_nobody_left: summary.level_had_nobody_left,
    level_had_nothing_expired: summary.level_had_nothing_expired,
    key_contact: summary.key_contact.map(contact => Text(contact.profile.name)),
    level_without_key_contact: summary.level_without_key_contact,
    forecast: summary.forecast.map(slip => {
      causes = slip.causes.map(it => (Text(it.fact.text), Text(it.contact.profile.name)))
      describe_forecast(time.Date.from_day_number(slip.day), slip.level, causes)
    }),
  }
}

fn entry_line(entry: timeline.Entry) -> Text {
  signature: Text = match entry.actor {
    some(actor) => "{actor.name} ({actor.address})"
    none => "{entry.at} {entry.action}"
  }

  move = entry.move else return signature
  signature + describe_move(move.from, move.to, move.is_slip)
}

// If steps were drawn evenly, few would be on a deal, and most on the playbook would be refused.
data Round {
  on_deals: [(model.Actor, Pick, DealStep); 3],
  by_manager: (Pick, StageStep)?,
  new_lifetime: (Pick, Days)?,
  pause: Days?,
  any_step: Step,
}

type Rounds = List<Round> where 3 <= it.size <= 6

fn Round.steps(self) -> List<Step> {
  var steps = @on_deals.map(((actor, deal, change)) => Step.on_deal(actor, deal, change))
  if @by_manager is some((stage, change)) { steps.push(:on_stage(:meg, stage, change)) }
  if @new_lifetime is some((stage, days)) {
    steps.push(:on_stage(:meg, stage, :set_lifetime(days)))
  }

  if @pause is some(days) { steps.push(:wait(days)) }
  steps + [@any_step]
}

test "whatever a team does, the server agrees with the model" (rounds: Rounds) {
  set_time_limit(5m)
  play(() => {
    var story = begin_story()
    for step in rounds.flat_map(round => round.steps()) {
      if not story.can_try(step) { continue }
      _ = story.take_step(step)
      story.expect_agreement()
    }
  })
}

// A model and a server that both refused too much would agree, so each of these has to go through.
const full_story: List<Step> = [
  :wait(4),
  :on_deal(:its_rep, 0, :still_holds(0, [true, true, true], 1)),
  :on_deal(:its_rep, 1, :still_holds(1, [true, false, false], 0)),
  :on_deal(:its_rep, 0, :confirm(0, 1, 0)),
  :on_deal(:its_rep, 0, :confirm(1, 2, 3)),
  :on_deal(:its_rep, 0, :confirm(1, 2, 2)),
  :on_stage(:meg, 1, :set_lifetime(none)),
  :on_deal(:its_rep, 0, :win),
  :wait(1),
  :on_deal(:its_rep, 1, :mark_left_or_back(0)),
  :on_deal(:its_rep, 1, :rename_contact(0)),
  :on_stage(:meg, 2, :move_before(0)),
  :on_deal(:named(:meg), 0, :reopen),
  :on_deal(:named(:meg), 0, :hand_to(:bo)),
  :on_stage(:meg, 2, :reword_fact),
  :on_deal(:named(:bo), 0, :confirm(1, 2, 1)),
  :on_stage(:meg, 0, :move_last),
  :on_deal(:named(:meg), 1, :mark_left_or_back(0)),
  :on_stage(:meg, 1, :rename),
  :on_stage(:meg, 1, :add_fact),
  :on_deal(:its_rep, 1, :confirm(0, 2, 1)),
  :on_deal(:named(:bo), 0, :withdraw(0)),
  :on_stage(:meg, 1, :remove_fact),
  :on_deal(:its_rep, 2, :rename_customer),
  :open(:meg, 1),
  :on_deal(:named(:meg), 3, :confirm(0, 0, 1)),
  :on_deal(:named(:meg), 2, :raise_value),
  :on_deal(:its_rep, 2, :lose),
  :on_stage(:meg, 0, :remove),
  :on_stage(:meg, 0, :remove),
  :add_stage(:meg),
]

test "a story with every kind of step goes through, and agrees with the model" {
  play(() => {
    var story = begin_story()
    for step in full_story {
      expect story.take_step(step)
      story.expect_agreement()
    }
  })
}
