// The stages and their facts. Everyone reads them, and managers change them.
import calls { Edit, Seen }
import server/backend { Request, Staff, Tx, User }
import ../share/stages { Fact, FactText, Lifetime, Stage, StageName }
import ./history
import ./naming
import ./state { database, PlaybookEntry, State }
import ./timeline { Entry }

// A board with more columns than this can't be read.
const max_stages = 10

export query list(_user: User, db: State) -> List<Stage> { db.playbook }

export query changes(request: Request, _user: User) -> List<Entry> {
  accounts = database.members()
  database.read(request, db => timeline.of_playbook(db, accounts))
}

// Adds an entry to the playbook's own history. `action` follows the user's name, and is worded as
// share/entry_words.stet says.
fn add_playbook_entry(edit db: State, edit tx: Tx, action: Str) {
  db.playbook_history.insert(tx.new_id(), PlaybookEntry { at: tx.now, user_id: tx.user_id, action })
}

// ## Stages

export mutation add_stage(
  _: Staff,
  edit db: State,
  edit tx: Tx,
  name: StageName,
  first_fact: FactText,
) {
  if db.playbook.size >= max_stages {
    fail calls.invalid("A playbook can have up to {max_stages} stages.")
  }

  stage = Stage { id: tx.new_id(), name, facts: [Fact { id: tx.new_id(), text: first_fact }] }
  check_name_is_free(db.playbook, stage.id, name)

  // No deal has confirmed a new fact, but a proof can't know that its id has never been used.
  marks = history.mark_open_deals(db, db.today(tx.now))
  db.playbook.push(stage)
  add_playbook_entry(edit db, edit tx, "added the stage {name}, which requires “{first_fact}”")
  history.record(edit db, edit tx, :moved(marks), "added the stage {name}")
}

export mutation rename_stage(
  _: Staff,
  edit db: State,
  edit tx: Tx,
  id: Text,
  name: Edit<StageName>,
) -> StageName {
  index = find_stage(db.playbook, id)
  old_name = db.playbook[index].name
  new_name = name.over(old_name)
  check_name_is_free(db.playbook, id, new_name)
  if new_name == old_name { return new_name }

  db.playbook[index].name = new_name
  add_playbook_entry(edit db, edit tx, "renamed the stage {old_name} to {new_name}")
  new_name
}

// Puts a stage just before another, or last.
export mutation move_stage(_: Staff, edit db: State, edit tx: Tx, id: Text, before: Text?) {
  if before == id { return }
  var reordered = db.playbook
  stage = reordered.remove(find_stage(reordered, id))
  index = if before is some(next) { find_stage(reordered, next) } else { reordered.size }
  place: Text = if reordered.get(index) is some(next) {
    "just before {next.name}"
  } else {
    "the end"
  }

  reordered.insert(index, stage)
  if reordered == db.playbook { return }

  marks = history.mark_open_deals(db, db.today(tx.now))
  db.playbook = reordered
  add_playbook_entry(edit db, edit tx, "moved the stage {stage.name} to {place}")
  history.record(edit db, edit tx, :moved(marks), "reordered the stages")
}

// allow(mass-assignment): the stage that's sent is only compared.
export mutation remove_stage(_: Staff, edit db: State, edit tx: Tx, seen: Seen<Stage>) {
  index = find_stage(db.playbook, seen.value.id)
  seen.check_unchanged(db.playbook[index])
  marks = history.mark_open_deals(db, db.today(tx.now))
  removed = db.playbook.remove(index)
  add_playbook_entry(edit db, edit tx, "removed the stage {removed.name}")
  history.record(edit db, edit tx, :moved(marks), "removed the stage {removed.name}")
}

fn find_stage(playbook: [Stage], id: Str) -> Size {
  playbook.find_where(stage => stage.id == id)
    else fail calls.not_found("That stage has been removed.")
}

fn check_name_is_free(playbook: [Stage], id: Str, name: Str) {
  naming.check_is_readable(name)
  key = naming.key(name)
  if key == "unconfirmed" or key == "won" or key == "lost" {
    fail calls.invalid("That name is kept for deals that aren't at a stage. Choose another.")
  }

  if playbook.any(stage => stage.id != id and naming.key(stage.name) == key) {
    fail calls.invalid("Another stage has that name.")
  }
}

// ## Facts

export mutation add_fact(_: Staff, edit db: State, edit tx: Tx, stage_id: Text, text: FactText) {
  index = find_stage(db.playbook, stage_id)
  marks = history.mark_open_deals(db, db.today(tx.now))
  db.playbook[index].facts.push(Fact { id: tx.new_id(), text })
  add_playbook_entry(edit db, edit tx, "added “{text}” to {db.playbook[index].name}")
  history.record(edit db, edit tx, :moved(marks), "added “{text}” to the playbook")
}

export mutation reword_fact(
  _: Staff,
  edit db: State,
  edit tx: Tx,
  id: Text,
  text: Edit<FactText>,
) -> FactText {
  (stage, fact) = find_fact(db.playbook, id)
  old_text = db.playbook[stage].facts[fact].text
  new_text = text.over(old_text)
  if new_text == old_text { return new_text }

  db.playbook[stage].facts[fact].text = new_text
  add_playbook_entry(
    edit db,
    edit tx,
    "reworded “{old_text}” to “{new_text}”, in {db.playbook[stage].name}",
  )
  new_text
}

export mutation set_lifetime(
  _: Staff,
  edit db: State,
  edit tx: Tx,
  id: Text,
  lifetime: Edit<Lifetime?>,
) -> Lifetime? {
  (stage, index) = find_fact(db.playbook, id)
  fact = copy db.playbook[stage].facts[index]
  new_lifetime = lifetime.over(fact.lifetime)
  if new_lifetime == fact.lifetime { return new_lifetime }

  (from, to) = (lifetime_name(fact.lifetime), lifetime_name(new_lifetime))
  action: Text = "changed the lifetime of “{fact.text}” from {from} to {to}"
  marks = history.mark_open_deals(db, db.today(tx.now))
  db.playbook[stage].facts[index].lifetime = new_lifetime
  add_playbook_entry(edit db, edit tx, "{action}, in {db.playbook[stage].name}")
  history.record(edit db, edit tx, :moved(marks), action)
  new_lifetime
}

fn lifetime_name(lifetime: Lifetime?) -> Text {
  if lifetime is some(count) { count.with_noun("day", "days") } else { "none" }
}

// allow(mass-assignment): the fact that's sent is only compared.
export mutation remove_fact(_: Staff, edit db: State, edit tx: Tx, seen: Seen<Fact>) {
  (stage, fact) = find_fact(db.playbook, seen.value.id)
  seen.check_unchanged(db.playbook[stage].facts[fact])
  if db.playbook[stage].facts.size == 1 {
    fail calls.invalid("A stage needs at least one fact. Add another first, or remove the stage.")
  }

  marks = history.mark_open_deals(db, db.today(tx.now))
  removed = db.playbook[stage].facts.remove(fact)
  add_playbook_entry(edit db, edit tx, "removed “{removed.text}” from {db.playbook[stage].name}")
  history.record(edit db, edit tx, :moved(marks), "removed “{removed.text}” from the playbook")
}

pub fn fact_with_id(db: State, id: Str) -> Fact {
  claim if succeeds {
    result.id == id and any stage in db.playbook { stage.facts.has(result) }
  }

  (stage, fact) = find_fact(db.playbook, id)
  db.playbook[stage].facts[fact]
}

// Returns the position of the fact's stage, and of the fact within it.
fn find_fact(playbook: [Stage], id: Str) -> (Size, Size) {
  for stage_index, stage in playbook {
    if stage.facts.find_where(fact => fact.id == id) is some(index) { return (stage_index, index) }
  }

  fail calls.not_found("That fact is no longer in the playbook.")
}

// ## A place to start

const suggested: List<(StageName, List<FactText>)> = [
  ("Qualified", ["They agree that they have the need", "Someone there owns the problem"]),
  ("Funded", ["A budget is set aside", "We know who signs"]),
  ("Chosen", ["Our product does what they need", "We're their first choice"]),
  ("Committed", ["The price and terms are agreed", "A signing date is set"]),
]

export mutation use_suggested(_: Staff, edit db: State, edit tx: Tx) {
  if not db.playbook.is_empty() { fail calls.invalid("The playbook already has stages.") }

  marks = history.mark_open_deals(db, db.today(tx.now))
  for (name, texts) in suggested {
    facts = texts.map(text => Fact { id: tx.new_id(), text })
    db.playbook.push(Stage { id: tx.new_id(), name, facts })
  }

  add_playbook_entry(edit db, edit tx, "added the suggested stages")
  history.record(edit db, edit tx, :moved(marks), "added the suggested stages")
}
