// Who at the customer confirmed which fact, and when.
import calls { Seen }
import time
import server/backend { Tx, User }
import server/private_rows { Private }
import ../share/stages { Fact }
import ./access { DealFile }
import ./contacts
import ./days
import ./history
import ./playbook
import ./state { Confirmation, Name, State }

pub type Note = state.Note

// allow(mass-assignment): the fact that's sent is only compared.
export mutation add(
  user: User,
  edit db: State,
  edit tx: Tx,
  deal_id: Text,
  seen: Seen<Fact>,
  contact_id: Text,
  day: time.Date,
  note: Note,
) {
  file = access.deal(db, user, deal_id, :confirm)
  fact = playbook.fact_with_id(db, seen.value.id)

  // What the buyer said doesn't depend on how long it will count.
  seen.check_unchanged(
    Fact { ..fact, lifetime: seen.value.lifetime },
    message: "That fact has been reworded. Check that it's what they said.",
  )
  days.check_is_past(day, tx.now)

  name = current_contacts_name(db, file, contact_id)
  if latest_day(file.confirmations(db), fact.id, contact_id) is some(latest) and day <= latest {
    fail calls.invalid(
      "{name} already confirmed this on {days.name(latest)}. Choose a later day.",
      field: "day",
    )
  }

  confirmation = Confirmation {
    fact_id: fact.id,
    wording: fact.text,
    contact_id,
    contact_name: name,
    day,
    note,
  }

  before = history.mark(db, deal_id, db.today(tx.now))
  insert(edit db, (deal_id, tx.new_id()), confirmation)
  history.record(edit db, edit tx, [before], "recorded that {name} confirmed “{fact.text}”")
}

// "Still holds": records a contact's word again on facts that they've already confirmed here.
// allow(mass-assignment): the facts that are sent are only compared.
export mutation renew(
  user: User,
  edit db: State,
  edit tx: Tx,
  deal_id: Text,
  contact_id: Text,
  ticked: Seen<List<Fact>>,
  day: time.Date,
  note: Note,
) {
  file = access.deal(db, user, deal_id, :confirm)
  name = current_contacts_name(db, file, contact_id)
  facts = in_playbook_order(db, ticked)
  if facts.is_empty() { fail calls.invalid("Tick at least one fact.") }
  days.check_is_past(day, tx.now)

  saved = file.confirmations(db)
  for fact in facts {
    latest = latest_day(saved, fact.id, contact_id)
      else fail calls.invalid("{name} has no confirmation of “{fact.text}” on this deal.")
    if day <= latest {
      fail calls.invalid(
        "{name} already confirmed “{fact.text}” on {days.name(latest)}. Untick it, or choose a later day."
      )
    }
  }

  before = history.mark(db, deal_id, db.today(tx.now))
  for fact in facts {
    confirmation = Confirmation {
      fact_id: fact.id,
      wording: fact.text,
      contact_id,
      contact_name: name,
      day,
      note,
    }

    insert(edit db, (deal_id, tx.new_id()), confirmation)
  }

  action: Text = "recorded that {name}'s word still holds on {in_words(facts)}"
  history.record(edit db, edit tx, [before], action)
}

fn current_contacts_name(db: State, file: DealFile, contact_id: Str) -> Name {
  contact = contacts.find(db, file, contact_id)
  name = contact.profile.name
  if contact.left_on is not none {
    fail calls.invalid("{name} has left, so their word no longer counts.")
  }

  name
}

// The ticked facts, once each. As in `add`, their words have to be today's, but not their
// lifetimes.
fn in_playbook_order(db: State, ticked: Seen<List<Fact>>) -> List<Fact> {
  ticked.check_unchanged(
    ticked.value.map(seen => Fact {
      ..playbook.fact_with_id(db, seen.id),
      lifetime: seen.lifetime,
    }),
    message: "A ticked fact has been reworded. Check that it's what they said.",
  )

  ids = Set.of(ticked.value.map(seen => seen.id))
  db.playbook.flat_map(stage => stage.facts).filter(fact => ids.has(fact.id))
}

// As in: “A”, “B” and “C”
fn in_words(facts: [Fact]) -> Text {
  var quoted = facts.map(fact => Text("“{fact.text}”"))
  last = quoted.pop() else panic("a call has at least one fact")
  if quoted.is_empty() { last } else { "{quoted.join(", ")} and {last}" }
}

// The store's rule about asking again needs this spelled out.
fn insert(edit db: State, key: (Text, Text), confirmation: Confirmation) {
  proved require every id: Text {
    if db.confirmation(key.0, id) is some(it)
        and it.fact_id == confirmation.fact_id
        and it.contact_id == confirmation.contact_id {
      it.day < confirmation.day
    }
  }

  claim (old db).confirmations.row(key) is none and db.confirmation(key.0, key.1) == confirmation
  claim db.confirmations.differs_only_at((old db).confirmations, key)
  claim state.has_no_new_repeats(old db, db)

  db.confirmations.insert(key, Private(key.0, confirmation))
}

fn latest_day(saved: Map<Text, Confirmation>, fact_id: Str, contact_id: Str) -> time.Date? {
  claim every _, it in saved {
    if it.fact_id == fact_id and it.contact_id == contact_id {
      result is some(day) and it.day <= day
    }
  }

  theirs = saved.values().filter(it => it.fact_id == fact_id and it.contact_id == contact_id)
  theirs.map(it => it.day).max()
}

// A confirmation is never edited, so its id says all that the rep saw.
export mutation withdraw(user: User, edit db: State, edit tx: Tx, deal_id: Text, id: Text) {
  file = access.deal(db, user, deal_id, :confirm)
  saved = file.confirmations(db)
  Confirmation { contact_id, wording, .. } = saved.get(id) else return
  name = contacts.find(db, file, contact_id).profile.name

  before = history.mark(db, deal_id, db.today(tx.now))
  db.confirmations.remove((deal_id, id))
  history.record(edit db, edit tx, [before], "withdrew {name}'s confirmation of “{wording}”")
}
