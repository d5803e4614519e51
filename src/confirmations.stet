// Who at the customer confirmed which fact, and when.
import calls { Seen }
import time
import server/backend { Tx, User }
import server/private_rows { Private }
import ../share/entry_words
import ../share/stages { Fact }
import ../share/typed
import ./access { DealFile }
import ./contacts
import ./days
import ./history
import ./playbook
import ./state { Confirmation, Name, State }

pub type Note = state.Note

// allow(mass-assignment): the fact that's sent is only compared.
export mutation add(
  user: User,
  edit db: State,
  edit tx: Tx,
  deal_id: Text,
  seen: Seen<Fact>,
  contact_id: Text,
  day: time.Date,
  note: Note,
) {
  file = access.deal(db, user, deal_id, :confirm)
  fact = playbook.fact_with_id(db, seen.value.id)

  // What the buyer said doesn't depend on how long it will count.
  seen.check_unchanged(
    Fact { ..fact, lifetime: seen.value.lifetime },
    message: "That fact has been reworded. Check that it's what they said.",
  )
  days.check_is_past(day, tx.now)

  name = current_contacts_name(db, file, contact_id)
  if latest_day(file.confirmations(db), fact.id, contact_id) is some(latest) and day <= latest {
    fail calls.invalid(
      "{typed.shown(name)} already confirmed this on {days.name(latest)}. Choose a later day.",
      field: "day",
    )
  }

  confirmation = Confirmation {
    fact_id: fact.id,
    wording: fact.text,
    contact_id,
    contact_name: name,
    day,
    note,
  }

  before = history.mark(db, deal_id, db.today(tx.now))
  insert(edit db, (deal_id, tx.new_id()), confirmation)
  history.record(edit db, edit tx, :each([before]), "recorded that {name} confirmed “{fact.text}”")
}

// "Still holds": records a contact's word again on facts that they've already confirmed here.
// allow(mass-assignment): the facts that are sent are only compared.
export mutation renew(
  user: User,
  edit db: State,
  edit tx: Tx,
  deal_id: Text,
  contact_id: Text,
  ticked: Seen<List<Fact>>,
  day: time.Date,
  note: Note,
) {
  claim if fails { identical(db, old db) }
  claim identical(db, State { ..old db, confirmations: db.confirmations, history: db.history })

  // Nothing is recorded for another deal, another contact or an unticked fact, and nothing is lost.
  claim every key: (Text, Text) {
    identical(db.confirmations.row(key), (old db).confirmations.row(key))
      or (key.0 == deal_id
        and new_confirmation(old db, db, key) is some(added)
        and (added.contact_id, added.day, added.note) == (contact_id, day, note)
        and any fact in ticked.value { fact.id == added.fact_id })
  }

  claim if succeeds {
    ticked.value.size > 0 and every fact in ticked.value {
      any id: Text {
        new_confirmation(old db, db, (deal_id, id))?.fact_id == fact.id
      }
    }
  }

  // This deal's history gains one entry, and no other history gains any.
  claim if succeeds { history.has_gained_one_entry(old db, db, deal_id) }

  file = access.deal(db, user, deal_id, :confirm)
  name = current_contacts_name(db, file, contact_id)
  facts = in_playbook_order(db, ticked)
  if facts.is_empty() { fail calls.invalid("Tick at least one fact.") }
  days.check_is_past(day, tx.now)

  saved = file.confirmations(db)
  for fact in facts {
    latest = latest_day(saved, fact.id, contact_id) else fail calls.invalid(
      "{typed.shown(name)} has no confirmation of “{typed.shown(fact.text)}” on this deal."
    )
    if day <= latest {
      fail calls.invalid(
        "{typed.shown(name)} already confirmed “{typed.shown(fact.text)}” on {days.name(latest)}. Untick it, or choose a later day."
      )
    }
  }

  words = facts.map(fact => Confirmation {
    fact_id: fact.id,
    wording: fact.text,
    contact_id,
    contact_name: name,
    day,
    note,
  })

  before = history.mark(db, deal_id, db.today(tx.now))
  insert_all(edit db, edit tx, deal_id, words)
  history.record(edit db, edit tx, :each([before]), entry_words.still_holds(name, facts))

  // The store's rules need these spelled out.
  spec today = (old db).today(tx.now)
  proof state.untouched_deals_stay(old db, db, today)
  prove every id: Text { state.is_any_move_recorded(old db, db, id, today) }
  prove state.has_no_new_repeats(old db, db)
  prove every key: (Text, Text) {
    if new_confirmation(old db, db, key) is some(added) {
      added.contact_name == db.contacts.row((file.deal.customer_id, contact_id))?.name
        and any stage in db.playbook {
          any fact in stage.facts { fact.id == added.fact_id and fact.text == added.wording }
        }
    }
  }
}

spec fn new_confirmation(before: State, after: State, key: (Text, Text)) -> Confirmation? {
  if before.confirmations.row(key) is none { after.confirmation(key.0, key.1) } else { none }
}

fn current_contacts_name(db: State, file: DealFile, contact_id: Str) -> Name {
  contact = contacts.find(db, file, contact_id)
  name = contact.profile.name
  if contact.left_on is not none {
    fail calls.invalid("{typed.shown(name)} has left, so their word no longer counts.")
  }

  name
}

// The ticked facts, once each. As in `add`, their words have to be today's, but not their
// lifetimes.
fn in_playbook_order(db: State, ticked: Seen<List<Fact>>) -> List<Fact> {
  claim if succeeds {
    every fact in result {
      (any seen in ticked.value { seen.id == fact.id })
        and any stage in db.playbook { stage.facts.has(fact) }
    }
  }

  claim if succeeds {
    every seen in ticked.value {
      any fact in result { fact.id == seen.id }
    }
  }

  claim if succeeds { have_distinct_ids(result) }

  ticked.check_unchanged(
    ticked.value.map(seen => Fact {
      ..playbook.fact_with_id(db, seen.id),
      lifetime: seen.lifetime,
    }),
    message: "A ticked fact has been reworded. Check that it's what they said.",
  )

  all_facts = db.playbook.flat_map(stage => stage.facts)
  once_each(all_facts, ticked.value.map(seen => seen.id))
}

// The facts that have these ids.
fn once_each(facts: [Fact], ids: [Text]) -> List<Fact> {
  claim every fact in result { facts.has(fact) and ids.has(fact.id) }
  claim every fact in facts {
    if ids.has(fact.id) {
      any kept in result { kept.id == fact.id }
    }
  }

  claim have_distinct_ids(result)

  var left = Set.of(ids), found = List<Fact>()
  for done, fact in facts {
    invariant every kept in found {
      facts.has(kept) and ids.has(kept.id) and not left.has(kept.id)
    }

    invariant every id in left { ids.has(id) }
    invariant every id in ids {
      left.has(id) or any kept in found { kept.id == id }
    }

    invariant every i in 0..done { not left.has(facts[i].id) }

    if left.swap_remove(fact.id) { found.push(fact) }
  }

  found
}

spec fn have_distinct_ids(facts: [Fact]) -> Bool {
  every i in 0..facts.size {
    every j in 0..i { facts[i].id != facts[j].id }
  }
}

// The store's rule about asking again needs this spelled out.
fn insert(edit db: State, key: (Text, Text), confirmation: Confirmation) {
  proved require is_latest(db, key.0, confirmation)
  claim (old db).confirmations.row(key) is none and db.confirmation(key.0, key.1) == confirmation
  claim db.confirmations.differs_only_at((old db).confirmations, key)
  claim state.has_no_new_repeats(old db, db)

  db.confirmations.insert(key, Private(key.0, confirmation))
}

fn insert_all(edit db: State, edit tx: Tx, deal_id: Str, words: [Confirmation]) {
  proved require every word in words { is_latest(db, deal_id, word) }
  proved require every i in 0..words.size {
    every j in 0..i { words[i].fact_id != words[j].fact_id }
  }

  claim tx.user_id == old tx.user_id and tx.now == old tx.now
  claim has_gained_just(old db, db, deal_id, words)
  claim state.has_no_new_repeats(old db, db)

  for done, word in words {
    invariant has_gained_just(old db, db, deal_id, words[..done])
    invariant state.has_no_new_repeats(old db, db)
    invariant every i in done..words.size { is_latest(db, deal_id, words[i]) }

    insert(edit db, (deal_id, tx.new_id()), word)
  }
}

// Whether this is later than all of that contact's saved confirmations of that fact for the deal.
spec fn is_latest(db: State, deal_id: Str, word: Confirmation) -> Bool {
  every id: Text {
    if db.confirmation(deal_id, id) is some(it)
        and it.fact_id == word.fact_id
        and it.contact_id == word.contact_id {
      it.day < word.day
    }
  }
}

// Whether the deal has gained these confirmations, and all others are as they were.
spec fn has_gained_just(before: State, after: State, deal_id: Str, words: [Confirmation]) -> Bool {
  (every word in words {
    any id: Text { new_confirmation(before, after, (deal_id, id)) == word }
  })
    and every key: (Text, Text) {
      identical(after.confirmations.row(key), before.confirmations.row(key))
        or (key.0 == deal_id
          and new_confirmation(before, after, key) is some(added)
          and words.has(added))
    }
}

fn latest_day(saved: Map<Text, Confirmation>, fact_id: Str, contact_id: Str) -> time.Date? {
  claim every _, it in saved {
    if it.fact_id == fact_id and it.contact_id == contact_id {
      result is some(day) and it.day <= day
    }
  }

  theirs = saved.values().filter(it => it.fact_id == fact_id and it.contact_id == contact_id)
  theirs.map(it => it.day).max()
}

// A confirmation is never edited, so its id says all that the rep saw.
export mutation withdraw(user: User, edit db: State, edit tx: Tx, deal_id: Text, id: Text) {
  file = access.deal(db, user, deal_id, :confirm)
  saved = file.confirmations(db)
  Confirmation { contact_id, wording, .. } = saved.get(id) else return
  name = contacts.find(db, file, contact_id).profile.name

  before = history.mark(db, deal_id, db.today(tx.now))
  db.confirmations.remove((deal_id, id))
  history.record(edit db, edit tx, :each([before]), "withdrew {name}'s confirmation of “{wording}”")
}
