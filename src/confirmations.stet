// Who at the customer confirmed which fact, and when.
import calls { Seen }
import time
import server/backend { Tx, User }
import server/private_rows { Private }
import ../share/entry_words
import ../share/stages { Fact }
import ../share/typed
import ./access { DealFile }
import ./contacts
import ./days
import ./history
import ./playbook
import ./state { Confirmation, Name, State }

pub type Note = state.Note

// allow(mass-assignment): the fact that's sent is only compared.
export mutation add(
  user: User,
  edit db: State,
  edit tx: Tx,
  deal_id: Text,
  seen: Seen<Fact>,
  contact_id: Text,
  day: time.Date,
  note: Note,
) {
  file = access.deal(db, user, deal_id, :confirm)
  fact = playbook.fact_with_id(db, seen.value.id)
  seen.check_unchanged(
    with_seen_lifetime(fact, seen.value),
    message: "That fact has been reworded. Check that it's what they said.",
  )

  record_words(edit db, edit tx, file, :single, contact_id, [fact], day, note)
}

// "Still holds": records a contact's word again on facts that they've already confirmed here.
// allow(mass-assignment): the facts that are sent are only compared.
export mutation renew(
  user: User,
  edit db: State,
  edit tx: Tx,
  deal_id: Text,
  contact_id: Text,
  ticked: Seen<List<Fact>>,
  day: time.Date,
  note: Note,
) {
  claim if fails { identical(db, old db) }
  claim identical(db, State { ..old db, confirmations: db.confirmations, history: db.history })

  // Nothing is recorded for another deal, another contact or an unticked fact, and nothing is lost.
  claim every key: (Text, Text) {
    identical(db.confirmations.row(key), (old db).confirmations.row(key))
      or (key.0 == deal_id
        and new_confirmation(old db, db, key) is some(added)
        and (added.contact_id, added.day, added.note) == (contact_id, day, note)
        and any fact in ticked.value { fact.id == added.fact_id })
  }

  claim if succeeds {
    ticked.value.size > 0 and every fact in ticked.value {
      any id: Text {
        new_confirmation(old db, db, (deal_id, id))?.fact_id == fact.id
      }
    }
  }

  // This deal's history gains one entry, and no other history gains any.
  claim if succeeds { history.has_gained_one_entry(old db, db, deal_id) }

  // The proofs of the store's rules see only what's claimed here.
  claim if succeeds { keeps_the_stores_rules(old db, db, tx.user_id, tx.now) }

  file = access.deal(db, user, deal_id, :confirm)

  // Nothing that the rep could change in the dialog would help with this, so it's said first.
  _ = current_contacts_name(db, file, contact_id)

  facts = in_playbook_order(db, ticked)
  if facts.is_empty() { fail calls.invalid("Tick at least one fact.") }
  record_words(edit db, edit tx, file, :still_holds, contact_id, facts, day, note)
}

// A confirmation is never edited, so its id says all that the rep saw.
export mutation withdraw(user: User, edit db: State, edit tx: Tx, deal_id: Text, id: Text) {
  file = access.deal(db, user, deal_id, :confirm)
  saved = file.confirmations(db)
  Confirmation { contact_id, wording, .. } = saved.get(id) else return
  name = contacts.find(db, file, contact_id).profile.name

  before = history.mark(db, deal_id, db.today(tx.now))
  db.confirmations.remove((deal_id, id))
  history.record(edit db, edit tx, :each([before]), "withdrew {name}'s confirmation of “{wording}”")
}

// ## Which facts a rep means

// What the buyer said doesn't depend on how long it will count, so only new words stop a rep.
fn with_seen_lifetime(fact: Fact, seen: Fact) -> Fact { Fact { ..fact, lifetime: seen.lifetime } }

// The ticked facts, once each. Their words have to be today's.
fn in_playbook_order(db: State, ticked: Seen<List<Fact>>) -> List<Fact> {
  claim if succeeds {
    every fact in result {
      (any seen in ticked.value { seen.id == fact.id })
        and any stage in db.playbook { stage.facts.has(fact) }
    }
  }

  claim if succeeds {
    every seen in ticked.value {
      any fact in result { fact.id == seen.id }
    }
  }

  claim if succeeds { have_distinct_ids(result) }

  ticked.check_unchanged(
    ticked.value.map(seen => with_seen_lifetime(playbook.fact_with_id(db, seen.id), seen)),
    message: "A ticked fact has been reworded. Check that it's what they said.",
  )

  all_facts = db.playbook.flat_map(stage => stage.facts)
  once_each(all_facts, ticked.value.map(seen => seen.id))
}

// The facts that have these ids.
fn once_each(facts: [Fact], ids: [Text]) -> List<Fact> {
  claim every fact in result { facts.has(fact) and ids.has(fact.id) }
  claim every fact in facts {
    if ids.has(fact.id) {
      any kept in result { kept.id == fact.id }
    }
  }

  claim have_distinct_ids(result)

  var left = Set.of(ids), found = List<Fact>()
  for done, fact in facts {
    invariant every kept in found {
      facts.has(kept) and ids.has(kept.id) and not left.has(kept.id)
    }

    invariant every id in left { ids.has(id) }
    invariant every id in ids {
      left.has(id) or any kept in found { kept.id == id }
    }

    invariant every i in 0..done { not left.has(facts[i].id) }

    if left.swap_remove(fact.id) { found.push(fact) }
  }

  found
}

// ## Recording them

// Which of the page's two dialogs a rep has used.
type Way = single | still_holds

// The one place where confirmations are made. Each fact gets one, and together they get one entry.
fn record_words(
  edit db: State,
  edit tx: Tx,
  file: DealFile,
  way: Way,
  contact_id: Str,
  facts: [Fact],
  day: time.Date,
  note: Note,
) {
  proved require file.is_from(db) and have_distinct_ids(facts)
  proved require every fact in facts {
    any stage in db.playbook { stage.facts.has(fact) }
  }

  claim if succeeds { keeps_the_stores_rules(old db, db, tx.user_id, tx.now) }

  days.check_is_past(day, tx.now)
  name = current_contacts_name(db, file, contact_id)
  saved = file.confirmations(db)
  for fact in facts {
    check_is_later(way, name, fact, day, latest_day(saved, fact.id, contact_id))
  }

  words = facts.map(fact => Confirmation {
    fact_id: fact.id,
    wording: fact.text,
    contact_id,
    contact_name: name,
    day,
    note,
  })

  action: Text = match way {
    :single => "recorded that {name} confirmed “{facts[0].text}”"
    :still_holds => entry_words.still_holds(name, facts)
  }

  before = history.mark(db, file.id, db.today(tx.now))
  insert_all(edit db, edit tx, file.id, words)
  history.record(edit db, edit tx, :each([before]), action)
  proof state.untouched_deals_stay(old db, db, (old db).today(tx.now))
}

fn current_contacts_name(db: State, file: DealFile, contact_id: Str) -> Name {
  contact = contacts.find(db, file, contact_id)
  name = contact.profile.name
  if contact.left_on is not none {
    fail calls.invalid("{typed.shown(name)} has left, so their word no longer counts.")
  }

  name
}

fn latest_day(saved: Map<Text, Confirmation>, fact_id: Str, contact_id: Str) -> time.Date? {
  claim every _, it in saved {
    if it.fact_id == fact_id and it.contact_id == contact_id {
      result is some(day) and it.day <= day
    }
  }

  theirs = saved.values().filter(it => it.fact_id == fact_id and it.contact_id == contact_id)
  theirs.map(it => it.day).max()
}

// `latest` is the day on which the contact last confirmed this fact for the deal, if they have.
fn check_is_later(way: Way, name: Str, fact: Fact, day: time.Date, latest: time.Date?) {
  match (way, latest) {
    (_, some(earlier)) if earlier < day => {}
    (:single, none) => {}
    (:single, some(taken)) => fail calls.invalid(
      "{typed.shown(name)} already confirmed this on {days.name(taken)}. Choose a later day.",
      field: "day",
    )
    (:still_holds, none) => fail calls.invalid(
      "{typed.shown(name)} has no confirmation of “{typed.shown(fact.text)}” on this deal."
    )
    (:still_holds, some(taken)) => fail calls.invalid(
      "{typed.shown(name)} already confirmed “{typed.shown(fact.text)}” on {days.name(taken)}. Untick it, or choose a later day."
    )
  }
}

fn insert_all(edit db: State, edit tx: Tx, deal_id: Str, words: [Confirmation]) {
  proved require every word in words { is_latest(db, deal_id, word) }
  proved require every i in 0..words.size {
    every j in 0..i { words[i].fact_id != words[j].fact_id }
  }

  claim tx.user_id == old tx.user_id and tx.now == old tx.now
  claim has_gained_just(old db, db, deal_id, words)
  claim state.has_no_new_repeats(old db, db)

  for done, word in words {
    invariant has_gained_just(old db, db, deal_id, words[..done])
    invariant state.has_no_new_repeats(old db, db)
    invariant every i in done..words.size { is_latest(db, deal_id, words[i]) }

    insert(edit db, (deal_id, tx.new_id()), word)
  }
}

// This is a function of its own for the proof of the store's rule about asking again.
fn insert(edit db: State, key: (Text, Text), confirmation: Confirmation) {
  proved require is_latest(db, key.0, confirmation)
  claim (old db).confirmations.row(key) is none and db.confirmation(key.0, key.1) == confirmation
  claim db.confirmations.differs_only_at((old db).confirmations, key)
  claim state.has_no_new_repeats(old db, db)

  db.confirmations.insert(key, Private(key.0, confirmation))
}

// ## For proofs

spec fn new_confirmation(before: State, after: State, key: (Text, Text)) -> Confirmation? {
  if before.confirmations.row(key) is none { after.confirmation(key.0, key.1) } else { none }
}

spec fn have_distinct_ids(facts: [Fact]) -> Bool {
  every i in 0..facts.size {
    every j in 0..i { facts[i].id != facts[j].id }
  }
}

// Whether this is later than all of that contact's saved confirmations of that fact for the deal.
spec fn is_latest(db: State, deal_id: Str, word: Confirmation) -> Bool {
  every id: Text {
    if db.confirmation(deal_id, id) is some(it)
        and it.fact_id == word.fact_id
        and it.contact_id == word.contact_id {
      it.day < word.day
    }
  }
}

// Whether the deal has gained these confirmations, and all others are as they were.
spec fn has_gained_just(before: State, after: State, deal_id: Str, words: [Confirmation]) -> Bool {
  (every word in words {
    any id: Text { new_confirmation(before, after, (deal_id, id)) == word }
  })
    and every key: (Text, Text) {
      identical(after.confirmations.row(key), before.confirmations.row(key))
        or (key.0 == deal_id
          and new_confirmation(before, after, key) is some(added)
          and words.has(added))
    }
}

// What the proofs of `State.rules` need to be told of new confirmations.
spec fn keeps_the_stores_rules(before: State, after: State, user_id: Str, now: Moment) -> Bool {
  state.has_no_new_repeats(before, after)
    and history.has_only_gained_entries(before, after, user_id, now)
    and (every id: Text {
      state.is_any_move_recorded(before, after, id, before.today(now))
    })
    and every key: (Text, Text) {
      identical(after.confirmations.row(key), before.confirmations.row(key))
        or (new_confirmation(before, after, key) is some(added)
          and after.deal(key.0) is some(deal)
          and after.is_current(deal.customer_id, added.contact_id)
          and added.contact_name == after.contacts.row((deal.customer_id, added.contact_id))?.name
          and days.has_come(added.day, now)
          and any stage in after.playbook {
            any fact in stage.facts { fact.id == added.fact_id and fact.text == added.wording }
          })
    }
}
