// These tests break each rule in `State.rules` on purpose. The mutations never do, so nothing else
// would notice if a rule were weakened or removed.
import ./helpers/calendar { february, march }

const manager = Role.manager.rank()
const anvils = Deal { customer_id: "acme", title: "Anvils", value: 500 }

// Ann has an open deal and a closed one with Acme. Dana and Eli work there, Gus has left, and Hal
// works somewhere else. Dana has confirmed the open deal's need, but not its budget.
fn sample_state() -> State {
  var sample = State { playbook: [stage_needing("need"), stage_needing("budget")] }
  sample.playbook_history.insert("first", playbook_entry("meg"))
  sample.names.insert("meg", "Meg Ito")
  sample.customers.insert("acme", Customer { name: "Acme" })
  sample.deals.insert("anvils", Private("ann", anvils))
  sample.deals.insert("closed", Private("ann", Deal { ..anvils, status: :lost }))
  sample.contacts.insert(("acme", "dana"), Contact { name: "Dana", job: "" })
  sample.contacts.insert(("acme", "eli"), Contact { name: "Eli", job: "" })
  sample.contacts.insert(("acme", "gus"), Contact { name: "Gus", job: "", left_on: february(1) })
  sample.contacts.insert(("globex", "hal"), Contact { name: "Hal", job: "" })
  sample.confirmations.insert(("anvils", "first"), word_of("dana"))
  sample.history.insert(("anvils", "first"), entry("opened the deal"))
  sample.slips.insert(("anvils", 0), slip_for("A budget"))
  sample
}

fn stage_needing(id: Str) -> Stage {
  Stage { id: "{id} stage", name: "Has a {id}", facts: [stages.Fact { id, text: "A {id}" }] }
}

fn word_of(
  contact_id: Str,
  day: time.Date = february(1),
  deal_id: Str = "anvils",
  fact_id: Str = "need",
  wording: Str = "A need",
) -> Private<Confirmation> {
  contact_name = Name.of(contact_id[..1].upper_ascii() + contact_id[1..])
  Private(deal_id, Confirmation { fact_id, wording, contact_id, contact_name, day, note: "" })
}

fn entry(action: Str, day: time.Date = march(1), deal_id: Str = "anvils") -> Private<Entry> {
  Private(deal_id, Entry { at: day.start_of_day(), user_id: "ann", action, move: none })
}

fn slip_for(fact: FactText) -> Private<SlipEntry> {
  move = Move { from: "Has a budget", to: "Has a need", is_slip: true }
  Private("anvils", SlipEntry { entries_before: 1, move, facts: [fact] })
}

fn playbook_entry(user_id: Str, day: time.Date = march(1)) -> PlaybookEntry {
  PlaybookEntry { at: day.start_of_day(), user_id, action: "changed the stages" }
}

fn set_playbook(edit db: State, user_id: Str, playbook: [Stage]) {
  db.playbook = playbook
  db.playbook_history.put("second", playbook_entry(user_id))
}

// Returns the name of the first rule that `user_id` would break by making this edit. The tests
// compare names, so that one rule can't cover for another that has been weakened.
fn broken_by(user_id: Str, role: Int = 0, make_edit: fn(edit State)) -> Text? {
  before = sample_state()
  var after = copy before, tx = saved_state.fake_tx(user_id, march(1).start_of_day(), role)
  make_edit(edit after)
  saved_state.run_rules(before, after, edit tx)
  tx.broken_rule.map(rule => "{rule}")
}

test "only a manager can set someone else's name" {
  rule = "only a manager can set someone else's name"
  expect broken_by("ann", current => current.names.put("ann", "Ann")) is none
  expect broken_by("bo", current => current.names.put("ann", "Ann")) == rule
  expect broken_by("bo", manager, current => current.names.put("ann", "Ann")) is none
}

test "nobody is given a colleague's name" {
  rule = "nobody is given a colleague's name"
  name: Name = each("Meg Ito", "meg  ito", "Meg\u{a0}Ito\u{200b}")
  expect broken_by("ann", each(0, manager), db => db.names.put("ann", name)) == rule
  expect broken_by("meg", manager, db => db.names.put("meg", name)) is none
}

test "only a manager changes the playbook" {
  rule = "only a manager changes the playbook"
  stage = stage_needing("date")
  expect broken_by("ann", db => set_playbook(edit db, "ann", [stage])) == rule
  expect broken_by("meg", manager, db => set_playbook(edit db, "meg", [stage])) is none
}

test "the playbook's history is never rewritten" {
  rule = "the playbook's history is never rewritten"
  reworded = PlaybookEntry { ..playbook_entry("meg"), action: "did nothing" }
  expect broken_by("meg", manager, db => db.playbook_history.put("first", reworded)) == rule
  expect broken_by("meg", manager, db => db.playbook_history.remove("first")) == rule
}

test "the playbook's history gains one entry if the playbook changes, and otherwise none" {
  rule = "the playbook's history gains one entry if the playbook changes, and otherwise none"
  change = each("none", "rename", "reword", "reorder", "add", "remove")
  entry_count = each(0..=2)
  broken = broken_by("meg", manager, db => {
    match change {
      "rename" => db.playbook[0].name = "HAS A NEED"
      "reword" => db.playbook[0].facts[0].text = "A want"
      "reorder" => db.playbook.reverse()
      "add" => db.playbook.push(stage_needing("date"))
      "remove" => db.playbook.truncate(1)
      else => {}
    }

    for number in 0..entry_count {
      db.playbook_history.put("new {number}", playbook_entry("meg"))
    }
  })

  is_right = entry_count == if change == "none" { 0 } else { 1 }
  expect if is_right { broken is none } else { broken == rule }
}

test "a new entry in the playbook's history says who really acted, and when" {
  forged = each(playbook_entry("ann"), playbook_entry("meg", february(1)))
  broken = broken_by("meg", manager, db => {
    db.playbook.clear()
    db.playbook_history.put("second", forged)
  })

  expect broken == "a new entry in the playbook's history says who really acted, and when"
}

test "only a manager or one of its reps renames a customer, and nobody removes one" {
  rule = "only a manager or one of its reps renames a customer, and nobody removes one"
  apex = Customer { name: "Apex" }
  expect broken_by("ann", db => db.customers.put("acme", apex)) is none
  expect broken_by("meg", manager, db => db.customers.put("acme", apex)) is none
  expect broken_by("bo", db => db.customers.put("acme", apex)) == rule
  expect broken_by("bo", db => db.customers.put("new", apex)) is none
  expect broken_by("meg", manager, db => db.customers.remove("acme")) == rule
}

test "a deal keeps its customer" {
  rule = "a deal keeps its customer"
  moved = Private("ann", Deal { ..anvils, customer_id: "globex" })
  expect broken_by("ann", each(0, manager), db => db.deals.put("anvils", moved)) == rule
}

test "a closed deal changes only by being reopened" {
  rule = "a closed deal changes only by being reopened"
  expect broken_by("ann", db => db.deals.put("closed", Private("ann", anvils))) is none

  deal = Deal { ..anvils, status: each(Status.lost, :open) }
  changed = each(
    Private("ann", Deal { ..deal, title: "Hammers" }),
    Private("ann", Deal { ..deal, value: 1 }),
    Private("bo", deal),
  )

  expect broken_by("meg", manager, db => db.deals.put("closed", changed)) == rule
}

test "only its rep or a manager changes a deal" {
  rule = "only its rep or a manager changes a deal"
  cheaper = Private("ann", Deal { ..anvils, value: 1 })
  expect broken_by("ann", db => db.deals.put("anvils", cheaper)) is none
  expect broken_by("meg", manager, db => db.deals.put("anvils", cheaper)) is none
  expect broken_by("bo", db => db.deals.put("anvils", cheaper)) == rule
}

test "a deal stays with whoever opened it until a manager hands it to someone else" {
  rule = "a deal stays with whoever opened it until a manager hands it to someone else"
  expect broken_by("bo", db => db.deals.put("new", Private("bo", anvils))) is none
  expect broken_by("ann", db => db.deals.put(each("new", "anvils"), Private("bo", anvils))) == rule
  expect broken_by("meg", manager, db => db.deals.put("anvils", Private("bo", anvils))) is none
  expect broken_by("meg", manager, db => db.deals.put("anvils", Private("meg", anvils))) == rule
  expect broken_by("meg", manager, db => db.deals.remove("anvils")) == rule
}

test "only a manager or one of the customer's reps changes a contact, and nobody removes one" {
  rule = "only a manager or one of the customer's reps changes a contact, and nobody removes one"
  gone = Contact { name: "Dana", job: "", left_on: february(2) }
  expect broken_by("ann", db => db.contacts.put(("acme", "dana"), gone)) is none
  expect broken_by("meg", manager, db => db.contacts.put(("acme", "dana"), gone)) is none
  expect broken_by("bo", db => db.contacts.put(("acme", "dana"), gone)) == rule
  expect broken_by("ann", db => db.contacts.put(("globex", "hal"), gone)) == rule
  expect broken_by("meg", manager, db => db.contacts.remove(("acme", "dana"))) == rule
}

test "only the deal's rep changes its confirmations, whatever anyone's role" {
  rule = "only an open deal's rep changes its confirmations"
  first = ("anvils", "first")
  second = ("anvils", "second")
  expect broken_by("ann", db => db.confirmations.put(second, word_of("eli"))) is none
  expect broken_by("ann", db => db.confirmations.remove(first)) is none
  for role in Role.all {
    expect broken_by("bo", role.rank(), db => db.confirmations.put(second, word_of("eli"))) == rule
    expect broken_by("bo", role.rank(), db => db.confirmations.remove(first)) == rule
  }
}

test "a closed deal's confirmations don't change, even for its rep" {
  rule = "only an open deal's rep changes its confirmations"
  late = word_of("dana", deal_id: "closed")
  expect broken_by("ann", db => db.confirmations.put(("closed", "late"), late)) == rule
}

test "a confirmation names a current contact and a day that has come, and is never edited" {
  rule = "a confirmation names a current contact and a day that has come, and is never edited"
  unsound = each(word_of("gus"), word_of("hal"), word_of("nobody"), word_of("eli", march(2)))
  expect broken_by("ann", db => db.confirmations.put(("anvils", "second"), unsound)) == rule
  redated = word_of("dana", february(2))
  expect broken_by("ann", db => db.confirmations.put(("anvils", "first"), redated)) == rule
}

fn broken_by_adding(word: Private<Confirmation>) -> Text? {
  broken_by("ann", db => db.confirmations.put(("anvils", "second"), word))
}

test "a new confirmation is of a fact in the playbook, as it's worded" {
  rule = "a new confirmation is of a fact in the playbook, as it's worded"
  expect broken_by_adding(word_of("eli")) is none
  expect broken_by_adding(word_of("eli", fact_id: "date")) == rule
  expect broken_by_adding(word_of("eli", wording: each("They've signed", "A budget"))) == rule
}

fn word_under(contact_id: Str, contact_name: Name?) -> Private<Confirmation> {
  Private("anvils", Confirmation {
    fact_id: "need",
    wording: "A need",
    contact_id,
    contact_name,
    day: february(1),
    note: "",
  })
}

test "a new confirmation holds its contact's name, and keeps it" {
  expect broken_by_adding(word_under("eli", "Eli")) is none

  wrong: Name? = each(none, some("Gus"), some("ELI"))
  expect broken_by_adding(word_under("eli", wrong)) == "a new confirmation holds its contact's name"

  broken = broken_by("ann", db => {
    db.contacts.put(("acme", "dana"), Contact { name: "Flo", job: "" })
    db.confirmations.put(("anvils", "first"), word_under("dana", "Flo"))
  })

  expect broken
    == "a confirmation names a current contact and a day that has come, and is never edited"
}

test "a contact confirms a fact again for a deal only on a later day" {
  rule = "a contact confirms a fact again for a deal only on a later day"
  day_before = february(1).plus_days(-1) else never
  expect broken_by_adding(word_of("dana", each(february(1), day_before))) == rule
  expect broken_by_adding(word_of("dana", february(2))) is none
  expect broken_by_adding(word_of("dana", fact_id: "budget", wording: "A budget")) is none
}

test "a deal is won only from the last stage" {
  rule = "a deal is won only from the last stage"
  (won, lost) = (Deal { ..anvils, status: :won }, Deal { ..anvils, status: :lost })
  expect broken_by("ann", db => db.deals.put("anvils", Private("ann", lost))) is none
  expect broken_by("ann", db => db.deals.put("anvils", Private("ann", won))) == rule

  fact_id = each("need", "budget")
  broken = broken_by("ann", manager, db => {
    set_playbook(edit db, "ann", [stage_needing(fact_id)])
    db.deals.put("anvils", Private("ann", won))
  })

  expect if fact_id == "need" { broken is none } else { broken == rule }
}

test "a deal isn't won on a word that has expired" {
  // Dana confirmed the need on February 1, which is 28 days ago.
  lifetime: stages.Lifetime = each(28, 29)
  var stage = stage_needing("need")
  stage.facts[0].lifetime = lifetime
  broken = broken_by("ann", manager, db => {
    set_playbook(edit db, "ann", [stage])
    db.deals.put("anvils", Private("ann", Deal { ..anvils, status: :won }))
  })

  expect if lifetime == 29 {
    broken is none
  } else {
    broken == "a deal is won only from the last stage"
  }
}

test "only its rep closes a deal as won, whatever anyone's role" {
  user_id = each("ann", "meg")
  rep_id = each("ann", "bo")
  broken = broken_by(user_id, each(manager, Role.admin.rank()), db => {
    set_playbook(edit db, user_id, [stage_needing("need")])
    db.deals.put("anvils", Private(rep_id, Deal { ..anvils, status: :won }))
  })

  is_own_win = user_id == "ann" and rep_id == "ann"
  expect if is_own_win { broken is none } else { broken == "only its rep closes a deal as won" }
}

test "no deal is won while there are no stages" {
  broken = broken_by("ann", manager, db => {
    set_playbook(edit db, "ann", [])
    db.deals.put("anvils", Private("ann", Deal { ..anvils, status: :won }))
  })

  expect broken == "a deal is won only from the last stage"
}

test "a deal's history is never rewritten" {
  rule = "a deal's history is never rewritten"
  expect broken_by("ann", db => db.history.put(("anvils", "second"), entry("won"))) is none
  expect broken_by("meg", manager, db => db.history.put(("anvils", "first"), entry("won"))) == rule
  expect broken_by("meg", manager, db => db.history.remove(("anvils", "first"))) == rule
  expect broken_by("meg", manager, db => db.slips.put(("anvils", 0), slip_for("A need"))) == rule
  expect broken_by("meg", manager, db => db.slips.remove(("anvils", 0))) == rule
}

test "a new entry in a deal's history says who really acted, and when" {
  rule = "a new entry in a deal's history says who really acted, and when"
  second = ("anvils", "second")
  expect broken_by("meg", manager, db => db.history.put(second, entry("won"))) == rule

  misfiled = each(entry("won", february(1)), entry("won", deal_id: "closed"))
  expect broken_by("ann", db => db.history.put(second, misfiled)) == rule
}

test "the saved day never goes back, and is today's while anything can expire" {
  rule = "the saved day never goes back, and is today's while anything can expire"
  (yesterday, today) = (february(28).day_number(), march(1).day_number())
  expect broken_by("ann", db => db.caught_up_to = today) == rule

  // `run_rules` catches up first, which would mend most of these.
  (lifetime, was, is_now, is_right): (stages.Lifetime?, Day, Day, Bool) = each(
    (some(730), yesterday, today, true),
    (some(730), yesterday, yesterday, false),
    (some(730), yesterday, today + 1, false),
    (some(730), today + 1, today + 1, true),
    (some(730), today + 1, today, false),
    (none, yesterday, yesterday, true),
    (none, yesterday, yesterday - 1, false),
  )

  var before = State { ..sample_state(), caught_up_to: was }
  before.playbook[0].facts[0].lifetime = lifetime
  after = State { ..copy before, caught_up_to: is_now }
  expect day_keeps_up(before, after, before.today(march(1).start_of_day())) == is_right
}
