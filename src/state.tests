// These tests break each rule in `State.rules` on purpose. The mutations never do, so nothing else
// would notice if a rule were weakened or removed.
import ./days { february, march }

const manager = Role.manager.rank()
const anvils = Deal { customer_id: "acme", title: "Anvils", value: 500 }

// Ann has an open deal and a closed one with Acme. Dana works there, Gus has left, and Hal works
// somewhere else.
fn sample_state() -> State {
  var sample = State {}
  sample.customers.insert("acme", Customer { name: "Acme" })
  sample.deals.insert("anvils", Private("ann", anvils))
  sample.deals.insert("closed", Private("ann", Deal { ..anvils, status: :lost }))
  sample.contacts.insert(("acme", "dana"), Contact { name: "Dana", job: "" })
  sample.contacts.insert(("acme", "gus"), Contact { name: "Gus", job: "", left_on: february(1) })
  sample.contacts.insert(("globex", "hal"), Contact { name: "Hal", job: "" })
  sample.confirmations.insert(("anvils", "first"), word_of("dana"))
  sample.history.insert(("anvils", "first"), entry("opened the deal"))
  sample
}

fn word_of(
  contact_id: Str,
  day: time.Date = february(1),
  deal_id: Str = "anvils",
) -> Private<Confirmation> {
  confirmation = Confirmation { fact_id: "need", wording: "A need", contact_id, day, note: "" }

  Private(deal_id, confirmation)
}

fn entry(action: Str) -> Private<Entry> {
  Private("anvils", Entry { at: Moment.epoch(), user_id: "ann", action, move: none })
}

// Returns whether the rules let `user_id` make this edit.
fn is_allowed(user_id: Str, role: Int = 0, make_edit: fn(edit State)) -> Bool {
  before = sample_state()
  var after = copy before, tx = saved_state.fake_tx(user_id, march(1).start_of_day(), role)
  make_edit(edit after)
  saved_state.run_rules(before, after, edit tx)
  tx.broken_rule is none  // It's an Error, whose text() is the rule's message, or else its name.
}

test "only a manager can set someone else's name" {
  expect is_allowed("ann", current => current.names.put("ann", "Ann"))
  expect not is_allowed("bo", current => current.names.put("ann", "Ann"))
  expect is_allowed("bo", manager, current => current.names.put("ann", "Ann"))
}

test "only a manager changes the playbook" {
  stage = Stage { id: "s", name: "Won", facts: [stages.Fact { id: "f", text: "They said hello" }] }
  expect not is_allowed("ann", current => current.playbook.push(stage))
  expect is_allowed("meg", manager, current => current.playbook.push(stage))
}

test "a customer is never removed" {
  expect not is_allowed("meg", manager, db => db.customers.remove("acme"))
}

test "only a manager or one of its reps renames a customer" {
  apex = Customer { name: "Apex" }
  expect is_allowed("ann", db => db.customers.put("acme", apex))
  expect is_allowed("meg", manager, db => db.customers.put("acme", apex))
  expect not is_allowed("bo", db => db.customers.put("acme", apex))
  expect is_allowed("bo", db => db.customers.put("new", apex))
}

test "a deal keeps its customer" {
  moved = Private("ann", Deal { ..anvils, customer_id: "globex" })
  expect not is_allowed("ann", each(0, manager), db => db.deals.put("anvils", moved))
}

test "a closed deal changes only by being reopened" {
  expect is_allowed("ann", db => db.deals.put("closed", Private("ann", anvils)))

  deal = Deal { ..anvils, status: each(Status.lost, :open) }
  changed = each(
    Private("ann", Deal { ..deal, title: "Hammers" }),
    Private("ann", Deal { ..deal, value: 1 }),
    Private("bo", deal),
  )

  expect not is_allowed("meg", manager, db => db.deals.put("closed", changed))
}

test "only its rep or a manager changes a deal" {
  cheaper = Private("ann", Deal { ..anvils, value: 1 })
  expect is_allowed("ann", db => db.deals.put("anvils", cheaper))
  expect is_allowed("meg", manager, db => db.deals.put("anvils", cheaper))
  expect not is_allowed("bo", db => db.deals.put("anvils", cheaper))
}

test "a deal stays with whoever opened it until a manager hands it to someone else" {
  expect is_allowed("bo", db => db.deals.put("new", Private("bo", anvils)))
  expect not is_allowed("ann", db => db.deals.put(each("new", "anvils"), Private("bo", anvils)))
  expect is_allowed("meg", manager, db => db.deals.put("anvils", Private("bo", anvils)))
  expect not is_allowed("meg", manager, db => db.deals.put("anvils", Private("meg", anvils)))
  expect not is_allowed("meg", manager, db => db.deals.remove("anvils"))
}

test "only a manager or one of the customer's reps changes a contact, and nobody removes one" {
  gone = Contact { name: "Dana", job: "", left_on: february(2) }
  expect is_allowed("ann", db => db.contacts.put(("acme", "dana"), gone))
  expect is_allowed("meg", manager, db => db.contacts.put(("acme", "dana"), gone))
  expect not is_allowed("bo", db => db.contacts.put(("acme", "dana"), gone))
  expect not is_allowed("ann", db => db.contacts.put(("globex", "hal"), gone))
  expect not is_allowed("meg", manager, db => db.contacts.remove(("acme", "dana")))
}

test "only the deal's rep changes its confirmations, whatever anyone's role" {
  first = ("anvils", "first")
  second = ("anvils", "second")
  expect is_allowed("ann", db => db.confirmations.put(second, word_of("dana")))
  expect is_allowed("ann", db => db.confirmations.remove(first))
  for role in Role.all {
    expect not is_allowed("bo", role.rank(), db => db.confirmations.put(second, word_of("dana")))
    expect not is_allowed("bo", role.rank(), db => db.confirmations.remove(first))
  }
}

test "a closed deal's confirmations don't change, even for its rep" {
  late = word_of("dana", deal_id: "closed")
  expect not is_allowed("ann", db => db.confirmations.put(("closed", "late"), late))
}

test "a confirmation names a current contact and a day that has come, and is never edited" {
  unsound = each(word_of("gus"), word_of("hal"), word_of("nobody"), word_of("dana", march(2)))
  expect not is_allowed("ann", db => db.confirmations.put(("anvils", "second"), unsound))
  redated = word_of("dana", february(2))
  expect not is_allowed("ann", db => db.confirmations.put(("anvils", "first"), redated))
}

test "a deal is won only from the last stage" {
  (won, lost) = (Deal { ..anvils, status: :won }, Deal { ..anvils, status: :lost })
  expect is_allowed("ann", db => db.deals.put("anvils", Private("ann", lost)))
  expect not is_allowed("ann", db => db.deals.put("anvils", Private("ann", won)))

  fact = stages.Fact { id: each("need", "budget"), text: "A fact" }
  may_win = is_allowed("meg", manager, db => {
    db.playbook.push(Stage { id: "only", name: "Only", facts: [fact] })
    db.deals.put("anvils", Private("ann", won))
  })

  expect may_win == (fact.id == "need")
}

test "a deal's history is never rewritten" {
  expect is_allowed("ann", db => db.history.put(("anvils", "second"), entry("won")))
  expect not is_allowed("meg", manager, db => db.history.put(("anvils", "first"), entry("won")))
  expect not is_allowed("meg", manager, db => db.history.remove(("anvils", "first")))
}
