import ./stages { Lifetime }
import ./standing { Statement }

// Three stages of two facts each. A fact's id is its number.
fn playbook_with(lifetimes: [Lifetime?]) -> List<Stage> {
  facts = List.filled_by(6, number => Fact {
    id: "{number}",
    text: "A fact",
    lifetime: lifetimes[number],
  })

  List.filled_by(3, i => Stage { id: "{i}", name: "A stage", facts: facts[2 * i..2 * i + 2] })
}

// Di confirmed all six facts on day 0, and Ed has said nothing.
fn all_confirmed() -> Evidence {
  statements =
    List.filled_by(6, number => Statement { fact_id: "{number}", contact_id: "di", day: 0 })
  Evidence { current_contacts: ["di", "ed"], statements, today: 0 }
}

fn told(slip: Slip) -> Text {
  "day {slip.day}, {slip.from} to {slip.to}, for {slip.facts.map(fact => fact.id).join(" ")}"
}

test "a slip names every fact in a reached stage that stops standing on its day" {
  playbook = playbook_with([40, none, 30, none, 31, 30])
  expect next(playbook, all_confirmed()).map(told) == "day 30, 3 to 1, for 2 5"
  expect next(playbook, all_confirmed().as_of(30)).map(told) == "day 40, 1 to 0, for 0"
  expect next(playbook, all_confirmed().as_of(40)) is none
}

test "slips on different days come in order, and an expiry that moves nothing isn't one" {
  playbook = playbook_with([40, none, 30, 35, 25, 30])
  all: List<Text> = ["day 25, 3 to 2, for 4", "day 30, 2 to 1, for 2", "day 40, 1 to 0, for 0"]
  (last, count) = each((24, 0), (25, 1), (39, 2), (40, 3), (9_000, 3))
  expect through(playbook, all_confirmed(), last).map(told) == all[..count]
  expect through(playbook, all_confirmed().as_of(25), 40).map(told) == all[1..]
}

test "a deal doesn't slip with no lifetimes or no stages" {
  expect next(playbook_with([none, none, none, none, none, none]), all_confirmed()) is none
  expect next([], all_confirmed()) is none
}

test "a fact lasts as long as its latest word by someone who is still there" {
  playbook = playbook_with([30, none, none, none, none, none])
  var evidence = all_confirmed()
  for (contact_id, day) in [("ed", 9), ("gone", 20), ("ed", 5)] {
    evidence.statements.push(Statement { fact_id: "0", contact_id, day })
  }

  expect next(playbook, evidence)?.day == 39
}

test "the one to ask is whoever's word lasts longest, and then the first contact" {
  fact = Fact { id: "0", text: "A fact", lifetime: 30 }
  var evidence = all_confirmed()
  for (contact_id, asked) in [("gone", "di"), ("ed", "ed"), ("di", "di")] {
    evidence.statements.push(Statement { fact_id: "0", contact_id, day: 5 })
    expect whom_to_ask(evidence, fact) == asked
  }

  expect whom_to_ask(evidence.as_of(35), fact) is none
}

// This runs out of time if each witness is looked for among all the contacts.
test "a slip and the one to ask are found promptly among a crowd of witnesses" {
  playbook = playbook_with([30, none, none, none, none, none])
  var evidence = all_confirmed()
  for number in 0..50_000 {
    contact_id: Text = "contact {number}"
    evidence.current_contacts.push(contact_id)
    evidence.statements.push(Statement { fact_id: "0", contact_id, day: 1 })
  }

  expect next(playbook, evidence)?.day == 31
  expect whom_to_ask(evidence, playbook[0].facts[0]) == "contact 0"
}
