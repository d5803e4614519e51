fn stage_of(fact_ids: [Str]) -> Stage {
  Stage { id: fact_ids[0], name: "A stage", facts: fact_ids.map(id => Fact { id, text: "A fact" }) }
}

fn three_stages() -> List<Stage> {
  [stage_of(["need"]), stage_of(["budget", "signer"]), stage_of(["date"])]
}

fn evidence_of(current: [Str], said: [(Str, Str)]) -> Evidence {
  Evidence {
    current_contacts: current.map(id => Text(id)),
    statements: said.map(((contact_id, fact_id)) => Statement { fact_id, contact_id, day: 0 }),
    today: 0,
  }
}

test "a later stage counts for nothing while an earlier one has a gap" {
  evidence = evidence_of(["di"], [("di", "need"), ("di", "budget"), ("di", "date")])
  expect level(three_stages(), evidence) == 1
}

test "a fact stands for as long as any of its witnesses stays" {
  evidence = evidence_of(["di", "ed"], [("di", "need"), ("ed", "need")])
  expect level(three_stages(), evidence.without("di")) == 1
  expect level(three_stages(), evidence.without("di").without("ed")) == 0
  expect key_contact(three_stages(), evidence) is none
}

test "the key contact is the one who'd cost the most stages, and not the one who said the most" {
  said = [("di", "budget"), ("di", "signer"), ("di", "date"), ("ed", "need")]
  expect key_contact(three_stages(), evidence_of(["di", "ed"], said)) == "ed"
}

test "a tie goes to whoever alone backs more facts, and then to the first" {
  said = [("di", "need"), ("ed", "need"), ("di", "budget"), ("ed", "signer"), ("ed", "date")]
  expect key_contact(three_stages(), evidence_of(["di", "ed"], said)) == "ed"
  expect key_contact(three_stages(), evidence_of(["di", "ed"], said[..4])) == "di"
}

test "with no stages or no contacts, a deal is nowhere and has no key contact" {
  expect level([], evidence_of(["di"], [("di", "need")])) == 0
  expect key_contact(three_stages(), evidence_of([], [])) is none
}

test "a word counts until its lifetime is up, and then for nothing" {
  var playbook = three_stages()
  playbook[1].facts[0].lifetime = 30
  var evidence = evidence_of(["di", "ed"], [("di", "budget"), ("di", "signer")])
  evidence.statements.push(Statement { fact_id: "need", contact_id: "ed", day: 0 })
  expect level(playbook, evidence.as_of(29)) == 2 and level(playbook, evidence.as_of(30)) == 1
  expect level(playbook, evidence.as_of(1_000_000)) == 1
  expect level(playbook, evidence.as_of(expiry.first_day)) == 2
}

test "an expired word doesn't hide that a fact rests on someone else" {
  var playbook = three_stages()
  playbook[0].facts[0].lifetime = 30
  var evidence = evidence_of(["di", "ed"], [("di", "need")])
  evidence.statements.push(Statement { fact_id: "need", contact_id: "ed", day: 10 })
  expect key_contact(playbook, evidence.as_of(29)) is none
  expect key_contact(playbook, evidence.as_of(30)) == "ed"
}

// This runs out of time if each contact's departure is tried in turn.
test "a customer with a great many contacts doesn't hold up the search for the key one" {
  var evidence = evidence_of(["di"], [("di", "need")])
  evidence.current_contacts.append(List.filled_by(100_000, number => "bystander {number}"))
  expect key_contact(three_stages(), evidence) == "di"
}

type Crowd = bystanders | witnesses | departed_witnesses

// Nothing limits how many people a deal knows of. The time limit is ample for a few passes over
// them, and far too short for a pass for each of them.
test "the key contact is found promptly among any kind of crowd" {
  (crowd, fact_id) = (each(Crowd.all), each("need", "date", "a removed fact"))
  var evidence = evidence_of(["di"], [("di", "need"), ("di", "budget"), ("di", "signer")])
  for number in 0..50_000 {
    contact_id: Text = "contact {number}"
    if crowd is not :departed_witnesses { evidence.current_contacts.push(contact_id) }
    if crowd is not :bystanders {
      evidence.statements.push(Statement { fact_id, contact_id, day: 0 })
    }
  }

  expect key_contact(three_stages(), evidence) == "di"
}
