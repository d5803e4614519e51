// Plays generated stories against the server, and against a plain model of the brief that shares no
// code with it.
import calls { Seen }
import server/scenarios
import ./confirmations
import ./main { play }
import ./helpers/acme { Scene, set_scene }
import ./helpers/deal_calls { add_contact, confirm, dossier_of, leaving, summary_of }
import ./helpers/playbook_calls { fact_at }

type Buyer = Int where 0 <= it <= 2
type FactNumber = Int where 0 <= it <= 7
type Step = confirms_or_retracts(Buyer, FactNumber) | leaves_or_returns(Buyer)
type Story = List<Step> where it.size <= 12

// The suggested playbook has two facts for each stage, so the first gap gives the level.
fn model_level(said: [(Int, Int)], gone: [Int]) -> Int {
  for fact in 0..8 {
    if not [0, 1, 2].any(buyer => said.has((buyer, fact)) and not gone.has(buyer)) {
      return fact / 2
    }
  }

  4
}

fn toggle<T: Equal + Copy + Owned>(edit items: List<T>, item: T) {
  if items.has(item) { items.retain(it => it != item) } else { items.push(item) }
}

fn perform(scene: Scene, step: Step) {
  Scene { ann, anvils, .. } = scene
  deal = dossier_of(ann, anvils)
  match step {
    :confirms_or_retracts(buyer, number) => {
      (contact, fact) = (deal.contacts[buyer], fact_at(ann, number))
      match deal.confirmations.first_where(it => it.contact == contact and it.fact_id == fact.id) {
        some(earlier) => ann.send(Server.confirmations.withdraw(anvils, earlier.id))
        none => confirm(ann, anvils, contact, [number])
      }
    }
    :leaves_or_returns(buyer) if deal.contacts[buyer].left_on is none =>
      ann.send(leaving(anvils, deal.contacts[buyer]))
    :leaves_or_returns(buyer) =>
      ann.send(Server.contacts.mark_present(anvils, Seen.of(deal.contacts[buyer])))
  }
}

// This gets the deal part of the way up, which a few steps at random seldom would.
const opening: List<Step> = [
  :confirms_or_retracts(0, 0), :confirms_or_retracts(0, 1), :confirms_or_retracts(1, 0),
  :confirms_or_retracts(1, 1), :confirms_or_retracts(1, 2), :confirms_or_retracts(2, 3),
  :confirms_or_retracts(2, 4), :confirms_or_retracts(0, 6), :confirms_or_retracts(2, 7),
]

test "whatever the buyers do, the stage and the fall are the model's" (story: Story)
    with scenarios {
  set_time_limit(5m)
  play(() => {
    scene = set_scene()
    _ = add_contact(scene.ann, scene.anvils, "Flo")
    var said = List<(Int, Int)>(), gone = List<Int>()
    for step in opening + story {
      match step {
        :confirms_or_retracts(buyer, fact) if gone.has(buyer) and not said.has((buyer, fact)) => {
          expect perform(scene, step) fails e and e.message.contains("has left")
          continue
        }
        :confirms_or_retracts(buyer, fact) => toggle(edit said, (buyer, fact))
        :leaves_or_returns(buyer) => toggle(edit gone, buyer)
      }

      perform(scene, step)
      expect_agreement(summary_of(scene.meg, scene.anvils), said, gone)
    }
  })
}

fn expect_agreement(shown: Summary, said: [(Int, Int)], gone: List<Int>) {
  falls_to = [0, 1, 2].map(buyer => model_level(said, gone + [buyer]))
  expect shown.level == model_level(said, gone)
  expect shown.level_had_nobody_left == model_level(said, [])
  expect falls_to.min() == Int(shown.level_without_key_contact)
  if shown.key_contact is some(contact) {
    buyer = ["Dana", "Eli", "Flo"].find_where(name => name == contact.profile.name) else never
    expect falls_to[buyer] == shown.level_without_key_contact and falls_to[buyer] < shown.level
  } else {
    expect falls_to.all(level => level == shown.level)
  }
}
