// What the server does with "Still holds", whatever a page sends it.
import calls { Seen }
import tasks
import server/scenarios { TestClient, power_loss, start }
import ../../share/stages { Fact }
import ../confirmations
import ../deals
import ../main { play }
import ../people
import ../playbook
import ../helpers/accounts { invited, joined, signed_in }
import ../helpers/calendar { february, march }
import ../helpers/deal_calls {
  add_contact, confirm, confirm_on, confirming, dossier_of, leaving, renewing, seen_by,
}
import ../helpers/lifetimes { Budgeted, set_up_two_lifetimes }
import ../helpers/playbook_calls { budget, fact_at, give_lifetime, need, reword_fact, signing_date }

with scenarios

fn facts_at(client: TestClient, numbers: [Int]) -> List<Fact> {
  numbers.map(number => fact_at(client, number))
}

test "facts are recorded once each and in the playbook's order, however they're sent" {
  play(() => {
    Budgeted { ann, fleet, dana, .. } = set_up_two_lifetimes()
    ann.send(renewing(fleet, dana, facts_at(ann, [signing_date, need, budget, need]), march(1)))
    deal = dossier_of(ann, fleet)
    expect deal.confirmations[8..].map(it => it.fact_id)
      == facts_at(ann, [need, budget, signing_date]).map(it => it.id)
    expect deal.history.size == 10
    expect deal.history[0].action
      == "recorded that Dana's word still holds on “They agree that they have the need”, “A budget is set aside” and “A signing date is set”"
  })
}

test "only an open deal's rep can record that a word still holds" {
  play(() => {
    Budgeted { meg, ann, fleet, dana, .. } = set_up_two_lifetimes()
    call = renewing(fleet, dana, facts_at(ann, [budget]), march(1))
    expect joined("Bo").send(call) fails e and e.kind is :not_found
    for boss in [meg, signed_in("admin")] {
      expect boss.send(call) fails e and e.message.contains("Only the deal's rep")
    }

    ann.send(Server.deals.close(seen_by(ann, fleet), each(:won, :lost)))
    expect ann.send(call) fails e and e.message.contains("has been closed")
  })
}

test "a rep who has been disabled can't record that a word still holds" {
  play(() => {
    Budgeted { meg, dana, .. } = set_up_two_lifetimes()
    (bo, bo_id) = invited("bo")
    vans = bo.send(Server.deals.open("Northwind", "Vans", 1))
    confirm(bo, vans, dana, [budget])
    call = renewing(vans, dana, facts_at(bo, [budget]), march(1))
    meg.send(Server.people.set_disabled(bo_id, true))
    expect bo.post_call(call).status() == 401
    expect dossier_of(meg, vans).confirmations.size == 1
  })
}

test "a call is refused whole if its last fact can't be recorded" {
  play(() => {
    Budgeted { meg, ann, fleet, dana, eli } = set_up_two_lifetimes()
    last = fact_at(ann, signing_date)
    call = renewing(fleet, dana, [fact_at(ann, budget), last], february(28))
    reason = match each("same day", "later day", "withdrawn", "reworded", "removed") {
      "same day" => {
        confirm_on(february(28), ann, fleet, dana, [signing_date])
        "Dana already confirmed “A signing date is set” on Feb 28, 2027. Untick it, or choose a later day."
      }
      "later day" => {
        confirm_on(march(1), ann, fleet, dana, [signing_date])
        "Dana already confirmed “A signing date is set” on Mar 1, 2027. Untick it, or choose a later day."
      }
      "withdrawn" => {
        // Neither another contact's word will do, nor hers on another deal.
        confirm(ann, fleet, eli, [signing_date])
        confirm(ann, ann.send(Server.deals.open("Northwind", "Vans", 1)), dana, [signing_date])
        hers = dossier_of(ann, fleet).confirmations[signing_date].id
        ann.send(Server.confirmations.withdraw(fleet, hers))
        "Dana has no confirmation of “A signing date is set” on this deal."
      }
      "reworded" => {
        reword_fact(meg, last, "They've signed")
        "A ticked fact has been reworded. Check that it's what they said."
      }
      else => {
        meg.send(Server.playbook.remove_fact(Seen.of(last)))
        "That fact is no longer in the playbook."
      }
    }

    before = dossier_of(ann, fleet)
    expect ann.send(call) fails e and e.message == reason
    expect dossier_of(ann, fleet) == before
  })
}

test "the contact has to be at this customer still, but a lifetime may have changed" {
  play(() => {
    Budgeted { meg, ann, fleet, dana, .. } = set_up_two_lifetimes()
    facts = facts_at(ann, [budget])
    outsider = add_contact(ann, ann.send(Server.deals.open("Globex", "Gears", 1)), "Hal")
    expect ann.send(renewing(fleet, outsider, facts, march(1))) fails e
      and e.message.contains("isn't a contact")

    give_lifetime(meg, budget, 60)
    ann.send(renewing(fleet, dana, facts, february(28)))
    ann.send(leaving(fleet, dana))
    expect ann.send(renewing(fleet, dana, facts, march(1))) fails e
      and e.message.contains("Dana has left")
  })
}

test "of two calls at once that share a fact, one is saved whole and the other not at all" {
  play(() => {
    Budgeted { ann, fleet, dana, .. } = set_up_two_lifetimes()
    racing = [need, budget].map(number => {
      renewing(fleet, dana, facts_at(ann, [number, signing_date]), march(1))
    })

    simulate(only: [], () => {
      replies = tasks.map_index(2, i => ann.post_call(racing[i]))
      expect replies.count(reply => reply.status() == 200) == 1
      expect replies.count(reply => reply.contains("already confirmed")) == 1
    })

    deal = dossier_of(ann, fleet)
    expect deal.confirmations.size == 10 and deal.history.size == 10
  })
}

test "a call is saved once and whole, even if the server crashes or its disk fails" {
  play(() => {
    Budgeted { ann, fleet, dana, .. } = set_up_two_lifetimes()
    call = renewing(fleet, dana, facts_at(ann, [budget, signing_date]), february(28))
    same_sender = ann.with_header("idempotency-key", "first-try")
    _ = simulate(() => same_sender.post_call(call))
    same_sender.send(call)
    power_loss()
    start([])
    deal = dossier_of(ann, fleet)
    expect deal.confirmations.size == 10 and deal.history.size == 10
  })
}

test "a call is told first that its contact has left, and a single confirmation is told last" {
  play(() => {
    Budgeted { meg, ann, fleet, dana, .. } = set_up_two_lifetimes()
    fact = fact_at(ann, budget)
    call = renewing(fleet, dana, [copy fact], march(9))
    has_left = "Dana has left, so their word no longer counts."
    meg.send(leaving(fleet, dana))
    expect confirm_on(march(9), ann, fleet, dana, [budget]) fails e
      and e.message == "That day hasn't come yet."
    expect ann.send(call) fails e and e.message == has_left

    reword_fact(meg, fact, "They've paid")
    expect ann.send(confirming(fleet, fact, dana)) fails e and e.message.contains("reworded")
    expect ann.send(call) fails e and e.message == has_left
    expect dossier_of(ann, fleet).confirmations.size == 8
  })
}
