import server/saved_state
import server/scenarios
import ./customers
import ./deals
import ./main { play }
import ./helpers/accounts { joined }
import ./helpers/calendar { february, march }
import ./helpers/deal_calls { add_contact }

with scenarios

test "two reps who sell to one customer share its contacts, and a third can't touch them" {
  play(() => {
    (ann, bo, cy) = (joined("Ann"), joined("Bo"), joined("Cy"))
    anvils = ann.send(Server.deals.open("Acme", "Anvils", 1))
    rockets = bo.send(Server.deals.open("Acme", "Rockets", 1))
    elsewhere = cy.send(Server.deals.open("Globex", "Gears", 1))
    dana = add_contact(ann, anvils, "Dana")
    expect add_contact(bo, rockets, "dana ") fails e
      and e.message == "Dana is already listed at this customer."

    for deal_id in [copy anvils, elsewhere] {
      expect cy.send(Server.contacts.mark_left(deal_id, Seen.of(dana), february(9))) fails e
        and e.kind is :not_found
    }

    bo.send(Server.contacts.mark_left(rockets, Seen.of(dana), february(9)))
    expect ann.send(Server.contacts.mark_left(anvils, Seen.of(dana), february(8))) fails e
      and e.message == "Dana is already marked as having left."
  })
}

test "a departure isn't saved for a day to come, or for a contact who has since been renamed" {
  play(() => {
    ann = joined("Ann")
    anvils = ann.send(Server.deals.open("Acme", "Anvils", 1))
    dana = add_contact(ann, anvils, "Dana")
    expect ann.send(Server.contacts.mark_left(anvils, Seen.of(dana), march(3))) fails e
      and e.message == "That day hasn't come yet."

    renaming = Edit.of(dana.profile, Profile { name: "Eli", job: "" })
    _ = ann.send(Server.contacts.update(anvils, dana.id, renaming))
    expect ann.send(Server.contacts.mark_left(anvils, Seen.of(dana), march(1))) fails e
      and e.code == "changed_elsewhere"
  })
}

test "a stray space makes neither a second customer nor a second witness" {
  play(() => {
    (ann, bo) = (joined("Ann"), joined("Bo"))
    _ = add_contact(ann, ann.send(Server.deals.open("Acme Corp", "Anvils", 1)), "Dana Lee")
    rockets = bo.send(Server.deals.open("Acme  Corp", "Rockets", 1))
    expect bo.send(Server.customers.names()) == ["Acme Corp"]
    expect add_contact(bo, rockets, "Dana\u{a0}Lee") fails e
      and e.message == "Dana Lee is already listed at this customer."
  })
}

test "someone whom an earlier release listed twice can still be marked as gone" {
  var db = State {}, tx = saved_state.fake_tx("ann", march(1).start_of_day(), 0)
  ann = backend.fake_user("ann")
  anvils = deals.open(ann, edit db, edit tx, "Acme", "Anvils", 1)
  acme = customers.find_or_add(edit db, edit tx, "Acme")
  twin = state.Contact { name: "Dana  Lee", job: "" }
  db.contacts.insert((acme, "dana"), state.Contact { name: "Dana Lee", job: "" })
  db.contacts.insert((acme, "twin"), twin)
  mark_left(ann, edit db, edit tx, anvils, Seen.of(contact_of("twin", twin)), february(9))
  expect db.contacts.get((acme, "twin"))?.left_on == february(9)
}
