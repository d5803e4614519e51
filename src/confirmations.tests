import calls { Edit }
import tasks
import server/scenarios { kill, start }
import ./contacts { Profile }
import ./deals
import ./main { play }
import ./helpers/accounts { joined, signed_in }
import ./helpers/acme { Scene, set_scene }
import ./helpers/calendar { march }
import ./helpers/deal_calls { add_contact, confirm, confirming, dossier_of, leaving, summary_of }
import ./helpers/playbook_calls { fact_at, reword_fact }

with scenarios

test "a deal climbs on confirmations, slips at a departure, and recovers on another's word" {
  play(() => {
    Scene { ann, anvils, dana, eli, .. } = set_scene()
    confirm(ann, anvils, eli, [0, 1, 3, 4, 5])
    expect summary_of(ann, anvils).level == 1
    confirm(ann, anvils, dana, [0, 1, 2, 3])
    warned = summary_of(ann, anvils)
    expect warned.level == 3
      and warned.key_contact == dana
      and warned.level_without_key_contact == 1

    ann.send(leaving(anvils, dana))
    kill()
    start([])
    slipped = summary_of(ann, anvils)
    expect slipped.level == 1 and slipped.level_had_nobody_left == 3
    expect slipped.missing == [fact_at(ann, 2)]

    confirm(ann, anvils, eli, [2])
    expect summary_of(ann, anvils).level == 3
  })
}

test "nobody but the deal's rep can add a confirmation" {
  play(() => {
    Scene { meg, anvils, dana, .. } = set_scene()
    expect confirm(joined("Bo"), anvils, dana, [0]) fails e and e.kind is :not_found
    for boss in [meg, signed_in("admin")] {
      expect confirm(boss, anvils, dana, [0]) fails e and e.message.contains("Only the deal's rep")
    }
  })
}

test "a confirmation needs a current contact at this customer, a past day and today's wording" {
  play(() => {
    Scene { meg, ann, anvils, dana, eli } = set_scene()
    outsider = add_contact(ann, ann.send(Server.deals.open("Globex", "Gears", 1)), "Hal")
    expect confirm(ann, anvils, outsider, [0]) fails e and e.message.contains("isn't a contact")
    expect confirm(ann, anvils, eli, [1, 1]) fails e and e.message.contains("already confirmed")
    ann.send(leaving(anvils, dana))
    expect confirm(ann, anvils, dana, [0]) fails e and e.message.contains("Dana has left")

    fact = fact_at(ann, 0)
    expect ann.send(Server.confirmations.add(anvils, Seen.of(fact), eli.id, march(3), "")) fails e
      and e.message == "That day hasn't come yet."
    reword_fact(meg, fact, "They've signed")
    expect ann.send(confirming(anvils, fact, eli)) fails e and e.message.contains("reworded")
    meg.send(Server.playbook.remove_fact(Seen.of(fact_at(meg, 0))))
    expect ann.send(confirming(anvils, fact, eli)) fails e and e.message.contains("no longer in")
  })
}

test "a departure sets back another rep's deal, though a confirmation counts for only one" {
  play(() => {
    Scene { ann, anvils, dana, .. } = set_scene()
    bo = joined("Bo")
    rockets = bo.send(Server.deals.open("Acme", "Rockets", 1))
    confirm(bo, rockets, dana, [0, 1])
    expect summary_of(bo, rockets).level == 1 and summary_of(ann, anvils).level == 0
    ann.send(leaving(anvils, dana))
    expect summary_of(bo, rockets).level == 0
  })
}

test "a confirmation that races its witness's departure doesn't count, whichever comes first" {
  play(() => {
    Scene { meg, ann, anvils, dana, eli } = set_scene()
    confirm(ann, anvils, eli, [0])
    racing = [(copy ann, confirming(anvils, fact_at(ann, 1), dana)), (meg, leaving(anvils, dana))]
    simulate(only: [], () => {
      replies = tasks.map_index(2, i => racing[i].0.post_call(racing[i].1))
      expect replies[0].status() == 200 or replies[0].contains("Dana has left")
      expect replies[1].status() == 200
    })

    expect summary_of(ann, anvils).level == 0
  })
}

test "a confirmation that races its witness's renaming holds the name that its entry gives" {
  play(() => {
    Scene { meg, ann, anvils, dana, .. } = set_scene()
    renaming = Edit.of(dana.profile, Profile { name: "Flo", job: "" })
    racing = [
      ann.new_call(confirming(anvils, fact_at(ann, 0), dana)),
      meg.new_call(Server.contacts.update(anvils, dana.id, renaming)),
    ]

    simulate(only: [], () => {
      expect tasks.map_index(2, i => racing[i].send().status()) == [200, 200]
    })

    saved = dossier_of(ann, anvils)
    if saved.history[0].action.starts_with("recorded that Flo") {
      expect saved.confirmations[0].former_name is none
    } else {
      expect saved.history[1].action.starts_with("recorded that Dana")
      expect saved.confirmations[0].former_name == "Dana"
    }
  })
}

test "of two tabs that record the same confirmation at once, just one is saved" {
  play(() => {
    Scene { ann, anvils, dana, .. } = set_scene()
    call = confirming(anvils, fact_at(ann, 0), dana)
    simulate(only: [], () => {
      replies = tasks.map_index(2, _ => ann.post_call(call))
      expect replies.count(reply => reply.status() == 200) == 1
      expect replies.count(reply => reply.contains("already confirmed")) == 1
    })

    expect dossier_of(ann, anvils).confirmations.size == 1
  })
}
