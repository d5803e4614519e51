import calls { Edit }
import server/access_test { Customer }
import server/scenarios { TestClient, anonymous, as_user, checkpoint }
import server/two_worlds
import ./account
import ./contacts { Contact, Profile }
import ./customers
import ./deals
import ./main { play }
import ./people
import ./playbook
import ./reset
import ./helpers/accounts { email_of, invited, joined, mailed_code, signed_in }
import ./helpers/acme { Scene, set_scene }
import ./helpers/calendar { february }
import ./helpers/deal_calls { add_contact, confirm, confirming, leaving, renewing, seen_by }
import ./helpers/playbook_calls { fact_at, stage_at }

// This fails if a user can see or change what's another's, or use what's only for staff. It finds
// each export by itself. What the whole team shares is listed here.
test "each route keeps users apart" with scenarios {
  set_time_limit(5m)
  access_test.run(play_with_playbook, set_up_users, [
    :shared("/_calls/reset/*"),
    :shared("/_calls/playbook/list"),
    :shared("/_calls/playbook/changes"),
    :shared("/_calls/customers/names"),
  ])
}

// The test above lets a `:shared` route send anything. This one plays a scene twice, changing only
// a secret, and fails if any route then sends an outsider something different. Copy it for each
// thing that your app hides, such as a private title or a bid.
test "only staff can tell what an invited member's email address is" with scenarios {
  set_time_limit(5m)
  two_worlds.run(play, worlds => {
    (admin, (bo, _)) = (signed_in("admin"), invited("bo"))
    _ = worlds.secretly_either(
      owner: admin,
      outsiders: [bo, anonymous()],
      () => admin.post_call(Server.people.invite("Ann", "ann@example.com", :rep)),
      () => admin.post_call(Server.people.invite("Ann", "amy@example.com", :rep)),
    )
  })
}

test "a rep can't tell the address of someone who is only in other reps' histories" with scenarios {
  set_time_limit(5m)
  two_worlds.run(
    play,
    worlds => {
      (admin, bo, since) = (signed_in("admin"), joined("Bo"), checkpoint())
      _ = bo.send(Server.deals.open("Acme", "Rockets", 1))
      _ = worlds.secretly_either(
        owner: admin,
        outsiders: [bo, anonymous()],
        () => admin.post_call(Server.people.invite("Ann", "ann@example.com", :rep)),
        () => admin.post_call(Server.people.invite("Ann", "amy@example.com", :rep)),
      )

      is_ann = admin.send(Server.people.list()).any(it => it.email == "ann@example.com")
      login = if is_ann { "ann" } else { "amy" }
      anonymous().send(Server.reset.set_password(mailed_code(login, since), "a-password"))

      // The test's random numbers follow its client's name, so that's the same in both worlds.
      signing_in = Server.account.sign_in(email_of(login), "a-password")
      ann = as_user("Ann").with_login(anonymous().post_call(signing_in))
      _ = add_contact(ann, ann.send(Server.deals.open("Acme", "Anvils", 1)), "Dana")
    },
    except: ["POST /_calls/account/sign_in"],  // Bo would be sending Ann's own password.
  )
}

// Bo sells to the same customer, and so shares its contacts, which is as close as a rep can get.
test "a rep can't tell what's in another rep's deal" with scenarios {
  set_time_limit(5m)
  two_worlds.run(play, worlds => {
    Scene { ann, anvils, dana, .. } = set_scene()
    bo = joined("Bo")
    rockets = bo.send(Server.deals.open("Acme", "Rockets", 1))
    confirm(ann, anvils, dana, [0])
    (decisive, idle) = (fact_at(ann, 1), fact_at(ann, 7))
    _ = worlds.secretly_either(
      owner: ann,
      outsiders: [copy bo, anonymous()],
      () => ann.post_call(confirming(anvils, decisive, dana)),
      () => ann.post_call(confirming(anvils, idle, dana)),
    )
    for id in [anvils, rockets] {
      _ = bo.post_call(renewing(id, dana, [decisive], february(10)))
    }

    bo.send(leaving(rockets, dana))
  })
}

// List what a lower role may use after `except`, so that a route that's added later is refused too.
const only_for_admins = """
  /_calls/people/* except /_calls/people/list /_calls/people/invite /_calls/people/withdraw
  /_calls/people/set_disabled /_calls/people/colleagues
  """

fn play_with_playbook(scene: fn()) {
  play(() => {
    signed_in("admin").send(Server.playbook.use_suggested())
    scene()
  })
}

// This is called for each of two users, on one server. If the test can't make an export work, it
// prints a line to add here, and a release waits for that.
fn set_up_users(name: Str) -> Customer {
  (user, signed_out, admin) = (joined(name), joined("old-{name}"), signed_in("admin"))
  expect signed_out.post("/_calls/sign_out", "").status() == 204
  ((clerk, _), (leaver, leaver_id)) =
    (invited("clerk-{name}", :manager), invited("left-{name}", :manager))
  admin.send(Server.playbook.move_stage(stage_at(admin, 3).id, stage_at(admin, 2).id))
  spare = admin.send(Server.deals.open("{name} Ltd", "{name} spare", 1))
  admin.send(Server.deals.hand_over(seen_by(admin, spare), leaver_id))
  work_a_deal(user, name)
  work_a_deal(leaver, "left-{name}")
  Customer {
    people: [user],
    staff: [copy admin, copy clerk, copy leaver],  // They may see every user's data.
    staff_only: [
      "/_calls/people/*",
      "/_calls/playbook/* except /_calls/playbook/list /_calls/playbook/changes",
      "/_calls/deals/hand_over",
    ],
    refused: [(signed_out, "/_calls/account/my_name"), (clerk, only_for_admins)],
    leavers: [(leaver, admin.new_call(Server.people.set_disabled(leaver_id, true)))],
  }
}

// Sends the calls whose arguments have to agree, which the test can't make up.
fn work_a_deal(rep: TestClient, name: Str) {
  id = rep.send(Server.deals.open("{name} Inc", "{name} deal", 500))
  (stayer, mover) = (add_contact(rep, id, "{name} stayer"), add_contact(rep, id, "{name} mover"))
  _ = rep.send(Server.customers.rename(id, Edit.of("{name} Inc", "{name} Corp")))
  confirm(rep, id, stayer, [0])
  rep.send(renewing(id, stayer, [fact_at(rep, 0)], february(11)))
  profile = Profile { ..mover.profile, job: "{name} job" }
  _ = rep.send(Server.contacts.update(id, mover.id, Edit.of(mover.profile, profile)))
  rep.send(leaving(id, Contact { ..mover, profile }))
  rep.send(Server.deals.close(seen_by(rep, id), :lost))
  rep.send(Server.deals.reopen(seen_by(rep, id)))
}
