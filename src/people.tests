import calls { Edit }
import test_tabs
import server/scenarios { anonymous, checkpoint, start }
import ./main { play }
import ./reset
import ./helpers/accounts { email_of, id_of, invited, mailed_code, signed_in }

test "an admin invites someone as a manager, demotes them, and disables them"
    with scenarios, test_tabs {
  play(() => {
    (office, since) = (signed_in("admin").open_tab("/account"), checkpoint())
    office.click("Team")
    office.type("Their name", "ann")
    office.type("Their email", "ann@example.com")
    office.type("Their role", "manager")
    office.click("Invite")
    anonymous().send(Server.reset.set_password(mailed_code("ann", since), "a-password"))

    ann = signed_in("ann")
    expect ann.send(Server.people.list()).size == 2
    office.click("Make ann@example.com rep")
    expect ann.send(Server.people.list()) fails e and e.kind is :forbidden
    office.click("Disable ann@example.com")
    expect ann.send(Server.people.list()) fails e and e.kind is :signed_out
  })
}

test "a manager can't give a role, or change their equals or an admin" with scenarios {
  play(() => {
    ((ann, _), _) = (invited("ann", :manager), invited("bo", :manager))
    inviting = Server.people.invite("cy", "cy@example.com", :manager)
    expect ann.send(inviting) fails e and e.kind is :forbidden
    for person in ann.send(Server.people.list()) {
      expect ann.send(Server.people.set_disabled(person.id, true)) fails e and e.kind is :forbidden
    }
  })
}

test "an admin can disable another, even the first, but not themselves" with scenarios {
  play(() => {
    ((ann, ann_id), first) = (invited("ann", :admin), signed_in("admin"))
    ann.send(Server.people.set_disabled(id_of(ann, "admin"), true))
    expect first.send(Server.people.list()) fails e and e.kind is :signed_out
    expect ann.send(Server.people.set_disabled(ann_id, true)) fails e and e.kind is :forbidden
  })
}

test "a rep can't pass for the manager, nor the manager's second account for a rep" with scenarios {
  play(() => {
    ((meg, _), (ann, _)) = (invited("Meg", :manager), invited("Ann"))
    expect ann.send(Server.account.rename(Edit.of("Ann", "Meg"))) fails e and e.kind is :invalid
    expect meg.send(Server.people.invite("Ann", "meg2@example.com", :rep)) fails e
      and e.kind is :invalid
  })
}

test "someone who is invited again keeps their name" with scenarios {
  play(() => {
    signed_in("admin").send(Server.people.invite("Ann", email_of("Ann"), :rep))
    expect invited("Ann").0.send(Server.account.my_name()) == "Ann"
  })
}

test "an admin who is added at a later start gets a name of their own" with scenarios {
  play(() => {
    _ = invited("Ann").0.send(Server.account.rename(Edit.of("Ann", "admin 2")))
    start(["ADMIN_EMAIL=bo@example.com"])
    expect signed_in("bo").send(Server.account.my_name()) == "Admin 3"
  })
}

test "an account that has been used keeps its address, even once it's disabled" with scenarios {
  play(() => {
    ((_, bo_id), admin) = (invited("Bo"), signed_in("admin"))
    admin.send(Server.people.set_disabled(bo_id, each(false, true)))
    expect admin.send(Server.people.invite("Cy", email_of("Bo"), :rep)) fails e
      and e.code == "taken"
    expect admin.send(Server.people.withdraw(bo_id)) fails e and e.code == "in_use"
  })
}
