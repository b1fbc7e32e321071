import test_tabs
import server/scenarios { anonymous, checkpoint }
import ./main { play }
import ./movers
import ./reset
import ./support/accounts { id_of, invited, mailed_code, signed_in }
import ./support/diaries { timeline_for }
import ./support/fixtures { ann_cy_and_bo, write_fingerprints }
import ./support/lists { add_to_list, agenda }

test "an admin invites someone as a coordinator, demotes them, and disables them"
    with scenarios, test_tabs {
  play(() => {
    (office, since) = (signed_in("admin").open_tab("/account"), checkpoint())
    office.click("Account menu")
    office.click("People")
    office.type("Their name", "ann")
    office.type("Their email", "ann@example.com")
    office.type("Their role", "coordinator")
    office.click("Invite")
    anonymous().send(Server.reset.set_password(mailed_code("ann", since), "a-password"))

    ann = signed_in("ann")
    expect ann.send(Server.people.list()).size == 2
    office.click("Make ann@example.com mover")
    expect ann.send(Server.people.list()) fails e and e.kind is :forbidden
    office.click("Disable ann@example.com")
    expect ann.send(Server.people.list()) fails e and e.kind is :signed_out
  })
}

test "a coordinator can't give a role, or change their equals or an admin" with scenarios {
  play(() => {
    ((ann, _), _) = (invited("ann", :coordinator), invited("bo", :coordinator))
    inviting = Server.people.invite("cy", "cy@example.com", :coordinator)
    expect ann.send(inviting) fails e and e.kind is :forbidden
    for person in ann.send(Server.people.list()) {
      expect ann.send(Server.people.set_disabled(person.id, true)) fails e and e.kind is :forbidden
    }
  })
}

test "an admin can disable another, even the first, but not themselves" with scenarios {
  play(() => {
    ((ann, ann_id), first) = (invited("ann", :admin), signed_in("admin"))
    ann.send(Server.people.set_disabled(id_of(ann, "admin"), true))
    expect first.send(Server.people.list()) fails e and e.kind is :signed_out
    expect ann.send(Server.people.set_disabled(ann_id, true)) fails e and e.kind is :forbidden
  })
}

test "a disabled mover's advice stays, and a coordinator can enable them" with scenarios {
  play(() => {
    ((ann, cy, _), admin) = (ann_cy_and_bo(), signed_in("admin"))
    add_to_list(cy, write_fingerprints(ann))
    ann_id = id_of(admin, "ann")
    admin.send(Server.people.set_disabled(ann_id, true))
    expect anonymous().send(Server.account.sign_in("ann@example.com", "a-password")) fails _
    expect timeline_for(cy) == ["2027-04-01 Fingerprints"]
    expect cy.send(Server.movers.roster()).others.map(mover => mover.name) == ["ann"]
    expect agenda(cy) == ["due_soon 2027-03-12 Give biometrics"]

    invited("kim", :coordinator).0.send(Server.people.set_disabled(ann_id, false))
    expect signed_in("ann").send(Server.account.my_name()) == "ann"
  })
}
