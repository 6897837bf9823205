import test_tabs
import server/scenarios { anonymous, checkpoint }
import ./reset
import ./scenes { id_of, invited, mailed_code, play, signed_in }

test "the office invites a colleague, demotes them, and disables them" with scenarios, test_tabs {
  play(() => {
    (office, since) = (signed_in("admin").open_tab("/people"), checkpoint())
    office.click("Invite someone")
    office.type("Their name", "ann")
    office.type("Their email", "ann@example.com")
    office.type("Their role", "office")
    office.click("Send invitation")
    anonymous().send(Server.reset.set_password(mailed_code("ann", since), "a-password"))

    ann = signed_in("ann")
    expect ann.send(Server.people.list()).size == 2
    office.click("Change ann@example.com")
    office.click("Make resident")
    expect ann.send(Server.people.list()) fails e and e.kind is :forbidden
    office.click("Change ann@example.com")
    office.click("Disable account")
    expect ann.send(Server.people.list()) fails e and e.kind is :signed_out
  })
}

test "the handyman can't invite anyone, give a role or disable an account" with scenarios {
  play(() => {
    ((hal, _), (_, ann_id)) = (invited("hal", :handyman), invited("ann"))
    inviting = Server.people.invite("cy", "cy@example.com", :resident)
    expect hal.send(inviting) fails e and e.kind is :forbidden
    expect hal.send(Server.people.set_role(ann_id, :handyman)) fails e and e.kind is :forbidden
    expect hal.send(Server.people.set_disabled(ann_id, true)) fails e and e.kind is :forbidden
  })
}

test "someone in the office can disable another, but can't change themselves" with scenarios {
  play(() => {
    ((ann, ann_id), first) = (invited("ann", :office), signed_in("admin"))
    ann.send(Server.people.set_disabled(id_of(ann, "admin"), true))
    expect first.send(Server.people.list()) fails e and e.kind is :signed_out
    expect ann.send(Server.people.set_disabled(ann_id, true)) fails e and e.kind is :forbidden
    expect ann.send(Server.people.set_role(ann_id, :handyman)) fails e and e.kind is :forbidden
  })
}
