import test_tabs
import server/scenarios { anonymous, checkpoint }
import ./home_page
import ./reset
import ./scenes { id_of, invited, lodge_on, mailed_code, play, signed_in, to_do }

test "the office invites a colleague, demotes them, and disables them" with scenarios, test_tabs {
  play(() => {
    (office, since) = (signed_in("admin").open_tab("/people"), checkpoint())
    office.click("Invite someone")
    office.type("Their name", "ann")
    office.type("Their email", "ann@example.com")
    office.type("Their role", "office")
    office.click("Send invitation")
    anonymous().send(Server.reset.set_password(mailed_code("ann", since), "a-password"))

    ann = signed_in("ann")
    expect ann.send(Server.people.list()).size == 2
    office.click("Change ann@example.com")
    office.click("Make resident")
    expect ann.send(Server.people.list()) fails e and e.kind is :forbidden
    office.click("Change ann@example.com")
    office.click("Disable account")
    expect ann.send(Server.people.list()) fails e and e.kind is :signed_out
  })
}

test "the office is asked before it makes someone a handyman" with scenarios, test_tabs {
  play(() => {
    (ann, _) = invited("ann")
    tab = signed_in("admin").open_tab("/people")
    for (answer, role) in [("Cancel", Role.resident), ("Give role", Role.handyman)] {
      tab.click("Change ann@example.com")
      tab.click("Make handyman")
      expect tab.is_visible("A handyman sees when every home is empty.")
      tab.click(answer)
      expect ann.send(Server.account.me()).role == role
    }
  })
}

test "a home stays on the rounds, and private, while its resident's account is disabled"
    with scenarios, test_tabs {
  play(() => {
    lodge = lodge_on(5)
    tab = lodge.office.open_tab("/people")
    tab.click("Change ann@example.com")
    tab.click("Disable account")
    expect lodge.ann.send(Server.account.me()) fails e and e.kind is :signed_out
    expect to_do(lodge.hal) == ["Lodge: Walk"]
    expect lodge.office.send(Server.home_page.get(lodge.id)) fails e and e.kind is :not_found
    expect lodge.office.send(Server.homes.list()).map(home => home.occupancy) == [:hidden]

    tab.click("Change ann@example.com")
    tab.click("Enable account")
    expect signed_in("ann").open_tab("/").is_visible("Empty for 4 days")
  })
}

test "the handyman can't invite anyone, give a role or disable an account" with scenarios {
  play(() => {
    ((hal, _), (_, ann_id)) = (invited("hal", :handyman), invited("ann"))
    inviting = Server.people.invite("cy", "cy@example.com", :resident)
    expect hal.send(inviting) fails e and e.kind is :forbidden
    expect hal.send(Server.people.set_role(ann_id, :handyman)) fails e and e.kind is :forbidden
    expect hal.send(Server.people.set_disabled(ann_id, true)) fails e and e.kind is :forbidden
  })
}

test "someone in the office can disable another, but can't change themselves" with scenarios {
  play(() => {
    ((ann, ann_id), first) = (invited("ann", :office), signed_in("admin"))
    ann.send(Server.people.set_disabled(id_of(ann, "admin"), true))
    expect first.send(Server.people.list()) fails e and e.kind is :signed_out
    expect ann.send(Server.people.set_disabled(ann_id, true)) fails e and e.kind is :forbidden
    expect ann.send(Server.people.set_role(ann_id, :handyman)) fails e and e.kind is :forbidden
  })
}
