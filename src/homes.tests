import test_tabs { css }
import server/scenarios { TestClient }
import ./account { joined, signed_in }
import ./main { play }
import ./people { id_of, invited }

pub fn added_home(name: Str) -> Text {
  signed_in("admin").send(Server.homes.add(HomeDetails { name }))
}

// Returns someone who has been invited, and listed at this home.
pub fn resident_of(home_id: Str, name: Str) -> TestClient {
  (resident, id) = invited(name)
  signed_in("admin").send(Server.homes.move_in(home_id, id))
  resident
}

test "the office adds homes, which are listed by name" with scenarios, test_tabs {
  play(() => {
    tab = signed_in("admin").open_tab("/")
    expect tab.is_visible("The office hasn't added any homes yet.")
    for name in ["Villa 10", "Villa 9", "annex"] {
      tab.click("Add a home")
      tab.type("Name", name)
      tab.click("Add home")
    }

    expect tab.texts(css("tbody tr > :first-child")) == ["annex", "Villa 9", "Villa 10"]
  })
}

test "two homes can't have the same name" with scenarios {
  play(() => {
    _ = added_home("The Lodge")
    expect added_home("the lodge ") fails e and e.message == "Another home has that name."
  })
}

test "only the office adds a home, and a resident can't list them" with scenarios {
  play(() => {
    (ann, (hal, _)) = (joined("ann"), invited("hal", :handyman))
    adding = Server.homes.add(HomeDetails { name: "Lodge" })
    expect hal.send(adding) fails e and e.message == "Only the office can do that."
    expect ann.send(Server.homes.list()) fails e and e.kind is :forbidden
    expect hal.send(Server.homes.list()).is_empty()
  })
}

test "the office renames a home, and lists who lives there" with scenarios, test_tabs {
  play(() => {
    _ = (resident_of(added_home("Lodge"), "ann"), invited("bo"), added_home("Villa"))
    tab = signed_in("admin").open_tab("/homes")
    tab.click("Lodge")
    tab.type("Name", "Gate Lodge")
    tab.click("Save details")
    tab.type("Add a resident", "bo (bo@example.com)")
    tab.click("Add")
    tab.click("Homes")
    expect tab.texts(css("tbody tr > :first-child")) == ["Gate Lodge", "Villa"]
    expect tab.texts(css("tbody tr > :nth-child(3)")) == ["ann, bo", "Nobody listed"]

    tab.click("Gate Lodge")
    tab.click("Take off ann")
    expect tab.texts(css(".residents strong")) == ["bo"]
  })
}

test "a person lives in one home, and the last one can't just be taken off" with scenarios {
  play(() => {
    (lodge, villa, office) = (added_home("Lodge"), added_home("Villa"), signed_in("admin"))
    office.send(Server.people.invite("ann", "ann@example.com", :resident))
    ann_id = id_of(office, "ann")
    office.send(Server.homes.move_in(lodge, ann_id))

    is_housed = "ann is listed at Lodge. Take them off that home first."
    expect office.send(Server.homes.move_in(villa, ann_id)) fails e and e.message == is_housed
    expect office.send(Server.people.withdraw(ann_id)) fails e and e.message == is_housed
    expect office.send(Server.homes.move_out(lodge, ann_id)) fails e
      and e.message.contains("hand the home over")
  })
}

test "someone in the office can move into a free home, but not in with others" with scenarios {
  play(() => {
    (lodge, villa, office) = (added_home("Lodge"), added_home("Villa"), signed_in("admin"))
    (_, own_id) = (resident_of(lodge, "ann"), id_of(office, "admin"))
    expect office.send(Server.homes.move_in(lodge, own_id)) fails e and e.kind is :forbidden
    office.send(Server.homes.move_in(villa, own_id))
  })
}
