import test_tabs { css }
import server/scenarios
import ./people
import ./requests
import ./scenes {
  added_home, family_away, first_request, id_of, invited, joined, play, record_absence, resident_of,
  set_calendar, signed_in, trip,
}

test "the office adds homes, which are listed by name" with scenarios, test_tabs {
  play(() => {
    tab = signed_in("admin").open_tab("/")
    expect tab.is_visible("The office hasn't added any homes yet.")
    for name in ["Villa 10", "Villa 9", "annex"] {
      tab.click("Add a home")
      tab.type("Name", name)
      tab.click("Add home")
    }

    expect tab.texts(css("tbody tr > :first-child")) == ["annex", "Villa 9", "Villa 10"]
  })
}

test "two homes can't have the same name" with scenarios {
  play(() => {
    _ = added_home("The Lodge")
    expect added_home("the lodge ") fails e and e.message == "Another home has that name."
  })
}

test "only the office adds a home, and a resident can't list them" with scenarios {
  play(() => {
    (ann, (hal, _)) = (joined("ann"), invited("hal", :handyman))
    adding = Server.homes.add(HomeDetails { name: "Lodge" })
    expect hal.send(adding) fails e and e.message == "Only the office can do that."
    expect ann.send(Server.homes.list()) fails e and e.kind is :forbidden
    expect hal.send(Server.homes.list()).is_empty()
  })
}

test "the office renames a home, and lists who lives there" with scenarios, test_tabs {
  play(() => {
    lodge = added_home("Lodge")
    (ann, _, _) = (resident_of(lodge, "ann"), invited("bo"), added_home("Villa"))
    tab = signed_in("admin").open_tab("/homes")
    tab.click("Lodge")
    tab.type("Name", "Gate Lodge")
    tab.click("Save details")
    tab.type("Add a resident", "bo (bo@example.com)")
    tab.click("Add")
    ann.send(Server.requests.agree(first_request(ann, lodge)))
    tab.click("Homes")
    expect tab.texts(css("tbody tr > :first-child")) == ["Gate Lodge", "Villa"]
    expect tab.texts(css("tbody tr > :nth-child(3)")) == ["ann, bo", "Nobody listed"]

    tab.click("Gate Lodge")
    tab.click("Take off ann")
    expect tab.texts(css(".residents strong")) == ["bo"]
  })
}

test "a person lives in one home, and the last one can't just be taken off" with scenarios {
  play(() => {
    (lodge, villa, office) = (added_home("Lodge"), added_home("Villa"), signed_in("admin"))
    office.send(Server.people.invite("ann", "ann@example.com", :resident))
    ann_id = id_of(office, "ann")
    office.send(Server.homes.move_in(lodge, ann_id))

    is_housed = "ann is listed at Lodge. Take them off that home first."
    expect office.send(Server.homes.move_in(villa, ann_id)) fails e and e.message == is_housed
    expect office.send(Server.people.withdraw(ann_id)) fails e and e.message == is_housed
    expect office.send(Server.homes.move_out(lodge, ann_id)) fails e
      and e.message.contains("hand the home over")
  })
}

test "someone in the office can move into a free home, but not in with others" with scenarios {
  play(() => {
    (lodge, villa, office) = (added_home("Lodge"), added_home("Villa"), signed_in("admin"))
    (_, own_id) = (resident_of(lodge, "ann"), id_of(office, "admin"))
    expect office.send(Server.homes.move_in(lodge, own_id)) fails e and e.kind is :forbidden
    office.send(Server.homes.move_in(villa, own_id))
  })
}

test "the handyman's list says which homes are empty, and the office's doesn't"
    with scenarios, test_tabs {
  play(() => {
    (_, (lu, lodge), _) =
      (family_away("Annex", "al", 1, 9), family_away("Lodge", "lu", 20, 25), added_home("Mews"))
    record_absence(lu, lodge, trip(4, 6))
    today = css("tbody tr > :nth-child(4)")
    expect invited("hal", :handyman).0.open_tab("/homes").texts(today)
      == ["Empty until Mar 9, 2027", "Occupied until Mar 4, 2027", "Occupied"]
    expect signed_in("admin").open_tab("/homes").texts(today) == ["Private", "Private", "Occupied"]
  })
}

test "the office is told what's left to set up" with scenarios, test_tabs {
  play(() => {
    tab = signed_in("admin").open_tab("/")
    expect tab.count(css("#first-steps li")) == 4
    _ = (invited("hal", :handyman), resident_of(added_home("Lodge"), "ann"))
    tab.reload()
    expect tab.texts(css("#first-steps li")) == ["Set the embassy's time zone"]
    set_calendar("Europe/Oslo")
    tab.reload()
    expect not tab.is_visible("Before the rounds can begin")
  })
}

test "a resident with no home is told so, and taken there once they have one"
    with scenarios, test_tabs {
  play(() => {
    ((ann, ann_id), lodge) = (invited("ann"), added_home("Lodge"))
    tab = ann.open_tab("/")
    expect tab.has_text(css("main"), "hasn't listed you at a home")
    signed_in("admin").send(Server.homes.move_in(lodge, ann_id))
    expect test_tabs.becomes_true(3s, () => tab.is_visible("Record an absence"))
  })
}
