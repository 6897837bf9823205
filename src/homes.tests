import test_tabs { css }
import server/scenarios { TestClient, day, move_clock }
import ./absences { family_away }
import ./account { joined, signed_in }
import ./calendar { set_calendar }
import ./checks { added_check, handyman }
import ./home_page
import ./main { play }
import ./people { id_of, invited }
import ./requests { first_request }
import ./rounds

pub fn added_home(name: Str) -> Text {
  signed_in("admin").send(Server.homes.add(HomeDetails { name }))
}

// A home as its screen shows it after that many handovers.
pub fn as_seen(id: Str, handovers: Int = 0) -> SeenHome { SeenHome { id, handovers } }

// Returns someone who has been invited, and listed at a home where nobody was.
pub fn resident_of(home_id: Str, name: Str) -> TestClient {
  (resident, id) = invited(name)
  signed_in("admin").send(Server.homes.move_in(home_id, id))
  resident
}

test "the office adds homes, which are listed by name" with scenarios, test_tabs {
  play(() => {
    tab = signed_in("admin").open_tab("/")
    expect tab.is_visible("The office hasn't added any homes yet.")
    for name in ["Villa 10", "Villa 9", "annex"] {
      tab.click("Add a home")
      tab.type("Name", name)
      tab.click("Add home")
    }

    expect tab.texts(css("tbody tr > :first-child")) == ["annex", "Villa 9", "Villa 10"]
  })
}

test "two homes can't have the same name" with scenarios {
  play(() => {
    _ = added_home("The Lodge")
    expect added_home("the lodge ") fails e and e.message == "Another home has that name."
  })
}

test "only the office adds a home, and a resident can't list them" with scenarios {
  play(() => {
    (ann, (hal, _)) = (joined("ann"), invited("hal", :handyman))
    adding = Server.homes.add(HomeDetails { name: "Lodge" })
    expect hal.send(adding) fails e and e.message == "Only the office can do that."
    expect ann.send(Server.homes.list()) fails e and e.kind is :forbidden
    expect hal.send(Server.homes.list()).is_empty()
  })
}

test "the office renames a home, and lists who lives there" with scenarios, test_tabs {
  play(() => {
    lodge = added_home("Lodge")
    (ann, _, _) = (resident_of(lodge, "ann"), invited("bo"), added_home("Villa"))
    tab = signed_in("admin").open_tab("/homes")
    tab.click("Lodge")
    tab.type("Name", "Gate Lodge")
    tab.click("Save details")
    tab.type("Add a resident", "bo (bo@example.com)")
    tab.click("Add")
    ann.send(Server.requests.agree(first_request(ann, lodge)))
    tab.click("Homes")
    expect tab.texts(css("tbody tr > :first-child")) == ["Gate Lodge", "Villa"]
    expect tab.texts(css("tbody tr > :nth-child(3)")) == ["ann, bo", "Nobody listed"]

    tab.click("Gate Lodge")
    tab.click("Take off ann")
    expect tab.texts(css(".residents strong")) == ["bo"]
  })
}

test "a person lives in one home, and the last one can't just be taken off" with scenarios {
  play(() => {
    (lodge, villa, office) = (added_home("Lodge"), added_home("Villa"), signed_in("admin"))
    office.send(Server.people.invite("ann", "ann@example.com", :resident))
    ann_id = id_of(office, "ann")
    office.send(Server.homes.move_in(lodge, ann_id))

    is_housed = "ann is listed at Lodge. Take them off that home first."
    expect office.send(Server.homes.move_in(villa, ann_id)) fails e and e.message == is_housed
    expect office.send(Server.people.withdraw(ann_id)) fails e and e.message == is_housed
    expect office.send(Server.homes.move_out(lodge, ann_id)) fails e
      and e.message.contains("hand the home over")
  })
}

test "someone in the office can move into a free home, but not in with others" with scenarios {
  play(() => {
    (lodge, villa, office) = (added_home("Lodge"), added_home("Villa"), signed_in("admin"))
    (_, own_id) = (resident_of(lodge, "ann"), id_of(office, "admin"))
    expect office.send(Server.homes.move_in(lodge, own_id)) fails e and e.kind is :forbidden
    office.send(Server.homes.move_in(villa, own_id))
  })
}

test "the handyman's list says which homes are empty, and the office's doesn't"
    with scenarios, test_tabs {
  play(() => {
    (_, (lu, lodge), _) =
      (family_away("Annex", "al", 1, 9), family_away("Lodge", "lu", 20, 25), added_home("Mews"))
    lu.send(Server.absences.record(as_seen(lodge), household.trip(4, 6)))
    today = css("tbody tr > :nth-child(4)")
    expect invited("hal", :handyman).0.open_tab("/homes").texts(today)
      == ["Empty until Mar 9, 2027", "Occupied until Mar 4, 2027", "Occupied"]
    expect signed_in("admin").open_tab("/homes").texts(today) == ["Private", "Private", "Occupied"]
  })
}

test "the office is told what's left to set up" with scenarios, test_tabs {
  play(() => {
    tab = signed_in("admin").open_tab("/")
    expect tab.count(css("#first-steps li")) == 4
    _ = (invited("hal", :handyman), resident_of(added_home("Lodge"), "ann"))
    tab.reload()
    expect tab.texts(css("#first-steps li")) == ["Set the embassy's time zone"]
    set_calendar("Europe/Oslo")
    tab.reload()
    expect not tab.is_visible("Before the rounds can begin")
  })
}

test "a resident with no home is told so, and taken there once they have one"
    with scenarios, test_tabs {
  play(() => {
    ((ann, ann_id), lodge) = (invited("ann"), added_home("Lodge"))
    tab = ann.open_tab("/")
    expect tab.has_text(css("main"), "hasn't listed you at a home")
    signed_in("admin").send(Server.homes.move_in(lodge, ann_id))
    expect test_tabs.becomes_true(3s, () => tab.is_visible("Record an absence"))
  })
}

// ## Adding someone where a family lives

// It's March 5. Ann is alone at the lodge, and away from the 1st to the 20th. Its taps can wait 3
// days, and were run yesterday. Cy lives elsewhere, Bo has no home, and nobody is at the cottage.
pub data Embassy {
  office: TestClient,
  hal: TestClient,
  ann: TestClient,
  bo: TestClient,
  cy: TestClient,
  bo_id: Text,
  lodge: Text,
  cottage: Text,
  taps: Text,
}

pub fn fifth_of_march() -> Embassy {
  (office, hal, (bo, bo_id)) = (signed_in("admin"), handyman(), invited("bo"))
  ((ann, lodge), cy) = (family_away("Lodge", "ann", 1, 20), resident_of(added_home("Mews"), "cy"))
  taps = added_check(hal, "Taps", 3)
  move_clock(day * 3)
  hal.send(Server.rounds.tick(as_seen(lodge), taps, "All clear."))
  move_clock(day)
  Embassy { office, hal, ann, bo, cy, bo_id, lodge, cottage: added_home("Cottage"), taps }
}

pub fn Embassy.add_bo(self, home_id: Str) { @office.send(Server.homes.move_in(home_id, @bo_id)) }

// Expects that Bo has no home, and is turned away from the lodge just as a neighbor is.
pub fn Embassy.expect_bo_outside(self) {
  expect @bo.send(Server.account.me()).home_id is none
  for outsider in [@bo, @cy] {
    refusal = "That home isn't yours to see, has changed hands or has been removed."
    expect outsider.send(Server.home_page.get(@lodge)) fails e
      and e.kind is :not_found
      and e.message == refusal
    expect outsider.send(Server.absences.record(as_seen(@lodge), household.trip(25, 28))) fails e
      and e.kind is :not_found
      and e.message == refusal
  }
}

test "the next tenant isn't shown the leave of a family that's still listed" with scenarios {
  play(() => {
    embassy = fifth_of_march()
    embassy.add_bo(embassy.lodge)
    embassy.expect_bo_outside()
    taking_off = Server.homes.move_out(embassy.lodge, id_of(embassy.office, "ann"))
    expect embassy.office.send(taking_off) fails e and e.message.contains("the last one listed")
  })
}
