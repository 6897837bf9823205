import test_tabs { becomes_true, css }
import server/scenarios { kill, start }
import ./absences
import ./home_page
import ./people
import ./roles
import ./scenes {
  Lodge, as_seen, first_request, home_named, id_of, invited, lodge_with_neighbors, office_adds,
  play, signed_in, trip, waiting,
}

// Expects that Bo has no home, and is turned away from the Lodge just as a neighbor is.
fn Lodge.expect_bo_outside(self) {
  (bo, cy, home) = (signed_in("bo"), signed_in("cy"), as_seen(@ann, @id))
  expect bo.send(Server.account.me()).home_id is none
  for outsider in [bo, cy] {
    refusal = "That home isn't yours to see, has changed hands or has been removed."
    expect outsider.send(Server.home_page.get(@id)) fails e
      and e.kind is :not_found
      and e.message == refusal
    expect outsider.send(Server.absences.record(home, trip(25, 28))) fails e
      and e.kind is :not_found
      and e.message == refusal
  }
}

test "the next tenant isn't shown the leave of a family that's still listed" with scenarios {
  play(() => {
    lodge = lodge_with_neighbors()
    office_adds(lodge.id, "bo")
    lodge.expect_bo_outside()
    taking_off = Server.homes.move_out(lodge.id, id_of(lodge.office, "ann"))
    expect lodge.office.send(taking_off) fails e and e.message.contains("the last one listed")
  })
}

test "a request lists nobody, and is still there after a restart" with scenarios {
  play(() => {
    lodge = lodge_with_neighbors()
    office_adds(lodge.id, "bo")
    taking_off = Server.homes.move_out(lodge.id, id_of(lodge.office, "ann"))
    for _ in 0..2 {
      lodge.expect_bo_outside()
      expect waiting(lodge.office) == ["bo at Lodge"]
      newcomers = lodge.ann.send(Server.home_page.get(lodge.id)).newcomers
      expect newcomers.map(it => "{it.name}, {it.email}") == ["bo, bo@example.com"]
      expect lodge.office.send(taking_off) fails e and e.message.contains("the last one listed")
      kill()
      start([])
    }
  })
}

test "only the family can answer a request, and whoever they agree to sees all that they do"
    with scenarios {
  play(() => {
    lodge = lodge_with_neighbors()
    office_adds(lodge.id, "bo")
    request = first_request(lodge.ann, lodge.id)
    for other in [signed_in("bo"), signed_in("cy"), lodge.hal, lodge.office] {
      expect other.send(Server.requests.agree(request)) fails e and e.kind is :forbidden
      expect other.send(Server.requests.decline(request)) fails e and e.kind is :forbidden
    }

    lodge.expect_bo_outside()
    expect lodge.hal.send(Server.home_page.get(lodge.id)).newcomers.is_empty()
    expect first_request(lodge.ann, lodge.id).value == request.value

    lodge.ann.send(Server.requests.agree(request))
    home = signed_in("bo").send(Server.home_page.get(lodge.id))
    expect home.family == "ann, bo" and home.current?.plan == trip(1, 20)
    expect home.history.map(entry => entry.day.day) == [4] and home.newcomers.is_empty()
    expect waiting(lodge.office).is_empty()
  })
}

test "someone who is waiting can't be added elsewhere until the family declines" with scenarios {
  play(() => {
    lodge = lodge_with_neighbors()
    office_adds(lodge.id, "bo")
    for home_id in [home_named("Cottage"), lodge.id] {
      expect office_adds(home_id, "bo") fails e
        and e.message == "bo is waiting to be listed at Lodge. Withdraw that request first."
    }

    request = first_request(lodge.ann, lodge.id)
    lodge.ann.send(Server.requests.decline(request))
    expect lodge.ann.send(Server.requests.agree(request)) fails e and e.kind is :not_found
    expect lodge.ann.send(Server.home_page.get(lodge.id)).newcomers.is_empty()
    expect waiting(lodge.office).is_empty()
    lodge.expect_bo_outside()

    office_adds(home_named("Cottage"), "bo")
    expect signed_in("bo").send(Server.account.me()).home_id == home_named("Cottage")
  })
}

test "an answer to a withdrawn request is refused, even if the office has asked again"
    with scenarios {
  play(() => {
    lodge = lodge_with_neighbors()
    office_adds(lodge.id, "bo")
    request = first_request(lodge.ann, lodge.id)
    for other in [lodge.ann, signed_in("bo"), signed_in("cy"), lodge.hal] {
      expect other.send(Server.requests.withdraw(request)) fails e and e.kind is :forbidden
    }

    lodge.office.send(Server.requests.withdraw(request))
    is_gone = "That request has already been answered or withdrawn."
    expect lodge.ann.send(Server.requests.agree(request)) fails e and e.message == is_gone
    expect waiting(lodge.office).is_empty()

    office_adds(lodge.id, "bo")
    expect lodge.ann.send(Server.requests.agree(request)) fails e and e.message == is_gone
    expect lodge.ann.send(Server.requests.decline(request)) fails e and e.message == is_gone
    expect waiting(lodge.office) == ["bo at Lodge"]
    lodge.expect_bo_outside()
  })
}

test "a neighbor can't answer a request by passing it off as their own home's" with scenarios {
  play(() => {
    lodge = lodge_with_neighbors()
    office_adds(lodge.id, "bo")
    mews = home_named("Mews")
    forged = Seen.of(Newcomer { ..first_request(lodge.ann, lodge.id).value, home_id: mews })
    expect signed_in("cy").send(Server.requests.agree(forged)) fails e and e.kind is :not_found
    expect signed_in("cy").send(Server.requests.decline(forged)) fails e and e.kind is :not_found
    expect signed_in("cy").send(Server.home_page.get(mews)).newcomers.is_empty()
  })
}

test "whoever is listed can answer whatever their role, but is still asked" with scenarios {
  role = each(roles.Role.all)
  play(() => {
    (lodge, (di, _), cottage) = (lodge_with_neighbors(), invited("di", role), home_named("Cottage"))
    office_adds(cottage, "di")
    asker = if role is :office { di } else { lodge.office }
    asker.send(Server.homes.move_in(cottage, id_of(asker, "bo")))
    lodge.expect_bo_outside()
    di.send(Server.requests.agree(first_request(di, cottage)))
    expect signed_in("bo").send(Server.account.me()).home_id == cottage
  })
}

test "the invitation of someone who is waiting can't be withdrawn" with scenarios {
  play(() => {
    lodge = lodge_with_neighbors()
    lodge.office.send(Server.people.invite("di", "di@example.com", :resident))
    di_id = id_of(lodge.office, "di")
    lodge.office.send(Server.homes.move_in(lodge.id, di_id))
    expect lodge.office.send(Server.people.withdraw(di_id)) fails e
      and e.message.contains("is waiting")

    // Inviting her again can change her name, which the family's answer went by.
    stale = first_request(lodge.ann, lodge.id)
    lodge.office.send(Server.people.invite("Dinah", "di@example.com", :resident))
    expect lodge.ann.send(Server.requests.agree(stale)) fails e
      and e.message.contains("changed since you saw it")

    lodge.ann.send(Server.requests.decline(first_request(lodge.ann, lodge.id)))
    lodge.office.send(Server.people.withdraw(di_id))
  })
}

test "asking for someone whose account is disabled is only a request too" with scenarios {
  play(() => {
    lodge = lodge_with_neighbors()
    lodge.office.send(Server.people.set_disabled(id_of(lodge.office, "bo"), true))
    office_adds(lodge.id, "bo")
    expect first_request(lodge.ann, lodge.id).value.email == "bo@example.com"
  })
}

// ## The screens

test "a family's screen says who is waiting, and what they'd see" with scenarios, test_tabs {
  play(() => {
    (lodge, (di, di_id)) = (lodge_with_neighbors(), invited("di"))
    tab = lodge.ann.open_tab("/")
    expect tab.count(css(".newcomer")) == 0
    lodge.office.send(Server.homes.move_in(lodge.id, di_id))
    office_adds(lodge.id, "bo")
    expect becomes_true(3s, () => tab.count(css(".newcomer")) == 2)
    expect tab.texts(css(".newcomer strong")) == ["di (di@example.com)", "bo (bo@example.com)"]
    expect tab.texts(css(".newcomer p"))
      .all(text => text.contains("would see all of this home's absences, past and future"))
    expect tab.texts(css(".newcomer button")) == ["Agree", "Decline", "Agree", "Decline"]

    tab.click("Decline di@example.com")
    tab.click("Agree to bo@example.com")
    expect tab.count(css(".newcomer")) == 0 and tab.texts(css("hgroup p")) == ["ann, bo"]
    expect di.send(Server.account.me()).home_id is none
  })
}

test "the office sees who is waiting at which home, and withdraws the request"
    with scenarios, test_tabs {
  play(() => {
    lodge = lodge_with_neighbors()
    tab = lodge.office.open_tab("/homes/{lodge.id}/manage")
    tab.type("Add a resident", "bo (bo@example.com)")
    tab.click("Add")
    expect tab.texts(css(".residents strong")) == ["ann"]
    expect tab.texts(css(".waiting small")) == ["bo@example.com"]

    tab.visit("/homes/{home_named("Cottage")}/manage")
    expect tab.count(css(".waiting")) == 0
    tab.click("People")
    expect tab.texts(css("tbody tr > :nth-child(4)")) == ["Lodge", "Lodge Waiting", "Mews", "", ""]

    tab.visit("/homes/{lodge.id}/manage")
    tab.click("Withdraw the request for bo@example.com")
    expect tab.count(css(".waiting")) == 0 and waiting(lodge.office).is_empty()
  })
}
