import test_tabs { becomes_true, css }
import server/scenarios { kill, start }
import ./home_page
import ./people
import ./roles
import ./scenes { fifth_of_march, first_request, id_of, invited, play, trip, waiting }

test "a request lists nobody, and is still there after a restart" with scenarios {
  play(() => {
    embassy = fifth_of_march()
    embassy.add_bo(embassy.lodge)
    taking_off = Server.homes.move_out(embassy.lodge, id_of(embassy.office, "ann"))
    for _ in 0..2 {
      embassy.expect_bo_outside()
      expect waiting(embassy.office) == ["bo at Lodge"]
      newcomers = embassy.ann.send(Server.home_page.get(embassy.lodge)).newcomers
      expect newcomers.map(it => "{it.name}, {it.email}") == ["bo, bo@example.com"]
      expect embassy.office.send(taking_off) fails e and e.message.contains("the last one listed")
      kill()
      start([])
    }
  })
}

test "only the family can answer, and once they agree he sees all that they do" with scenarios {
  play(() => {
    embassy = fifth_of_march()
    embassy.add_bo(embassy.lodge)
    request = first_request(embassy.ann, embassy.lodge)
    for other in [embassy.bo, embassy.cy, embassy.hal, embassy.office] {
      expect other.send(Server.requests.agree(request)) fails e and e.kind is :forbidden
      expect other.send(Server.requests.decline(request)) fails e and e.kind is :forbidden
    }

    embassy.expect_bo_outside()
    expect embassy.hal.send(Server.home_page.get(embassy.lodge)).newcomers.is_empty()
    expect first_request(embassy.ann, embassy.lodge).value == request.value

    embassy.ann.send(Server.requests.agree(request))
    home = embassy.bo.send(Server.home_page.get(embassy.lodge))
    expect home.family == "ann, bo" and home.current?.plan == trip(1, 20)
    expect home.history.map(entry => entry.day.day) == [4] and home.newcomers.is_empty()
    expect waiting(embassy.office).is_empty()
  })
}

test "someone who is waiting can't be added elsewhere until the family declines" with scenarios {
  play(() => {
    embassy = fifth_of_march()
    embassy.add_bo(embassy.lodge)
    for home_id in [embassy.cottage, embassy.lodge] {
      expect embassy.add_bo(home_id) fails e
        and e.message == "bo is waiting to be listed at Lodge. Withdraw that request first."
    }

    request = first_request(embassy.ann, embassy.lodge)
    embassy.ann.send(Server.requests.decline(request))
    expect embassy.ann.send(Server.requests.agree(request)) fails e and e.kind is :not_found
    expect embassy.ann.send(Server.home_page.get(embassy.lodge)).newcomers.is_empty()
    expect waiting(embassy.office).is_empty()
    embassy.expect_bo_outside()

    embassy.add_bo(embassy.cottage)
    expect embassy.bo.send(Server.account.me()).home_id == embassy.cottage
  })
}

test "an answer to a withdrawn request is refused, even if the office has asked again"
    with scenarios {
  play(() => {
    embassy = fifth_of_march()
    embassy.add_bo(embassy.lodge)
    request = first_request(embassy.ann, embassy.lodge)
    for other in [embassy.ann, embassy.bo, embassy.cy, embassy.hal] {
      expect other.send(Server.requests.withdraw(request)) fails e and e.kind is :forbidden
    }

    embassy.office.send(Server.requests.withdraw(request))
    is_gone = "That request has already been answered or withdrawn."
    expect embassy.ann.send(Server.requests.agree(request)) fails e and e.message == is_gone
    expect waiting(embassy.office).is_empty()

    embassy.add_bo(embassy.lodge)
    expect embassy.ann.send(Server.requests.agree(request)) fails e and e.message == is_gone
    expect embassy.ann.send(Server.requests.decline(request)) fails e and e.message == is_gone
    expect waiting(embassy.office) == ["bo at Lodge"]
    embassy.expect_bo_outside()
  })
}

test "a neighbor can't answer a request by passing it off as their own home's" with scenarios {
  play(() => {
    embassy = fifth_of_march()
    embassy.add_bo(embassy.lodge)
    mews = embassy.cy.send(Server.account.me()).home_id else panic("she has a home")
    forged = Seen.of(Newcomer { ..first_request(embassy.ann, embassy.lodge).value, home_id: mews })
    expect embassy.cy.send(Server.requests.agree(forged)) fails e and e.kind is :not_found
    expect embassy.cy.send(Server.requests.decline(forged)) fails e and e.kind is :not_found
    expect embassy.cy.send(Server.home_page.get(mews)).newcomers.is_empty()
  })
}

test "whoever is listed can answer whatever their role, but is still asked" with scenarios {
  role = each(roles.Role.all)
  play(() => {
    (embassy, (di, di_id)) = (fifth_of_march(), invited("di", role))
    embassy.office.send(Server.homes.move_in(embassy.cottage, di_id))
    (if role is :office { di } else { embassy.office }).send(
      Server.homes.move_in(embassy.cottage, embassy.bo_id)
    )
    embassy.expect_bo_outside()
    di.send(Server.requests.agree(first_request(di, embassy.cottage)))
    expect embassy.bo.send(Server.account.me()).home_id == embassy.cottage
  })
}

test "the invitation of someone who is waiting can't be withdrawn" with scenarios {
  play(() => {
    embassy = fifth_of_march()
    embassy.office.send(Server.people.invite("di", "di@example.com", :resident))
    di_id = id_of(embassy.office, "di")
    embassy.office.send(Server.homes.move_in(embassy.lodge, di_id))
    expect embassy.office.send(Server.people.withdraw(di_id)) fails e
      and e.message.contains("is waiting")

    // Inviting her again can change her name, which the family's answer went by.
    stale = first_request(embassy.ann, embassy.lodge)
    embassy.office.send(Server.people.invite("Dinah", "di@example.com", :resident))
    expect embassy.ann.send(Server.requests.agree(stale)) fails e
      and e.message.contains("changed since you saw it")

    embassy.ann.send(Server.requests.decline(first_request(embassy.ann, embassy.lodge)))
    embassy.office.send(Server.people.withdraw(di_id))
  })
}

test "asking for someone whose account is disabled is only a request too" with scenarios {
  play(() => {
    embassy = fifth_of_march()
    embassy.office.send(Server.people.set_disabled(embassy.bo_id, true))
    embassy.add_bo(embassy.lodge)
    expect first_request(embassy.ann, embassy.lodge).value.email == "bo@example.com"
  })
}

// ## The screens

test "a family's screen says who is waiting, and what they'd see" with scenarios, test_tabs {
  play(() => {
    (embassy, (di, di_id)) = (fifth_of_march(), invited("di"))
    tab = embassy.ann.open_tab("/")
    expect tab.count(css(".newcomer")) == 0
    embassy.office.send(Server.homes.move_in(embassy.lodge, di_id))
    embassy.add_bo(embassy.lodge)
    expect becomes_true(3s, () => tab.count(css(".newcomer")) == 2)
    expect tab.texts(css(".newcomer strong")) == ["di (di@example.com)", "bo (bo@example.com)"]
    expect tab.texts(css(".newcomer p"))
      .all(text => text.contains("would see all of this home's absences, past and future"))
    expect tab.texts(css(".newcomer button")) == ["Agree", "Decline", "Agree", "Decline"]

    tab.click("Decline di@example.com")
    tab.click("Agree to bo@example.com")
    expect tab.count(css(".newcomer")) == 0 and tab.texts(css("hgroup p")) == ["ann, bo"]
    expect di.send(Server.account.me()).home_id is none
  })
}

test "the office sees who is waiting at which home, and withdraws the request"
    with scenarios, test_tabs {
  play(() => {
    embassy = fifth_of_march()
    tab = embassy.office.open_tab("/homes/{embassy.lodge}/manage")
    tab.type("Add a resident", "bo (bo@example.com)")
    tab.click("Add")
    expect tab.texts(css(".residents strong")) == ["ann"]
    expect tab.texts(css(".waiting small")) == ["bo@example.com"]

    tab.visit("/homes/{embassy.cottage}/manage")
    expect tab.count(css(".waiting")) == 0
    tab.click("People")
    expect tab.texts(css("tbody tr > :nth-child(4)")) == ["Lodge", "Lodge Waiting", "Mews", "", ""]

    tab.visit("/homes/{embassy.lodge}/manage")
    tab.click("Withdraw the request for bo@example.com")
    expect tab.count(css(".waiting")) == 0 and waiting(embassy.office).is_empty()
  })
}
