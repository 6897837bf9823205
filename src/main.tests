import calls { Seen }
import tasks
import test_tabs { becomes_true, css, open_tab }
import extra/data_table { Query }
import server/scenarios { checkpoint, kill, power_loss, start }
import ./absences
import ./account
import ./handover
import ./home_page
import ./logbook
import ./requests
import ./rounds
import ./scenes {
  added_check, added_home, as_seen, busy_week, family_away, first_request, handyman, invited,
  listed_check, listed_first, lodge_on, lodge_with_neighbors, mailed_code, march, office_adds,
  partner_of, play, resident_of, running_absence, sign_in_by_form, signed_in, tenancy_of, to_do,
  trip, waiting,
}

test "README.md's example goes from an empty server to the handyman's first tick"
    with scenarios, test_tabs {
  play(() => {
    (tab, since) = (open_tab("/"), checkpoint())
    sign_in_by_form(tab, "admin", "a-password")
    tab.click("Add a home")
    tab.type("Name", "Lodge")
    tab.click("Add home")

    tab.click("People")
    tab.click("Invite someone")
    tab.type("Their name", "Hal")
    tab.type("Their email", "hal@example.com")
    tab.type("Their role", "handyman")
    tab.click("Send invitation")
    tab.visit("/reset#{mailed_code("hal", since)}")
    tab.type("Password", "another-long-password")
    tab.click("Set password")
    tab.click("Sign in with it")
    sign_in_by_form(tab, "hal", "another-long-password")

    for target in [
      "Checks",
      "Start with five usual checks",
      "Homes",
      "Lodge",
      "Record an absence",
    ] {
      tab.click(target)
    }

    tab.type("Empty from", "2027-02-25")
    tab.click("Save absence")
    tab.click("Today")
    expect tab.texts(css(".visit :is(h2, .where, header .badge, h3, .title > *, .idle, footer p)"))
      == [
        "Lodge",
        "No return date",
        "1 to do",
        "Walk the house",
        "Due today",
        "Idle 4 days, can wait 4",
        "While you're there",
        "Run the taps",
        "Due Thu, Mar 4",
        "Idle 4 days, can wait 7",
        "Next visit Fri, Mar 5 (in 4 days)",
        "If you leave the extra: Thu, Mar 4 (in 3 days)",
      ]

    tab.click("Tick off Walk the house at Lodge")
    expect tab.texts(listed_first) == ["Walk the house", "Done today"]
      and tab.is_visible("Finished")
    tab.click("Logbook")
    expect tab.texts(css("tbody tr > :nth-child(3)")) == ["Walk the house"]
  })
}

// ## People who act at once

test "of two partners who record clashing dates at once, one is told" with scenarios {
  simulate(only: [], () => play(() => {
    lodge = added_home("Lodge")
    ann = resident_of(lodge, "ann")
    (partners, home) = ([ann, partner_of(ann, lodge, "bo")], as_seen(ann, lodge))
    replies =
      tasks.map_index(2, i => partners[i].post_call(Server.absences.record(home, trip(5 + i, 20))))
    expect replies.count(reply => reply.contains("That runs into the absence")) == 1
    expect partners[0].send(Server.home_page.get(lodge)).upcoming.size == 1
  }))
}

test "of two handymen who tick off the same check at once, one is told" with scenarios {
  simulate(only: [], () => play(() => {
    (crew, (ann, lodge)) =
      ([handyman(), invited("ivo", :handyman).0], family_away("Lodge", "ann", 1, 9))
    ticking = Server.rounds.tick(as_seen(ann, lodge), added_check(crew[0], "Taps", 1))
    replies = tasks.map_index(2, i => crew[i].post_call(ticking))
    expect replies.count(reply => reply.contains("has already ticked that off today")) == 1
    expect ann.send(Server.home_page.get(lodge)).history.size == 1
  }))
}

test "ticking off a whole card saves all or none, whatever else is ticked off at once"
    with scenarios {
  simulate(only: [], () => play(() => {
    (lodge, (ivo, _)) = (lodge_on(5), invited("ivo", :handyman))
    all = Server.rounds.tick_all(lodge.card())
    taps = Server.rounds.tick(as_seen(ivo, lodge.id), listed_check(ivo, "Taps").id)
    replies = tasks.map_index(3, i => match i {
      0 => lodge.hal.post_call(all)
      1 => ivo.post_call(all)
      else => ivo.post_call(taps)
    })

    refused = replies.map(it => it.contains("nothing was ticked off") or it.contains("already"))
    expect refused.count(it => it) == 2
    expect lodge.logged() == match refused.find(false) {
      some(0) => ["Walk by hal", "Taps by hal"]
      some(1) => ["Walk by ivo", "Taps by ivo"]
      else => ["Taps by ivo"]
    }
  }))
}

test "a tick that races an early return is either kept or refused" with scenarios {
  simulate(only: [], () => play(() => {
    (hal, (ann, lodge)) = (handyman(), family_away("Lodge", "ann", 1, 9))
    ticking = Server.rounds.tick(as_seen(hal, lodge), added_check(hal, "Taps", 1))
    returning = Server.absences.come_home(as_seen(ann, lodge), Seen.of(running_absence(ann, lodge)))
    replies = tasks.map_index(2, i => if i == 0 {
      hal.post_call(ticking)
    } else {
      ann.post_call(returning)
    })

    home = ann.send(Server.home_page.get(lodge))
    expect home.current is none and hal.send(Server.rounds.today()).visits.is_empty()
    expect home.history.size == if replies[0].contains("it's off the rounds") { 0 } else { 1 }
  }))
}

test "of an agreement, a refusal and a withdrawal that come at once, just one counts"
    with scenarios {
  simulate(only: [], () => play(() => {
    lodge = lodge_with_neighbors()
    al = partner_of(lodge.ann, lodge.id, "al")
    office_adds(lodge.id, "bo")
    request = first_request(al, lodge.id)
    replies = tasks.map_index(3, i => match i {
      0 => lodge.ann.post_call(Server.requests.agree(request))
      1 => al.post_call(Server.requests.decline(request))
      else => lodge.office.post_call(Server.requests.withdraw(request))
    })

    were_late = replies.map(reply => reply.contains("already been answered or withdrawn"))
    expect were_late.count(it => it) == 2 and waiting(lodge.office).is_empty()
    expect (signed_in("bo").send(Server.account.me()).home_id is none) == were_late[0]
  }))
}

test "of an agreement and a handover that come at once, one is refused" with scenarios {
  simulate(only: [], () => play(() => {
    lodge = lodge_with_neighbors()
    office_adds(lodge.id, "bo")
    agreeing = Server.requests.agree(first_request(lodge.ann, lodge.id))
    handing_over = Server.handover.hand_over(tenancy_of(lodge.id), none)
    replies = tasks.map_index(2, i => if i == 0 {
      lodge.ann.post_call(agreeing)
    } else {
      lodge.office.post_call(handing_over)
    })

    was_agreed = replies[1].contains("changed since you saw it")
    expect replies[0].contains("Only someone who is listed") == not was_agreed
    expect lodge.hal.send(Server.home_page.get(lodge.id)).family
      == if was_agreed { "ann, bo" } else { "" }
    expect waiting(lodge.office).is_empty()
  }))
}

test "an absence or a tick that races a handover never reaches the next family" with scenarios {
  simulate(only: [], () => play(() => {
    lodge = lodge_with_neighbors()
    hal = lodge.hal
    (home, taps) = (as_seen(hal, lodge.id), listed_check(hal, "Taps").id)
    handing_over = Server.handover.hand_over(tenancy_of(lodge.id), march(20))
    replies = tasks.map_index(3, i => match i {
      0 => hal.post_call(Server.absences.record(home, trip(25, 31)))
      1 => hal.post_call(Server.rounds.tick(home, taps, "For Ann"))
      else => lodge.office.post_call(handing_over)
    })

    page = lodge.office.send(Server.home_page.get(lodge.id))
    expect page.upcoming.is_empty() and page.history.is_empty()
    expect hal.send(Server.logbook.page(Query {})).total
      == if replies[1].contains("has changed hands") { 1 } else { 2 }
  }))
}

// ## Lost replies and restarts

test "a tick whose reply is lost is saved once, with no complaint" with scenarios, test_tabs {
  play(() => {
    hal = busy_week()
    board = hal.open_tab("/rounds")
    board.set_network(:lost_reply(1))
    board.click("Tick off Taps at Annex")
    expect becomes_true(30s, () => board.is_visible("Undo Taps at Annex"))
    expect not board.screen().contains("already ticked")
    expect hal.send(Server.logbook.page(Query {})).total == 1
  })
}

test "a whole card whose reply is lost is saved once, with no complaint" with scenarios, test_tabs {
  play(() => {
    lodge = lodge_on(5)
    board = lodge.hal.open_tab("/rounds")
    board.set_network(:lost_reply(1))
    board.click("Tick off all at Lodge")
    expect becomes_true(30s, () => board.is_visible("Undo Taps at Lodge"))
    expect not board.screen().contains("changed")
    expect lodge.logged() == ["Walk by hal", "Taps by hal"]
  })
}

test "the rounds are the same after a crash or a power cut" with scenarios {
  is_power_cut = each(false, true)
  play(() => {
    hal = busy_week()
    lodge = copy hal.send(Server.rounds.today()).visits[0]
    same_call = hal.with_header("idempotency-key", "k1")
    ticking = Server.rounds.tick(lodge.as_seen, lodge.jobs[0].check_id, "Clear.")
    same_call.send(ticking)
    before = hal.send(Server.rounds.today())
    if is_power_cut { power_loss() } else { kill() }
    start([])
    same_call.send(ticking)
    expect hal.send(Server.rounds.today()) == before
    expect to_do(hal) == ["Lodge: Fridge", "Annex: Taps"]
  })
}
