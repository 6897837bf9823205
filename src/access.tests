import calls { Edit, Seen }
import test_tabs { css }
import server/access_test { Customer }
import server/scenarios { Reply, TestClient, anonymous, day, move_clock }
import server/two_worlds
import ./absences
import ./checks { CheckDetails }
import ./home_page
import ./homes
import ./people
import ./rounds
import ./scenes {
  Lodge, added_check, added_home, ann_at_home, as_seen, end_absence, family_away, handyman, id_of,
  invited, joined, listed_check, office_adds, office_hands_over, partner_of, play, record_absence,
  resident_of, running_absence, set_calendar, signed_in, tick_off, trip,
}
import ./state { SeenHome }

// This fails if a resident can see or change what's another's, or if a role can use what isn't for
// it. It finds each export by itself, so it covers any that are added later.
test "each route keeps users apart" with scenarios {
  set_time_limit(5m)
  access_test.run(play, set_up_family, [
    :shared("/_calls/account/join"),
    :shared("/_calls/reset/*"),
  ])
}

// Each `two_worlds` test plays a scene twice, changing only a secret, and fails if any route then
// sends an outsider something different.
test "only the office can tell what a member's email address is" with scenarios {
  set_time_limit(5m)
  two_worlds.run(play, worlds => {
    (admin, (bo, _)) = (signed_in("admin"), invited("bo"))
    _ = worlds.secretly_either(
      owner: admin,
      outsiders: [bo, anonymous()],
      () => admin.post_call(Server.people.invite("Ann", "ann@example.com", :resident)),
      () => admin.post_call(Server.people.invite("Ann", "amy@example.com", :resident)),
    )

    for outsider in [bo, anonymous()] { try_other_writes(outsider, "home-0001", "check-0002") }
  })
}

test "no neighbor, colleague in the office or visitor can tell that a family is away"
    with scenarios {
  set_time_limit(5m)
  two_worlds.run(play, worlds => {
    (lodge, (bo, villa)) = (added_home("Lodge"), family_away("Villa", "bo", 1, 9))
    (ann, office, hal) = (resident_of(lodge, "ann"), signed_in("admin"), handyman())
    taps = added_check(hal, "Taps", 3)
    _ = worlds.secretly(owner: ann, outsiders: [bo, office, anonymous()], () => {
      record_absence(ann, lodge, trip(1, 20))
      hal.post_call(Server.rounds.tick(as_seen(hal, lodge), taps, "A leak", true))
    })

    // What's made afterward mustn't count the hidden changes, as an id might.
    tick_off(hal, villa, added_check(hal, "Pool", 3))
    _ = added_home("Mews")
    for outsider in [bo, office, anonymous()] { try_other_writes(outsider, lodge, taps) }
  })
}

test "only the handyman can tell what a check's instructions say" with scenarios {
  set_time_limit(5m)
  two_worlds.run(play, worlds => {
    ((ann, lodge), office, hal) =
      (family_away("Lodge", "ann", 1, 9), signed_in("admin"), handyman())

    // The office sees this one.
    record_absence(hal, added_home("Mews"), trip(1, none))
    taps = CheckDetails { name: "Taps", wait: 3 }
    id = hal.send(Server.checks.add(taps))
    _ = worlds.secretly(owner: hal, outsiders: [ann, office], () => {
      hal.post_call(Server.checks.update(id, Edit.of(taps, CheckDetails {
        ..taps,
        instructions: "4711",
      })))
    })

    for outsider in [ann, office] { try_other_writes(outsider, lodge, id) }
  })
}

// `two_worlds` can't make up arguments for these by itself.
fn try_other_writes(outsider: TestClient, home_id: Str, check_id: Str) {
  details = CheckDetails { name: "Taps", wait: 3 }

  // An outsider can't see how often the home has been handed over, so they guess.
  for handovers in 0..=1 {
    home = SeenHome { id: home_id, handovers }
    _ = outsider.post_call(Server.absences.set_notes(home, Edit.of("", "Hello")))
  }

  _ = outsider.post_call(Server.checks.add_usual())
  _ = outsider.post_call(Server.checks.add(details))
  _ = outsider.post_call(Server.checks.update(check_id, Edit.of(details, details)))
}

// ## What a handover hides

// Ann is at home, and the taps can wait 3 days. This also returns Bo, who is to live there next.
fn lodge_before_bo() -> (Lodge, TestClient) {
  lodge = ann_at_home()
  _ = added_check(lodge.hal, "Taps", 3)
  (lodge, invited("bo").0)
}

// A secret has to end with a whole reply, which `Lodge.tick` doesn't give.
fn Lodge.post_leak(self) -> Reply {
  @hal.post_call(
    Server.rounds.tick(as_seen(@hal, @id), listed_check(@hal, "Taps").id, "A leak", true)
  )
}

// After a handover, the office looks at the home while nobody is listed, and Bo once he has moved
// in.
fn Lodge.look_for_traces(self, bo: TestClient) {
  _ = @office.send(Server.home_page.get(@id))
  _ = @office.send(Server.homes.list())
  office_adds(@id, "bo")
  taps = listed_check(@hal, "Taps").id
  for outsider in [bo, @office] { try_other_writes(outsider, @id, taps) }

  // `two_worlds` can't make up an early return here, so Bo makes one, and puts the gap back.
  gap = running_absence(bo, @id)
  end_absence(bo, @id)
  record_absence(bo, @id, gap.plan)
}

test "the next family can't tell that the last one was ever away before they left" with scenarios {
  set_time_limit(5m)
  two_worlds.run(play, worlds => {
    (lodge, bo) = lodge_before_bo()
    _ = worlds.secretly(owner: lodge.hal, outsiders: [bo, lodge.office], () => {
      record_absence(lodge.ann, lodge.id, trip(1, 3))
      record_absence(lodge.ann, lodge.id, trip(20, 25))
      lodge.post_leak()
    })

    move_clock(day * 4)
    office_hands_over(lodge.id)
    lodge.look_for_traces(bo)
  })
}

test "the next family can't tell that the last one came home on the morning of the handover"
    with scenarios {
  set_time_limit(5m)
  two_worlds.run(play, worlds => {
    (lodge, bo) = lodge_before_bo()
    move_clock(day * 4)
    _ = worlds.secretly(owner: lodge.hal, outsiders: [bo, lodge.office], () => {
      record_absence(lodge.ann, lodge.id, trip(1, 20))
      _ = lodge.post_leak()
      lodge.ann.post_call(
        Server.absences.come_home(
          as_seen(lodge.ann, lodge.id),
          Seen.of(running_absence(lodge.ann, lodge.id)),
        )
      )
    })

    office_hands_over(lodge.id)
    lodge.look_for_traces(bo)
  })
}

test "the next family can't tell of a canceled absence whose tick a new zone put in the future"
    with scenarios {
  set_time_limit(5m)
  two_worlds.run(play, worlds => {
    (lodge, bo) = lodge_before_bo()
    _ = worlds.secretly(owner: lodge.hal, outsiders: [bo, lodge.office], () => {
      record_absence(lodge.ann, lodge.id, trip(1, none))
      _ = lodge.post_leak()
      lodge.ann.post_call(
        Server.absences.cancel(
          as_seen(lodge.ann, lodge.id),
          Seen.of(running_absence(lodge.ann, lodge.id)),
        )
      )
    })

    set_calendar("Pacific/Honolulu")  // It's still yesterday there.
    office_hands_over(lodge.id)
    lodge.look_for_traces(bo)
  })
}

test "the next family can't tell of an absence that was running at the handover" with scenarios {
  set_time_limit(5m)
  kind = each(household.AbsenceKind.all)
  two_worlds.run(play, worlds => {
    (lodge, bo) = lodge_before_bo()

    // The end of a gap between postings is the next family's own arrival, which they do see.
    returns = if kind is :leave { some(12) } else { none }
    _ = worlds.secretly(owner: lodge.hal, outsiders: [bo, lodge.office], () => {
      record_absence(lodge.ann, lodge.id, Plan {
        ..trip(1, returns),
        kind,
        note: "Call us in Oslo",
      })

      if kind is :leave {
        record_absence(lodge.ann, lodge.id, Plan { ..trip(14, 28), kind: :between_postings })
      }

      _ = lodge.ann.send(
        Server.absences.set_notes(as_seen(lodge.ann, lodge.id), Edit.of("", "We're often away."))
      )
      lodge.post_leak()
    })

    move_clock(day * 4)
    office_hands_over(lodge.id)
    lodge.look_for_traces(bo)
  })
}

test "the next family learns of no leave from the handyman's days, or from when they're given"
    with scenarios {
  set_time_limit(5m)
  two_worlds.run(play, worlds => {
    (lodge, bo) = lodge_before_bo()
    _ = worlds.secretly(owner: lodge.hal, outsiders: [bo, lodge.office], () => {
      record_absence(lodge.ann, lodge.id, trip(1, 20))
      lodge.post_leak()
    })

    move_clock(day * 2)
    office_hands_over(lodge.id)
    lodge.look_for_traces(bo)
    looking = Server.home_page.get(lodge.id)
    expect bo.send(looking).visit_days is none
    lodge.tick("Taps")
    expect bo.send(looking).visit_days?.size == 9
  })
}

// ## Who gets in

test "a neighbor is told the same of another's home as of one that doesn't exist" with scenarios {
  play(() => {
    ((_, lodge), (bo, _)) = (family_away("Lodge", "ann", 1, 9), family_away("Villa", "bo", 1, 9))
    for id in [lodge, "home-9999"] {
      expect bo.send(Server.home_page.get(id)) fails e
        and e.message == "That home isn't yours to see, has changed hands or has been removed."
      expect bo.send(Server.absences.record(SeenHome { id, handovers: 0 }, trip(20, 25))) fails e
        and e.kind is :not_found
    }
  })
}

test "the office sees a home only until someone else is listed there" with scenarios {
  play(() => {
    (lodge, office) = (added_home("Lodge"), signed_in("admin"))
    record_absence(office, lodge, trip(1, none))
    expect office.send(Server.home_page.get(lodge)).current is not none
    _ = resident_of(lodge, "ann")
    expect office.send(Server.home_page.get(lodge)) fails e and e.kind is :not_found
  })
}

test "someone who is taken off a home can't see it any more" with scenarios {
  play(() => {
    ((ann, lodge), office) = (family_away("Lodge", "ann", 1, 9), signed_in("admin"))
    bo = partner_of(ann, lodge, "bo")
    expect bo.send(Server.home_page.get(lodge)).current is not none
    office.send(Server.homes.move_out(lodge, id_of(office, "bo")))
    expect bo.send(Server.home_page.get(lodge)) fails e and e.kind is :not_found
  })
}

test "a visitor is asked to sign in, and a resident is kept off the board"
    with scenarios, test_tabs {
  play(() => {
    (ann, lodge) = family_away("Lodge", "ann", 1, 9)
    expect anonymous().send(Server.home_page.get(lodge)) fails e and e.kind is :signed_out
    expect ann.open_tab("/").texts(css("nav a")) == ["My home"]
    for screen in ["rounds", "planner", "logbook", "checks"] {
      expect ann.open_tab("/{screen}").has_text(css("h1"), "Only the handyman")
    }
  })
}

// These only work once, so "each route keeps users apart" can't try them as everyone.
test "only the office moves someone in, and only the handyman ticks" with scenarios {
  play(() => {
    (hal, (ann, lodge), (bo, bo_id)) =
      (handyman(), family_away("Lodge", "ann", 1, 9), invited("bo"))
    for other in [hal, ann, bo] {
      expect other.send(Server.homes.move_in(lodge, bo_id)) fails e and e.kind is :forbidden
    }

    ticking = Server.rounds.tick(as_seen(hal, lodge), added_check(hal, "Taps", 3))
    for other in [signed_in("admin"), ann, bo] {
      expect other.send(ticking) fails e and e.kind is :forbidden
    }
  })
}

const not_for_office = "/_calls/checks/* /_calls/rounds/* /_calls/logbook/* /_calls/planner/*"
  + " /_calls/requests/agree /_calls/requests/decline"

const not_for_handyman =
  "/_calls/people/* /_calls/handover/* /_calls/requests/* /_calls/homes/* except /_calls/homes/list"

// This is called for each of two families, on one server.
fn set_up_family(name: Str) -> Customer {
  (office, home_id) = (signed_in("admin"), added_home("House of {name}"))
  resident = resident_of(home_id, name)
  leaver = partner_of(resident, home_id, "left-{name}")
  record_absence(resident, home_id, Plan { ..trip(1, 20), note: "{name}" })
  record_absence(resident, home_id, trip(25, 28))
  _ = resident.send(
    Server.absences.change(as_seen(resident, home_id), 2, Edit.of(trip(25, 28), trip(25, 29)))
  )

  (signed_out, (hal, _)) = (joined("old-{name}"), invited("handyman-{name}", :handyman))
  expect signed_out.post("/_calls/sign_out", "").status() == 204
  _ = leaver.send(Server.home_page.get(home_id))

  // A check that's for every home is shown to every family, so these are just for this one.
  taps = CheckDetails { name: "Taps of {name}", wait: 1, only_at: [home_id] }
  check_id = hal.send(Server.checks.add(taps))
  tick_off(hal, home_id, check_id, "Dripping for {name}", is_problem: true)
  _ = hal.send(Server.checks.add(CheckDetails { ..taps, name: "Pool of {name}" }))

  // This request is left open, for the test to answer.
  office.send(Server.homes.move_in(home_id, invited("new-{name}").1))

  moving_out = Server.homes.move_out(home_id, id_of(office, "left-{name}"))
  Customer {
    people: [resident],
    staff: [copy office, copy hal],
    staff_only: [
      "/_calls/people/*", "/_calls/homes/*", "/_calls/handover/*", "/_calls/calendar/*",
      "/_calls/checks/*", "/_calls/rounds/*", "/_calls/logbook/*", "/_calls/planner/*",
      "/_calls/requests/withdraw",
    ],
    refused: [
      (signed_out, "/_calls/account/me"),
      (hal, not_for_handyman),
      (copy office, not_for_office),
    ],
    leavers: [(leaver, office.new_call(moving_out))],
  }
}
