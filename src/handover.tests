import test_tabs { css }
import extra/data_table { Query }
import server/scenarios { TestClient, day, move_clock }
import ./absences
import ./account
import ./home_page
import ./logbook
import ./planner
import ./rounds
import ./scenes {
  added_check, added_home, as_seen, family_away, first_request, handyman, home_named, invited,
  listed_check, lodge_with_neighbors, march, office_adds, office_hands_over, play, record_absence,
  resident_of, running_absence, signed_in, tenancy_of, tick_off, to_do, trip, waiting,
}

// ## What the office does

test "the office hands over an occupied home, and later removes it" with scenarios, test_tabs {
  play(() => {
    (hal, lodge) = (handyman(), added_home("Lodge"))
    (_, taps) = (resident_of(lodge, "ann"), added_check(hal, "Taps", 5))
    tab = signed_in("admin").open_tab("/homes/{lodge}/manage")
    tab.click("Hand over…")
    tab.type("The next family arrives, if that's known", "2027-02-28")
    tab.click("Hand it over")
    expect tab.is_visible("Enter today or a later day, within three years.")
    tab.type("The next family arrives, if that's known", "")
    tab.click("Hand it over")
    tab.click("Dates and checks")
    expect tab.is_visible("Empty from today")

    tick_off(hal, lodge, taps, "A leak", is_problem: true)
    ticking = Server.rounds.tick(as_seen(hal, lodge), taps)
    tab.back()
    tab.click("Remove home…")
    tab.click("Remove it")
    expect tab.address() == "/homes" and tab.count(css("tbody a")) == 0
    expect hal.send(Server.logbook.open_problems()).is_empty()
    expect hal.send(ticking) fails e and e.message == "That home has been removed."
  })
}

test "the office hands over a home where nobody is listed, as often as it needs"
    with scenarios, test_tabs {
  play(() => {
    (hal, villa) = (handyman(), added_home("Villa"))
    taps = added_check(hal, "Taps", 3)
    record_absence(hal, villa, Plan { ..trip(1, 10), note: "In Lisbon" })
    tab = signed_in("admin").open_tab("/homes/{villa}/manage")
    for arrival in ["2027-03-22", ""] {
      tab.click("Hand over…")
      tab.type("The next family arrives, if that's known", arrival)
      tab.click("Hand it over")
      expect tab.is_visible("Villa is handed over.") and not tab.is_visible("Hand it over")
      if arrival != "" { tick_off(hal, villa, taps, "Between the two") }
    }

    tab.click("Dates and checks")
    expect tab.texts(css("#absences small")) == ["Between postings, 21 days"]
    expect tab.count(css(".entry")) == 0 and not tab.screen().contains("Lisbon")
  })
}

test "a handover ends that home's requests, and whoever was waiting can then be listed afresh"
    with scenarios {
  play(() => {
    (lodge, (_, di_id)) = (lodge_with_neighbors(), invited("di"))
    mews = home_named("Mews")
    lodge.office.send(Server.homes.move_in(mews, di_id))
    office_adds(lodge.id, "bo")
    request = first_request(lodge.ann, lodge.id)
    office_hands_over(lodge.id, arrives: march(12))
    expect lodge.ann.send(Server.requests.agree(request)) fails e and e.kind is :forbidden
    expect lodge.office.send(Server.home_page.get(lodge.id)).family == ""
    expect waiting(lodge.office) == ["di at Mews"]

    office_adds(lodge.id, "bo")
    home = signed_in("bo").send(Server.home_page.get(lodge.id))
    expect home.current?.plan == Plan { ..trip(5, 12), kind: :between_postings }
    expect home.past.is_empty() and home.upcoming.is_empty() and home.history.is_empty()
    expect home.newcomers.is_empty()
  })
}

test "a stale screen can't hand over the next family, or remove their home" with scenarios {
  play(() => {
    ((ann, lodge), office) = (family_away("Lodge", "ann", 1, 9), signed_in("admin"))
    handing_over = Server.handover.hand_over(tenancy_of(lodge), none)
    expect ann.send(handing_over) fails e and e.kind is :forbidden
    office.send(handing_over)

    bo = resident_of(lodge, "bo")
    expect office.send(handing_over) fails e and e.message.contains("changed since you saw it")
    expect office.send(Server.handover.remove_home(lodge)) fails e
      and e.message.contains("Hand it over first")
    expect running_absence(bo, lodge).plan.leaves == march(1)
  })
}

test "a screen that showed nobody listed can't hand over a family that has come since"
    with scenarios {
  play(() => {
    lodge = added_home("Lodge")
    handing_over = Server.handover.hand_over(tenancy_of(lodge), none)
    ann = resident_of(lodge, "ann")
    record_absence(ann, lodge, trip(1, 9))
    expect signed_in("admin").send(handing_over) fails e
      and e.message.contains("changed since you saw it")
    expect running_absence(ann, lodge).plan == trip(1, 9)
  })
}

// ## The next family's arrival

test "an arrival can be up to three years of 366 days away" {
  (today, last) = (march(1), march(1).day_number() + 1_098)
  expect check_arrival(Date.from_day_number(last), today) succeeds
  expect check_arrival(Date.from_day_number(last + 1), today) fails e and e.field == "arrives"
}

test "a home that has stood empty for years can still be given a return date" {
  var gap = fresh_household(march(1), none)
  years_later = march(1).day_number() + 2_000
  plan = Plan { leaves: march(1), returns: Date.from_day_number(years_later + 1) }
  gap.change(1, plan, years_later)
  expect gap.absence(1).plan == plan
}

test "a handover keeps an arrival that's recorded, but not the end of a leave" with scenarios {
  kind = each(household.AbsenceKind.all)
  play(() => {
    (lodge, office) = (added_home("Lodge"), signed_in("admin"))
    record_absence(resident_of(lodge, "ann"), lodge, Plan { ..trip(1, 20), kind })
    office_hands_over(lodge)
    expected = if kind is :between_postings { some(march(20)) } else { none }
    expect running_absence(office, lodge).plan.returns == expected
  })
}

test "a handover with today as the arrival leaves the home occupied" with scenarios {
  play(() => {
    lodge = lodge_with_neighbors()
    (office, hal) = (lodge.office, lodge.hal)
    expect office_hands_over(lodge.id, arrives: march(4)) fails e and e.field == "arrives"
    expect lodge.ann.send(Server.account.me()).home_id == lodge.id

    office_hands_over(lodge.id, arrives: march(5))
    expect lodge.ann.send(Server.account.me()).home_id is none
    (board, outlook) = (hal.send(Server.rounds.today()), hal.send(Server.planner.outlook()))
    expect board.visits.is_empty() and board.can_wait.is_empty()
    expect outlook.homes.is_empty() and outlook.homecomings.is_empty()
    expect tick_off(hal, lodge.id, listed_check(hal, "Taps").id) fails e
      and e.message == "Lodge is occupied, so it's off the rounds."

    office_adds(lodge.id, "bo")
    home = signed_in("bo").send(Server.home_page.get(lodge.id))
    expect home.current is none and home.past.is_empty() and home.upcoming.is_empty()
    expect home.notes == "" and home.history.is_empty()
  })
}

test "the handover's form takes today as the arrival, even where a later one was recorded"
    with scenarios, test_tabs {
  play(() => {
    (hal, villa, _) = (handyman(), added_home("Villa"), invited("bo"))
    record_absence(hal, villa, Plan { ..trip(1, 20), kind: :between_postings })

    tab = signed_in("admin").open_tab("/homes/{villa}/manage")
    tab.type("Add a resident", "bo (bo@example.com)")
    tab.click("Add")
    tab.click("Hand over…")
    expect tab.is_visible("If they're already in, enter today, and it stays off the rounds.")
    tab.type("The next family arrives, if that's known", "2027-03-01")
    tab.click("Hand it over")
    tab.click("Dates and checks")
    expect tab.is_visible("Occupied") and tab.is_visible("None is planned.")
  })
}

// ## What's hidden

test "a handover keeps the idle days running, and hides the last family's past"
    with scenarios, test_tabs {
  play(() => {
    (hal, (ann, lodge)) = (handyman(), family_away("Lodge", "ann", 1, 3))
    (taps, _) = (added_check(hal, "Taps", 5), added_check(hal, "Pump", 4))
    tick_off(hal, lodge, taps, "From their holiday", is_problem: true)
    record_absence(ann, lodge, Plan { ..trip(5, 25), note: "Call us in Oslo" })

    record_absence(ann, lodge, trip(27, 30))
    move_clock(day * 6)
    tick_off(hal, lodge, taps, "Since they left")
    move_clock(day * 2)

    office_hands_over(lodge, arrives: march(20))
    expect ann.send(Server.home_page.get(lodge)) fails e and e.kind is :not_found
    expect to_do(hal) == ["Lodge: Pump"]
    expect hal.send(Server.logbook.open_problems()).size == 1

    expect hal.send(Server.home_page.get(lodge)).jobs.map(job => job.idle_days) == [2, 4]
    expect hal.open_tab("/homes/{lodge}").is_visible("Empty for 4 days")
    expect hal.send(Server.rounds.today()).visits[0].extras.map(job => job.next) == [march(12)]
    expect hal.send(Server.planner.outlook()).homecomings[0].visits.map(visit => visit.day.day)
      == [9, 13, 17]

    home = resident_of(lodge, "bo").send(Server.home_page.get(lodge))
    expect home.current?.plan == Plan { ..trip(9, 20), kind: :between_postings }
    expect home.past.is_empty() and home.upcoming.is_empty() and home.problems.is_empty()
    expect home.history.is_empty() and home.days_empty == 0
  })
}

test "neither the office nor the next family sees the leave that's running at a handover"
    with scenarios {
  play(() => {
    (hal, (_, lodge), office) = (handyman(), family_away("Lodge", "ann", 1, 20), signed_in("admin"))
    tick_off(hal, lodge, added_check(hal, "Taps", 5), "Rang Ann at the clinic")
    move_clock(day * 8)
    office_hands_over(lodge)

    looking = Server.home_page.get(lodge)
    for home in [office.send(looking), resident_of(lodge, "bo").send(looking)] {
      expect home.current?.plan.leaves == march(9) and home.history.is_empty()
      expect home.jobs.map(job => job.idle_days) == [0]
    }

    expect hal.send(looking).jobs.map(job => job.idle_days) == [8]
  })
}

// The handyman records a leave at the villa for a family with no account, and runs its taps on the
// 4th. On this day the office hands it over, and adds Bo. Returns the handyman and Bo's screen.
fn villa_handed_over_on(day_of_month: Int) -> (TestClient, home_page.HomePage) {
  (hal, villa, office) = (handyman(), added_home("Villa"), signed_in("admin"))
  record_absence(hal, villa, Plan { ..trip(1, 10), note: "In Lisbon" })
  _ = hal.send(
    Server.absences.set_notes(as_seen(hal, villa), calls.Edit.of("", "They're often away."))
  )
  taps = added_check(hal, "Taps", 3)
  move_clock(day * 3)
  tick_off(hal, villa, taps, "All clear.")
  move_clock(day * (day_of_month - 4))
  office_hands_over(villa, arrives: march(22))

  looking = Server.home_page.get(villa)
  (seen_by_office, seen_by_bo) = (office.send(looking), resident_of(villa, "bo").send(looking))
  for home in [seen_by_office, seen_by_bo] {
    expect home.current?.plan == Plan { ..trip(day_of_month, 22), kind: :between_postings }
    expect home.past.is_empty() and home.upcoming.is_empty() and home.history.is_empty()
    expect home.notes == ""
  }

  (hal, seen_by_bo)
}

test "a handover hides a leave that's over, of a family with no account" with scenarios {
  play(() => {
    (hal, _) = villa_handed_over_on(15)
    expect hal.send(Server.logbook.page(Query {})).total == 1
    expect hal.send(Server.rounds.today()).can_wait[0].jobs[0].idle_days == 0
  })
}

test "a handover hides the running leave of a family with no account, and keeps its idle days"
    with scenarios {
  play(() => {
    (hal, seen_by_bo) = villa_handed_over_on(8)
    taps = copy hal.send(Server.rounds.today()).visits[0].jobs[0]
    expect taps.standing is :late and taps.idle_days == 4
    expect seen_by_bo.jobs.map(job => job.idle_days) == [0]
  })
}
