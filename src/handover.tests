import test_tabs { BrowserTab, becomes_true, css, wait }
import extra/data_table { Query }
import server/scenarios { TestClient, day, move_clock }
import ./absences
import ./account
import ./home_page
import ./logbook
import ./planner
import ./rounds
import ./scenes { Lodge, added_check, added_home, as_seen, end_absence, family_away, first_request, handyman, home_named, invited, listed_check, lodge_on, lodge_with_neighbors, march, next_family, office_adds, office_hands_over, play, record_absence, resident_of, running_absence, set_calendar, signed_in, tenancy_of, tick_off, to_do, trip, waiting }

test "a handover keeps the idle days running, and hides the last family's past"
    with scenarios, test_tabs {
  play(() => {
    (hal, (ann, lodge)) = (handyman(), family_away("Lodge", "ann", 1, 3))
    (taps, _) = (added_check(hal, "Taps", 5), added_check(hal, "Pump", 4))
    tick_off(hal, lodge, taps, "From their holiday", is_problem: true)
    record_absence(ann, lodge, Plan { ..trip(5, 25), note: "Call us in Oslo" })

    record_absence(ann, lodge, trip(27, 30))
    move_clock(day * 6)
    tick_off(hal, lodge, taps, "Since they left")
    move_clock(day * 2)

    office_hands_over(lodge, arrives: march(20))
    expect ann.send(Server.home_page.get(lodge)) fails e and e.kind is :not_found
    expect to_do(hal) == ["Lodge: Pump"]
    expect hal.send(Server.logbook.open_problems()).size == 1

    expect hal.send(Server.home_page.get(lodge)).jobs.map(job => job.idle_days) == [2, 4]
    expect hal.open_tab("/homes/{lodge}").is_visible("Empty for 4 days")
    expect hal.send(Server.rounds.today()).visits[0].extras.map(job => job.next) == [march(12)]
    expect hal.send(Server.planner.outlook()).homecomings[0].visits.map(visit => visit.day.day)
      == [9, 13, 17]

    home = resident_of(lodge, "bo").send(Server.home_page.get(lodge))
    expect home.current?.plan == Plan { ..trip(9, 20), kind: :between_postings }
    expect home.past.is_empty() and home.upcoming.is_empty() and home.problems.is_empty()
    expect home.history.is_empty() and home.days_empty == 0
  })
}

test "neither the office nor the next family sees the leave that's running at a handover"
    with scenarios {
  play(() => {
    (hal, (_, lodge), office) = (handyman(), family_away("Lodge", "ann", 1, 20), signed_in("admin"))
    tick_off(hal, lodge, added_check(hal, "Taps", 5), "Rang Ann at the clinic")
    move_clock(day * 8)
    office_hands_over(lodge)

    looking = Server.home_page.get(lodge)
    for home in [office.send(looking), resident_of(lodge, "bo").send(looking)] {
      expect home.current?.plan.leaves == march(9) and home.history.is_empty()
      expect home.jobs.map(job => job.idle_days) == [0]
    }

    expect hal.send(looking).jobs.map(job => job.idle_days) == [8]
  })
}

test "idle days run on through a second handover, but not into the next family's own leave"
    with scenarios {
  play(() => {
    (hal, (_, lodge), office) = (handyman(), family_away("Lodge", "ann", 1, 20), signed_in("admin"))
    _ = added_check(hal, "Generator", 14)
    move_clock(day * 3)
    _ = next_family(lodge)
    move_clock(day * 3)
    office_hands_over(lodge, arrives: march(8))
    expect hal.send(Server.rounds.today()).can_wait[0].jobs[0].idle_days == 6

    record_absence(resident_of(lodge, "cy"), lodge, trip(9, 30))
    move_clock(day * 3)
    expect hal.send(Server.rounds.today()).can_wait[0].jobs[0].idle_days == 1
  })
}

test "a next family that only looks in on the day of the handover doesn't restart the idle days"
    with scenarios {
  play(() => {
    (hal, (_, lodge)) = (handyman(), family_away("Lodge", "ann", 1, 20))
    _ = added_check(hal, "Generator", 14)
    move_clock(day * 3)
    bo = next_family(lodge)
    end_absence(bo, lodge)
    record_absence(bo, lodge, trip(4, 30))
    expect hal.send(Server.rounds.today()).can_wait[0].jobs[0].idle_days == 3
  })
}

test "a handover on the day that an absence was to end doesn't restart the idle days"
    with scenarios {
  play(() => {
    (hal, (_, lodge)) = (handyman(), family_away("Lodge", "ann", 1, 11))
    _ = added_check(hal, "Generator", 14)
    move_clock(day * 10)
    office_hands_over(lodge, arrives: march(25))
    move_clock(day * 4)
    expect to_do(hal) == ["Lodge: Generator"]
  })
}

test "a handover keeps an arrival that's recorded, but not the end of a leave" with scenarios {
  kind = each(household.AbsenceKind.all)
  play(() => {
    (lodge, office) = (added_home("Lodge"), signed_in("admin"))
    record_absence(resident_of(lodge, "ann"), lodge, Plan { ..trip(1, 20), kind })
    office_hands_over(lodge)
    expected = if kind is :between_postings { some(march(20)) } else { none }
    expect running_absence(office, lodge).plan.returns == expected
  })
}

test "the office hands over an occupied home, and later removes it" with scenarios, test_tabs {
  play(() => {
    (hal, lodge) = (handyman(), added_home("Lodge"))
    (_, taps) = (resident_of(lodge, "ann"), added_check(hal, "Taps", 5))
    tab = signed_in("admin").open_tab("/homes/{lodge}/manage")
    tab.click("Hand over…")
    tab.type("The next family arrives, if that's known", "2027-02-28")
    tab.click("Hand it over")
    expect tab.is_visible("Enter today or a later day, within three years.")
    tab.type("The next family arrives, if that's known", "")
    tab.click("Hand it over")
    tab.click("Dates and checks")
    expect tab.is_visible("Empty from today")

    tick_off(hal, lodge, taps, "A leak", is_problem: true)
    ticking = Server.rounds.tick(as_seen(hal, lodge), taps)
    tab.back()
    tab.click("Remove home…")
    tab.click("Remove it")
    expect tab.address() == "/homes" and tab.count(css("tbody a")) == 0
    expect hal.send(Server.logbook.open_problems()).is_empty()
    expect hal.send(ticking) fails e and e.message == "That home has been removed."
  })
}

test "a stale screen can't hand over the next family, or remove their home" with scenarios {
  play(() => {
    ((ann, lodge), office) = (family_away("Lodge", "ann", 1, 9), signed_in("admin"))
    handing_over = Server.handover.hand_over(tenancy_of(lodge), none)
    expect ann.send(handing_over) fails e and e.kind is :forbidden
    office.send(handing_over)

    bo = resident_of(lodge, "bo")
    expect office.send(handing_over) fails e and e.message.contains("changed since you saw it")
    expect office.send(Server.handover.remove_home(lodge)) fails e
      and e.message.contains("Hand it over first")
    expect running_absence(bo, lodge).plan.leaves == march(1)
  })
}

test "a handover ends that home's requests, and whoever was waiting can then be listed afresh"
    with scenarios {
  play(() => {
    (lodge, (_, di_id)) = (lodge_with_neighbors(), invited("di"))
    mews = home_named("Mews")
    lodge.office.send(Server.homes.move_in(mews, di_id))
    office_adds(lodge.id, "bo")
    request = first_request(lodge.ann, lodge.id)
    office_hands_over(lodge.id, arrives: march(12))
    expect lodge.ann.send(Server.requests.agree(request)) fails e and e.kind is :forbidden
    expect lodge.office.send(Server.home_page.get(lodge.id)).family == ""
    expect waiting(lodge.office) == ["di at Mews"]

    office_adds(lodge.id, "bo")
    home = signed_in("bo").send(Server.home_page.get(lodge.id))
    expect home.current?.plan == Plan { ..trip(5, 12), kind: :between_postings }
    expect home.past.is_empty() and home.upcoming.is_empty() and home.history.is_empty()
    expect home.newcomers.is_empty()
  })
}

// ## Where nobody is listed

// The handyman records a leave at the villa for a family with no account, and runs its taps on the
// 4th. On this day the office hands it over, and adds Bo. Returns the handyman and Bo's screen.
fn villa_handed_over_on(day_of_month: Int) -> (TestClient, home_page.HomePage) {
  (hal, villa, office) = (handyman(), added_home("Villa"), signed_in("admin"))
  record_absence(hal, villa, Plan { ..trip(1, 10), note: "In Lisbon" })
  _ = hal.send(
    Server.absences.set_notes(as_seen(hal, villa), calls.Edit.of("", "They're often away."))
  )
  taps = added_check(hal, "Taps", 3)
  move_clock(day * 3)
  tick_off(hal, villa, taps, "All clear.")
  move_clock(day * (day_of_month - 4))
  office_hands_over(villa, arrives: march(22))

  looking = Server.home_page.get(villa)
  (seen_by_office, seen_by_bo) = (office.send(looking), resident_of(villa, "bo").send(looking))
  for home in [seen_by_office, seen_by_bo] {
    expect home.current?.plan == Plan { ..trip(day_of_month, 22), kind: :between_postings }
    expect home.past.is_empty() and home.upcoming.is_empty() and home.history.is_empty()
    expect home.notes == ""
  }

  (hal, seen_by_bo)
}

test "a handover hides a leave that's over, of a family with no account" with scenarios {
  play(() => {
    (hal, _) = villa_handed_over_on(15)
    expect hal.send(Server.logbook.page(Query {})).total == 1
    expect hal.send(Server.rounds.today()).can_wait[0].jobs[0].idle_days == 0
  })
}

test "it hides one that's running too, and keeps its idle days for the handyman" with scenarios {
  play(() => {
    (hal, seen_by_bo) = villa_handed_over_on(8)
    taps = copy hal.send(Server.rounds.today()).visits[0].jobs[0]
    expect taps.standing is :late and taps.idle_days == 4
    expect seen_by_bo.jobs.map(job => job.idle_days) == [0]
  })
}

test "the office hands over such a home from its screen, as often as it needs"
    with scenarios, test_tabs {
  play(() => {
    (hal, villa) = (handyman(), added_home("Villa"))
    taps = added_check(hal, "Taps", 3)
    record_absence(hal, villa, Plan { ..trip(1, 10), note: "In Lisbon" })
    tab = signed_in("admin").open_tab("/homes/{villa}/manage")
    for arrival in ["2027-03-22", ""] {
      tab.click("Hand over…")
      tab.type("The next family arrives, if that's known", arrival)
      tab.click("Hand it over")
      expect tab.is_visible("Villa is handed over.") and not tab.is_visible("Hand it over")
      if arrival != "" { tick_off(hal, villa, taps, "Between the two") }
    }

    tab.click("Dates and checks")
    expect tab.texts(css("#absences small")) == ["Between postings, 21 days"]
    expect tab.count(css(".entry")) == 0 and not tab.screen().contains("Lisbon")
  })
}

test "a screen that showed nobody listed can't hand over a family that has come since"
    with scenarios {
  play(() => {
    lodge = added_home("Lodge")
    handing_over = Server.handover.hand_over(tenancy_of(lodge), none)
    ann = resident_of(lodge, "ann")
    record_absence(ann, lodge, trip(1, 9))
    expect signed_in("admin").send(handing_over) fails e
      and e.message.contains("changed since you saw it")
    expect running_absence(ann, lodge).plan == trip(1, 9)
  })
}

// ## When the next family is already in

test "a handover with today as the arrival leaves the home occupied" with scenarios {
  play(() => {
    lodge = lodge_with_neighbors()
    (office, hal) = (lodge.office, lodge.hal)
    expect office_hands_over(lodge.id, arrives: march(4)) fails e and e.field == "arrives"
    expect lodge.ann.send(Server.account.me()).home_id == lodge.id

    office_hands_over(lodge.id, arrives: march(5))
    expect lodge.ann.send(Server.account.me()).home_id is none
    (board, outlook) = (hal.send(Server.rounds.today()), hal.send(Server.planner.outlook()))
    expect board.visits.is_empty() and board.can_wait.is_empty()
    expect outlook.homes.is_empty() and outlook.homecomings.is_empty()
    expect tick_off(hal, lodge.id, listed_check(hal, "Taps").id) fails e
      and e.message == "Lodge is occupied, so it's off the rounds."

    office_adds(lodge.id, "bo")
    home = signed_in("bo").send(Server.home_page.get(lodge.id))
    expect home.current is none and home.past.is_empty() and home.upcoming.is_empty()
    expect home.notes == "" and home.history.is_empty()
  })
}

test "the form says that today will do, even where a later arrival was recorded"
    with scenarios, test_tabs {
  play(() => {
    (hal, villa, _) = (handyman(), added_home("Villa"), invited("bo"))
    record_absence(hal, villa, Plan { ..trip(1, 20), kind: :between_postings })

    tab = signed_in("admin").open_tab("/homes/{villa}/manage")
    tab.type("Add a resident", "bo (bo@example.com)")
    tab.click("Add")
    tab.click("Hand over…")
    expect tab.is_visible("If they're already in, enter today, and it stays off the rounds.")
    tab.type("The next family arrives, if that's known", "2027-03-01")
    tab.click("Hand it over")
    tab.click("Dates and checks")
    expect tab.is_visible("Occupied") and tab.is_visible("None is planned.")
  })
}

test "a family that arrives at the handover restarts the idle days only by staying a night"
    with scenarios {
  nights = each(0, 1)
  play(() => {
    lodge = lodge_with_neighbors()
    office_hands_over(lodge.id, arrives: march(5))
    office_adds(lodge.id, "bo")
    move_clock(day * nights)
    record_absence(signed_in("bo"), lodge.id, trip(5 + nights, 30))
    expect lodge.hal.send(Server.rounds.today()).can_wait[0].jobs[0].idle_days
      == if nights == 0 { 1 } else { 0 }
    expect signed_in("bo").send(Server.home_page.get(lodge.id)).jobs[0].idle_days == 0
  })
}

// ## Moving the gap's start

fn Lodge.move_gap(self, leaves: Date) {
  gap = running_absence(@office, @id)
  moving = calls.Edit.of(gap.plan, Plan { ..gap.plan, leaves })
  _ = @office.send(Server.absences.change(as_seen(@office, @id), gap.id, moving))
}

// The banner of the lodge's screen, and how Walk and Taps stand there.
fn Lodge.shown_to(self, client: TestClient) -> List<Text> {
  client.open_tab("/homes/{@id}").texts(css(".banner h2, .job:nth-child(-n+2) .badge"))
}

test "late checks stay on the board when the gap's start is moved back" with scenarios, test_tabs {
  is_recorded_anew = each(false, true)
  play(() => {
    lodge = lodge_on(10)
    office_hands_over(lodge.id)
    if is_recorded_anew {
      (home, gap) = (as_seen(lodge.office, lodge.id), running_absence(lodge.office, lodge.id))
      lodge.office.send(Server.absences.cancel(home, Seen.of(gap)))
      lodge.office.send(Server.absences.record(home, trip(8, none)))
    } else {
      lodge.move_gap(march(8))
    }

    expect lodge.shown_to(lodge.hal) == ["Empty for 9 days", "5 days late", "3 days late"]
    expect to_do(lodge.hal) == ["Lodge: Walk", "Lodge: Taps"]
    as_entered: List<Text> = ["Empty for 2 days", "Due Fri, Mar 12", "Due Sun, Mar 14"]
    expect lodge.shown_to(lodge.office) == as_entered
    expect lodge.shown_to(resident_of(lodge.id, "bo")) == as_entered
  })
}

test "a gap counts from its own start if that's earlier, or is after the handover"
    with scenarios, test_tabs {
  play(() => {
    lodge = lodge_on(10)
    office_hands_over(lodge.id)
    lodge.move_gap(Date.of(2027, 2, 25) else panic("that's a date"))
    for client in [lodge.hal, lodge.office] {
      expect lodge.shown_to(client) == ["Empty for 13 days", "9 days late", "7 days late"]
    }

    lodge.move_gap(march(12))
    for _ in [10, 11] {
      expect lodge.shown_to(lodge.hal) == ["Occupied"]
      move_clock(day)
    }

    expect lodge.shown_to(lodge.hal) == ["Empty from today", "Due Tue, Mar 16", "Due Thu, Mar 18"]
  })
}

test "a second handover keeps the earlier of the two days" with scenarios {
  (moved_to, days_empty) = each((march(8), 11), (Date.of(2027, 2, 25) else panic("a date"), 15))
  play(() => {
    lodge = lodge_on(10)
    office_hands_over(lodge.id)
    lodge.move_gap(moved_to)
    move_clock(day * 2)
    office_hands_over(lodge.id)
    looking = Server.home_page.get(lodge.id)
    expect lodge.hal.send(looking).days_empty == days_empty
    expect lodge.office.send(looking).days_empty == 0
  })
}

test "so does one that a move of the time zone has put before the first" with scenarios {
  play(() => {
    lodge = lodge_on(10)
    office_hands_over(lodge.id)
    set_calendar("Pacific/Honolulu")  // It's the 9th there for another hour.
    office_hands_over(lodge.id)
    move_clock(2h)
    expect lodge.hal.send(Server.home_page.get(lodge.id)).days_empty == 9
    expect to_do(lodge.hal) == ["Lodge: Walk", "Lodge: Taps"]
  })
}

// ## Forms that were opened before it

const changed_hands = "Lodge has changed hands since you opened this, so nothing was saved."

test "an absence that was typed for one family isn't saved for the next" with scenarios, test_tabs {
  play(() => {
    lodge = lodge_on(10)
    tab = lodge.hal.open_tab("/homes/{lodge.id}")
    tab.click("Record an absence")
    tab.type("Empty from", "2027-03-25")
    tab.type("Back on", "2027-03-31")
    tab.type("Note for the handyman", "Ann is in hospital")
    bo = next_family(lodge.id, arrives: march(10))
    expect becomes_true(5s, () => tab.is_visible("Occupied"))

    looking = Server.home_page.get(lodge.id)
    for _ in 0..2 {
      tab.click("Save absence")
      expect bo.send(looking).upcoming.is_empty() and tab.is_visible(changed_hands)
    }

    tab.click("Cancel")
    tab.click("Record an absence")
    tab.type("Empty from", "2027-03-12")
    tab.type("Back on", "2027-03-15")
    tab.click("Save absence")
    expect bo.send(looking).upcoming.map(absence => absence.plan) == [trip(12, 15)]
  })
}

test "a tick's note that was typed for one family isn't saved for the next"
    with scenarios, test_tabs {
  play(() => {
    lodge = lodge_on(10)
    tab = lodge.hal.open_tab("/rounds")
    tab.click("Note for Walk at Lodge")
    tab.type("Note", "Ann left her passport")
    bo = next_family(lodge.id, arrives: march(20))
    wait(5s)
    tab.click("Tick it off")
    expect bo.send(Server.home_page.get(lodge.id)).history.is_empty() and lodge.logged().is_empty()
    expect tab.is_visible(changed_hands) and tab.texts(css(".job .badge"))[0] == "5 days late"

    tab.click("Cancel")
    tab.click("Note for Walk at Lodge")
    expect tab.value("Note") == ""
    tab.click("Tick it off")
    expect lodge.logged() == ["Walk by hal"]
  })
}

// All the places in which something is typed or decided for one home's family.
table OpenForm    | button: Str {
  new_absence     | "Save absence"
  changed_absence | "Save absence"
  tick_on_board   | "Tick it off"
  tick_at_home    | "Tick it off"
  house_notes     | "Save notes"
  cancellation    | "Cancel it"
  early_return    | "End the absence"
}

// Begins a form at the home whose screen is open.
fn OpenForm.begin(self, tab: BrowserTab) {
  match self {
    :new_absence => {
      tab.click("Record an absence")
      tab.type("Empty from", "2027-03-25")
      tab.type("Note for the handyman", "A secret")
    }
    :changed_absence => {
      tab.click(css("#absences button[aria-label^=Options]"))
      tab.click("Change dates or note")
      tab.type("Note for the handyman", "A secret")
    }
    :tick_on_board | :tick_at_home => {
      if self is :tick_on_board { tab.visit("/rounds") }
      tab.click("Note for Walk at Lodge")
      tab.type("Note", "A secret")
    }
    :house_notes => tab.type("Notes for the handyman", "A secret")
    :cancellation => {
      tab.click(css("#absences button[aria-label^=Options]"))
      tab.click("Cancel absence")
    }
    :early_return => tab.click(css(".banner button"))
  }
}

// `was_handed_over` is for an earlier handover that day, whose gap can be just like the next one's.
// `is_on_its_way` is for a press that the handover overtakes.
data Circumstances {
  is_anyone_listed: Bool,
  is_opened_by_handyman: Bool,
  was_handed_over: Bool,
  is_on_its_way: Bool,
  is_next_family_in: Bool,
  is_next_family_listed: Bool,
}

test "nothing that was begun before a handover is saved after it" (drawn: Circumstances)
    with scenarios, test_tabs {
  set_time_limit(5m)
  form = each(OpenForm.all)
  play(() => {
    (hal, office, lodge) = (handyman(), signed_in("admin"), added_home("Lodge"))
    _ = added_check(hal, "Walk", 4)
    record_absence(hal, lodge, trip(1, 20))
    move_clock(day * 9)
    if drawn.was_handed_over { office_hands_over(lodge, arrives: march(20)) }

    other = if drawn.is_anyone_listed { resident_of(lodge, "ann") } else { copy office }
    is_tick = form is :tick_on_board | :tick_at_home
    opener = if drawn.is_opened_by_handyman or is_tick { copy hal } else { other }
    tab = opener.open_tab("/homes/{lodge}")
    form.begin(tab)
    if drawn.is_on_its_way {
      tab.set_network(:late_request(5s))
      tab.click(form.button)
    }

    office_hands_over(lodge, arrives: march(if drawn.is_next_family_in { 10 } else { 20 }))
    if drawn.is_next_family_listed { _ = resident_of(lodge, "bo") }
    looking = Server.home_page.get(lodge)
    left = hal.send(looking)
    wait(20s)
    tab.set_network(:ok)
    for _ in 0..2 {
      if tab.is_visible(form.button) { tab.click(form.button) }
      expect hal.send(looking) == left
    }

    // The notes start afresh by themselves, and a question goes with the absence that it's about.
    if form is not (:house_notes | :cancellation | :early_return) {
      expect tab.screen().contains("has changed hands")
    }
  })
}
