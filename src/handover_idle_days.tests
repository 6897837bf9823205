// Only a night at home starts the handyman's idle days again, and a handover doesn't.
import calls { Seen }
import test_tabs { css }
import time { Date }
import server/scenarios { TestClient, day, move_clock }
import ./absences
import ./home_page
import ./household { Plan }
import ./rounds
import ./scenes {
  Lodge, added_check, as_seen, end_absence, family_away, handyman, lodge_on, lodge_with_neighbors,
  march, next_family, office_adds, office_hands_over, play, record_absence, resident_of,
  running_absence, set_calendar, signed_in, to_do, trip,
}

// ## Through one handover

test "a handover on the day that an absence was to end doesn't restart the idle days"
    with scenarios {
  play(() => {
    (hal, (_, lodge)) = (handyman(), family_away("Lodge", "ann", 1, 11))
    _ = added_check(hal, "Generator", 14)
    move_clock(day * 10)
    office_hands_over(lodge, arrives: march(25))
    move_clock(day * 4)
    expect to_do(hal) == ["Lodge: Generator"]
  })
}

test "a next family that only looks in on the day of the handover doesn't restart the idle days"
    with scenarios {
  play(() => {
    (hal, (_, lodge)) = (handyman(), family_away("Lodge", "ann", 1, 20))
    _ = added_check(hal, "Generator", 14)
    move_clock(day * 3)
    bo = next_family(lodge)
    end_absence(bo, lodge)
    record_absence(bo, lodge, trip(4, 30))
    expect hal.send(Server.rounds.today()).can_wait[0].jobs[0].idle_days == 3
  })
}

test "a family that arrives at the handover restarts the idle days only by staying a night"
    with scenarios {
  nights = each(0, 1)
  play(() => {
    lodge = lodge_with_neighbors()
    office_hands_over(lodge.id, arrives: march(5))
    office_adds(lodge.id, "bo")
    move_clock(day * nights)
    record_absence(signed_in("bo"), lodge.id, trip(5 + nights, 30))
    expect lodge.hal.send(Server.rounds.today()).can_wait[0].jobs[0].idle_days
      == if nights == 0 { 1 } else { 0 }
    expect signed_in("bo").send(Server.home_page.get(lodge.id)).jobs[0].idle_days == 0
  })
}

// ## When the gap's start is moved

fn Lodge.move_gap(self, leaves: Date) {
  gap = running_absence(@office, @id)
  moving = calls.Edit.of(gap.plan, Plan { ..gap.plan, leaves })
  _ = @office.send(Server.absences.change(as_seen(@office, @id), gap.id, moving))
}

// The banner of the lodge's screen, and how Walk and Taps stand there.
fn Lodge.shown_to(self, client: TestClient) -> List<Text> {
  client.open_tab("/homes/{@id}").texts(css(".banner h2, .job:nth-child(-n+2) .badge"))
}

test "late checks stay on the board when the gap's start is moved back" with scenarios, test_tabs {
  is_recorded_anew = each(false, true)
  play(() => {
    lodge = lodge_on(10)
    office_hands_over(lodge.id)
    if is_recorded_anew {
      (home, gap) = (as_seen(lodge.office, lodge.id), running_absence(lodge.office, lodge.id))
      lodge.office.send(Server.absences.cancel(home, Seen.of(gap)))
      lodge.office.send(Server.absences.record(home, trip(8, none)))
    } else {
      lodge.move_gap(march(8))
    }

    expect lodge.shown_to(lodge.hal) == ["Empty for 9 days", "5 days late", "3 days late"]
    expect to_do(lodge.hal) == ["Lodge: Walk", "Lodge: Taps"]
    as_entered: List<Text> = ["Empty for 2 days", "Due Fri, Mar 12", "Due Sun, Mar 14"]
    expect lodge.shown_to(lodge.office) == as_entered
    expect lodge.shown_to(resident_of(lodge.id, "bo")) == as_entered
  })
}

test "a gap counts from its own start if that's earlier, or is after the handover"
    with scenarios, test_tabs {
  play(() => {
    lodge = lodge_on(10)
    office_hands_over(lodge.id)
    lodge.move_gap(Date.of(2027, 2, 25) else panic("that's a date"))
    for client in [lodge.hal, lodge.office] {
      expect lodge.shown_to(client) == ["Empty for 13 days", "9 days late", "7 days late"]
    }

    lodge.move_gap(march(12))
    for _ in [10, 11] {
      expect lodge.shown_to(lodge.hal) == ["Occupied"]
      move_clock(day)
    }

    expect lodge.shown_to(lodge.hal) == ["Empty from today", "Due Tue, Mar 16", "Due Thu, Mar 18"]
  })
}

// ## Through a second handover

test "idle days run on through a second handover, but not into the next family's own leave"
    with scenarios {
  play(() => {
    (hal, (_, lodge), office) = (handyman(), family_away("Lodge", "ann", 1, 20), signed_in("admin"))
    _ = added_check(hal, "Generator", 14)
    move_clock(day * 3)
    _ = next_family(lodge)
    move_clock(day * 3)
    office_hands_over(lodge, arrives: march(8))
    expect hal.send(Server.rounds.today()).can_wait[0].jobs[0].idle_days == 6

    record_absence(resident_of(lodge, "cy"), lodge, trip(9, 30))
    move_clock(day * 3)
    expect hal.send(Server.rounds.today()).can_wait[0].jobs[0].idle_days == 1
  })
}

test "a second handover counts from the gap's start or the day the house emptied, if earlier"
    with scenarios {
  (moved_to, days_empty) = each((march(8), 11), (Date.of(2027, 2, 25) else panic("a date"), 15))
  play(() => {
    lodge = lodge_on(10)
    office_hands_over(lodge.id)
    lodge.move_gap(moved_to)
    move_clock(day * 2)
    office_hands_over(lodge.id)
    looking = Server.home_page.get(lodge.id)
    expect lodge.hal.send(looking).days_empty == days_empty
    expect lodge.office.send(looking).days_empty == 0
  })
}

test "a second handover keeps the idle days, even if a new time zone puts it before the first"
    with scenarios {
  play(() => {
    lodge = lodge_on(10)
    office_hands_over(lodge.id)
    set_calendar("Pacific/Honolulu")  // It's the 9th there for another hour.
    office_hands_over(lodge.id)
    move_clock(2h)
    expect lodge.hal.send(Server.home_page.get(lodge.id)).days_empty == 9
    expect to_do(lodge.hal) == ["Lodge: Walk", "Lodge: Taps"]
  })
}
