import calls { Seen }
import random
import test_tabs { becomes_true, css }
import server/scenarios { TestClient, day, move_clock }
import ./absences
import ./checks { CheckDetails }
import ./home_page
import ./rounds
import ./scenes {
  added_check, added_home, as_seen, days_for, family_away, handyman, lodge_on, march,
  mark_never_early, next_family, office_adds, office_hands_over, play, record_absence, resident_of,
  running_absence, set_calendar, tick_off, trip,
}

const listed = css("#visit-days li")
const lines = css("#visit-days p")
const can_move = "These days cover the next four weeks, and can move as he does the checks."
const no_visit = "No visit is planned in the next four weeks."
const ask_him = "Since the handover, his days can't be shown here yet. Please ask him."

test "the family and the handyman get the same days, and no check's name"
    with scenarios, test_tabs {
  play(() => {
    lodge = lodge_on(1)
    for client in [lodge.ann, lodge.hal] {
      expect client.open_tab("/homes/{lodge.id}").texts(css("#visit-days :is(h2, li, p)")) == [
        "When the handyman is coming",
        "Fri, Mar 5",
        "Tue, Mar 9",
        "Sat, Mar 13",
        "Wed, Mar 17",
        "Fri, Mar 19",
        can_move,
      ]
    }
  })
}

test "the days on a screen that's open follow the handyman's ticks" with scenarios, test_tabs {
  play(() => {
    lodge = lodge_on(5)
    (tab, board) = (lodge.ann.open_tab("/"), lodge.hal.open_tab("/rounds"))
    later: List<Text> = ["Tue, Mar 9", "Sat, Mar 13", "Wed, Mar 17", "Fri, Mar 19"]
    expect tab.texts(listed) == ["Today"] + later
    board.click("Tick off all at Lodge")
    expect becomes_true(5s, () => tab.texts(listed) == later)
    board.click("Undo Taps at Lodge")
    expect becomes_true(5s, () => {
      tab.texts(listed) == ["Sun, Mar 7", "Thu, Mar 11", "Mon, Mar 15", "Fri, Mar 19"]
    })
  })
}

test "while the handyman is late, a home lists today and moves its other days each night"
    with scenarios, test_tabs {
  play(() => {
    tab = lodge_on(13).ann.open_tab("/")
    expect tab.texts(listed) == ["Today", "Wed, Mar 17", "Fri, Mar 19"]
    move_clock(day)
    expect becomes_true(5s, () => tab.texts(listed) == ["Today", "Thu, Mar 18", "Fri, Mar 19"])
  })
}

test "a family that's at home gets four weeks of the absences to come" with scenarios {
  play(() => {
    lodge = lodge_on(1)
    (ann, id) = (lodge.ann, lodge.id)
    ann.send(Server.absences.cancel(as_seen(ann, id), Seen.of(running_absence(ann, id))))
    record_absence(ann, id, trip(21, none))
    record_absence(ann, id, trip(10, 18))
    expect days_for(ann, id) == [14, 17, 25]
    move_clock(day)
    expect days_for(ann, id) == [14, 17, 25, 29]
  })
}

test "a check that's never brought forward adds its own days" with scenarios {
  play(() => {
    lodge = lodge_on(1)
    mark_never_early(lodge.hal, "Taps")
    expect days_for(lodge.ann, lodge.id) == [5, 7, 11, 13, 17, 19]
  })
}

test "each home has its own days" with scenarios {
  play(() => {
    (lodge, (bo, villa)) = (lodge_on(1), family_away("Villa", "bo", 1, 12))
    _ = lodge.hal.send(Server.checks.add(CheckDetails { name: "Pool", wait: 3, only_at: [villa] }))
    expect days_for(bo, villa) == [4, 7, 10, 11]
    expect days_for(lodge.ann, lodge.id) == [5, 9, 13, 17, 19]
  })
}

test "the days follow a new return date, and an early return leaves one line"
    with scenarios, test_tabs {
  play(() => {
    tab = lodge_on(1).ann.open_tab("/")
    tab.click("Options for Mon, Mar 1 to Sat, Mar 20")
    tab.click("Change dates or note")
    tab.type("Back on", "2027-03-12")
    tab.click("Save absence")
    expect tab.texts(listed) == ["Fri, Mar 5", "Tue, Mar 9", "Thu, Mar 11"]
    move_clock(day * 2)
    tab.click("We're home now")
    tab.click("End the absence")
    expect tab.count(css("#visit-days ol")) == 0 and tab.texts(lines) == [no_visit]
  })
}

// ## After a handover

test "only the handyman gets days that count from before a handover" with scenarios, test_tabs {
  play(() => {
    lodge = lodge_on(3)
    bo = next_family(lodge.id, arrives: march(12))
    record_absence(bo, lodge.id, trip(20, 26))
    expect days_for(lodge.hal, lodge.id) == [5, 9, 11, 24, 25]

    // The later absence's days alone would be a list with some missing.
    tab = bo.open_tab("/")
    expect tab.count(listed) == 0 and tab.texts(lines) == [ask_him]
    move_clock(day * 9)
    expect days_for(bo, lodge.id) == [24, 25]
  })
}

test "a new family's own trip has its days once they've spent a night at home" with scenarios {
  leaves = each(2, 5, 6)
  play(() => {
    lodge = lodge_on(4)
    lodge.tick("Walk")
    move_clock(day)
    bo = next_family(lodge.id, arrives: march(5))
    expect days_for(bo, lodge.id) == []
    record_absence(bo, lodge.id, trip(leaves, 13))
    expect days_for(bo, lodge.id) == if leaves == 6 { some([10, 12]) } else { none }
  })
}

test "a new family gets the days once each check that has idle days is done after the handover"
    with scenarios {
  play(() => {
    lodge = lodge_on(3)
    lodge.tick("Generator")
    move_clock(day * 2)
    bo = next_family(lodge.id, arrives: march(20))
    lodge.tick("Walk")
    lodge.tick("Taps")
    expect days_for(bo, lodge.id) is none
    lodge.tick("Generator")
    expect days_for(bo, lodge.id) == [9, 13, 17, 19]
    _ = added_check(lodge.hal, "Roof", 16)  // It counts from the 1st, which Bo mustn't learn.
    expect days_for(bo, lodge.id) is none
  })
}

test "a check for the return has no day to give, if a hidden tick or date could move it"
    with scenarios {
  // He does the fridge on Friday the 5th, and the handover is later that day.
  (lead, arrives, is_clear) = each((1, 9, true), (4, 9, false), (1, 8, false))
  play(() => {
    (hal, (_, lodge)) = (handyman(), family_away("Lodge", "ann", 1, 20))
    set_calendar(none, [:saturday, :sunday])
    move_clock(day * 4)
    tick_off(hal, lodge, added_check(hal, "Fridge", none, schedule.LeadDays.of(lead)))
    expect days_for(next_family(lodge, arrives: march(arrives)), lodge)
      == if is_clear { some([8]) } else { none }
    expect days_for(hal, lodge) == if is_clear { some([8]) } else { some([]) }
  })
}

// ## When the time zone moves west

test "a hidden tick that's dated after the handover never makes a list wrong" with scenarios {
  (zone, ticked_on) = each(("UTC", 5), ("Pacific/Kiritimati", 6))
  play(() => {
    (hal, (_, lodge)) = (handyman(), family_away("Lodge", "ann", 1, 20))
    move_clock(day * 4 + 90m)
    set_calendar(zone)
    tick_off(hal, lodge, added_check(hal, "Walk", 4))
    set_calendar("Pacific/Pago_Pago")  // It's 23:30 on the 4th there.
    bo = next_family(lodge, arrives: march(4))
    record_absence(bo, lodge, trip(5, 12))
    expect days_for(hal, lodge) == [ticked_on + 4] and days_for(bo, lodge) is none
    _ = bo.send(
      Server.absences.change(as_seen(bo, lodge), 1, calls.Edit.of(trip(5, 12), trip(6, 12)))
    )
    expect days_for(hal, lodge) == [10] and days_for(bo, lodge) == [10]
  })
}

test "a hidden tick for the return that's dated after the handover never makes a list wrong"
    with scenarios {
  play(() => {
    lodge = lodge_on(5)
    lodge.tick("Fridge")
    set_calendar("Pacific/Honolulu")  // It's still the 4th there.
    bo = next_family(lodge.id, arrives: march(6))
    for name in ["Walk", "Taps", "Generator"] { lodge.tick(name) }
    expect days_for(lodge.hal, lodge.id) == [] and days_for(bo, lodge.id) is none
  })
}

test "a visit that's planned before the handover isn't listed, since the home counts as occupied"
    with scenarios {
  play(() => {
    lodge = lodge_on(7)
    bo = next_family(lodge.id, arrives: march(20))
    set_calendar("Pacific/Honolulu")
    expect lodge.hal.send(Server.planner.outlook()).homes[0].stretches[0].visits[0].day == march(6)
    expect lodge.hal.send(Server.home_page.get(lodge.id)).current is none
    expect days_for(lodge.hal, lodge.id) is none and days_for(bo, lodge.id) is none
  })
}

// ## Beside the planner

// Expects that whatever a home's screen lists is what the planner has, on days when it's empty.
fn expect_as_planned(client: TestClient, hal: TestClient, home_id: Str) {
  page = client.send(Server.home_page.get(home_id))
  days = page.visit_days else return
  stretches = hal.send(Server.planner.outlook()).homes.flat_map(home => home.stretches)
  expect days == stretches.flat_map(it => it.visits.map(visit => visit.day)).sorted()
  plans = (page.upcoming + [page.current].filter_map(it => it)).map(absence => absence.plan)
  expect days.all(date => plans.any(plan => plan.spell().covers(date.day_number())))
}

test "a list is the planner's through any handovers, backdated absences, zones and days off" (
  seed: u8,
) with scenarios {
  set_time_limit(2m)
  play(() => {
    var rng = random.new(seed)
    (hal, lodge) = (handyman(), added_home("Lodge"))
    ann = resident_of(lodge, "ann")
    check_ids = [
      added_check(hal, "Walk", 1 + rng.below(6), schedule.LeadDays.of(rng.below(3))),
      added_check(hal, "Fridge", none, 1 + rng.below(4)),
    ]

    move_clock(90m)  // From 10:00 in UTC, the zones below are on three different dates.
    for _ in 0..60 {
      page = hal.send(Server.home_page.get(lodge))
      in_days = [rng.below(7) - 3, 1 + rng.below(9), rng.below(8)]
      [leaves, returns, arrives] =
        in_days.filter_map(it => page.today.plus_days(it)) else panic("those are dates")

      // A call that's refused changes nothing, which suits this test as well.
      match rng.below(12) {
        0 | 1 => _ = ann.post_call(Server.absences.record(page.as_seen, Plan { leaves, returns }))
        2 => if page.current is some(absence) {
          change = calls.Edit.of(absence.plan, Plan { ..absence.plan, leaves })
          _ = ann.post_call(Server.absences.change(page.as_seen, absence.id, change))
        }
        3..=6 => _ = hal.post_call(Server.rounds.tick(page.as_seen, check_ids[rng.below(2)]))
        7 => {
          office_hands_over(lodge, arrives)
          office_adds(lodge, "ann")
        }
        8 | 9 => {
          zone = ["UTC", "Pacific/Kiritimati", "Pacific/Pago_Pago"][rng.below(3)]
          set_calendar(zone, schedule.Weekday.all[1..].filter(_ => rng.below(2) == 0))
        }
        else => move_clock(day)
      }

      for client in [ann, hal] { expect_as_planned(client, hal, lodge) }
    }
  })
}
