import calls { Seen }
import random
import test_tabs { css }
import server/scenarios { TestClient, day, kill, move_clock, start }
import ./checks
import ./home_page
import ./logbook
import ./scenes {
  added_check, added_home, busy_week, family_away, handyman, listed_check, lodge_on, march,
  mark_never_early, office_hands_over, play, record_absence, resident_of, set_calendar, signed_in,
  tick_off, to_do, trip,
}

test "the planner charts each empty home, and lists what's needed before each return"
    with scenarios, test_tabs {
  play(() => {
    tab = busy_week().open_tab("/planner")
    expect tab.texts(css(".line a")) == ["Annex", "Lodge", "Mews", "Villa"]

    // The chart starts on March 8.
    expect tab.texts(css(".total")).map(total => if total == "" { "." } else { total }).join("")
      == "2..1.2..1.11...1....1....1.."
    expect tab.texts(css(".stop[aria-label^=Lodge]")) == ["2"]
    expect tab.texts(css(".homecoming h3")) == ["Lodge", "Villa", "Mews"]
    expect tab.texts(css(".homecoming dt"))
      == ["Today", "Sat, Mar 13", "Thu, Mar 11", "Tue, Mar 16", "Fri, Mar 19"]
    expect tab.texts(css(".homecoming dd")) == ["Taps · Fridge", "Fridge", "Taps", "Taps", "Fridge"]
  })
}

test "each bar and visit is drawn under its own days" with scenarios, test_tabs {
  play(() => {
    (hal, _) = (handyman(), family_away("Villa", "vi", 3, 9))
    _ = added_check(hal, "Taps", 4)
    set_calendar(none, [:saturday])
    tab = hal.open_tab("/planner")
    days = tab.bounding_boxes(css(".days > :not(.label)"))
    bar = tab.bounding_box(css(".chart .bar"))
    expect (bar.x - days[2].x).abs() < 1.0 and (bar.x + bar.width - days[8].x).abs() < 1.0
    expect days[6].x < tab.bounding_box(css(".chart .stop")).x < days[7].x
    expect days[8].x < tab.bounding_box(css(".chart .return")).x < days[9].x
    shaded = tab.bounding_boxes(css(".line:has(a) > .off"))
    expect shaded.size == 4 and (shaded[0].x - days[5].x).abs() < 1.0
  })
}

test "today's board follows a return until nothing is left to do" with scenarios, test_tabs {
  play(() => {
    tab = busy_week().open_tab("/rounds")
    expect tab.texts(css(".homecoming h3")) == ["Lodge", "Villa"]  // Mews is over a week away.
    tab.click("Tick off Taps at Lodge")
    expect tab.texts(css(".homecoming dd")) == ["Fridge", "Fridge"]
    tab.click("Tick off Fridge at Lodge")
    expect tab.is_visible("Nothing is left to do")
  })
}

test "the board has seven days of returns, and the planner four weeks" with scenarios, test_tabs {
  play(() => {
    for back in [8, 9, 28, 29] { _ = family_away("Back on {back}", "family{back}", 1, back) }
    tab = handyman().open_tab("/rounds")
    expect tab.texts(css(".homecoming h3")) == ["Back on 8"]
    tab.click("Planner")
    expect tab.texts(css(".homecoming h3")) == ["Back on 8", "Back on 9", "Back on 28"]
  })
}

test "with nobody away, the planner says so" with scenarios, test_tabs {
  play(() => {
    (hal, _) = (handyman(), family_away("Villa", "vi", 29, 31))
    expect hal.open_tab("/planner").is_visible("Every home is occupied for the next four weeks.")
  })
}

test "a Monday return is made ready on Friday, and each day's rounds are as planned"
    with scenarios {
  play(() => {
    set_calendar(none, [:saturday, :sunday])
    (hal, (ann, lodge)) = (handyman(), family_away("Lodge", "ann", 2, 15))
    record_absence(ann, lodge, trip(17, 26))
    ids = Map.of(
      [("Taps", added_check(hal, "Taps", 4)), ("Fridge", added_check(hal, "Fridge", none, 1))],
      it => it,
    )
    planned = hal.send(Server.planner.outlook()).homecomings.flat_map(it => it.visits)
    expect planned.map(visit => "{visit.day.day} {visit.checks.join("+")}")
      == ["5 Taps", "9 Taps", "12 Taps+Fridge", "19 Taps", "23 Taps", "25 Fridge"]

    for date in 1..=27 {
      names = planned.first_where(visit => visit.day == march(date))?.checks else []
      expect to_do(hal) == names.map(name => "Lodge: {name}")
      for name in names {
        tick_off(hal, lodge, ids.get(name) else panic("it's listed"))
      }

      move_clock(day)
    }
  })
}

// ## Extras

// The first home's visits, as in "5 Walk +Taps".
fn planned_visits(hal: TestClient) -> List<Text> {
  hal.send(Server.planner.outlook()).homes[0].stretches[0].visits.map(visit => {
    "{visit.day.day} {(visit.checks + visit.extras.map(name => "+{name}")).join(" ")}"
  })
}

test "the planner does the extras at each visit, and shows which they are"
    with scenarios, test_tabs {
  play(() => {
    hal = lodge_on(1).hal
    expect planned_visits(hal)
      == ["5 Walk +Taps", "9 Walk +Taps", "13 Walk +Taps +Generator", "17 Walk", "19 Taps Fridge"]

    tab = hal.open_tab("/planner")
    expect tab.texts(css(".chart .stop")) == ["1+1", "1+1", "1+2", "1", "2"]
    expect tab.is_visible("Lodge, Sat, Mar 13: Walk. Extra: Taps, Generator")
    expect tab.texts(css(".total")).count(total => total == "1") == 5
    expect tab.texts(css(".homecoming dl > *")) == [
      "Fri, Mar 5",
      "Walk",
      "Extra: Taps",
      "Tue, Mar 9",
      "Walk",
      "Extra: Taps",
      "Sat, Mar 13",
      "Walk",
      "Extra: Taps · Generator",
      "Wed, Mar 17",
      "Walk",
      "Fri, Mar 19",
      "Taps · Fridge",
    ]
  })
}

test "once today's due checks are done, the extras that are left count as skipped" with scenarios {
  play(() => {
    lodge = lodge_on(5)
    expect planned_visits(lodge.hal)[0] == "5 Walk +Taps"
    lodge.tick("Walk")
    expect planned_visits(lodge.hal)
      == ["7 Taps +Walk", "11 Walk +Taps", "15 Walk Generator +Taps", "19 Walk Fridge"]
  })
}

test "the board's list for a return shows the extras too" with scenarios, test_tabs {
  play(() => {
    tab = lodge_on(5, returns: 9).hal.open_tab("/rounds")
    expect tab.texts(css(".homecoming dl > *"))
      == ["Today", "Walk", "Extra: Taps", "Mon, Mar 8", "Walk · Fridge"]
    tab.click("Tick off Walk at Lodge")
    expect tab.texts(css(".homecoming dl > *"))
      == ["Sun, Mar 7", "Taps", "Mon, Mar 8", "Walk · Fridge"]
  })
}

test "a marked check keeps its own days in the planner" with scenarios {
  play(() => {
    hal = lodge_on(5).hal
    mark_never_early(hal, "Taps")
    kill()
    start([])
    expect planned_visits(hal) == [
      "5 Walk",
      "7 Taps +Walk",
      "11 Walk",
      "13 Taps +Walk +Generator",
      "17 Walk",
      "19 Taps Fridge",
    ]
  })
}

test "the extras go by his days off" with scenarios {
  play(() => {
    set_calendar(none, [:saturday, :sunday])
    expect planned_visits(lodge_on(1, returns: 22).hal) == [
      "5 Walk Taps",
      "9 Walk +Taps",
      "12 Walk +Taps +Generator",
      "16 Walk +Taps",
      "19 Walk Taps Fridge",
    ]
  })
}

test "the end of the four weeks makes no difference to what's an extra" with scenarios {
  play(() => {
    (hal, _) = (handyman(), family_away("Lodge", "ann", 1, none))

    // The last day is the 28th. The next visit is 26 days after the 27th, when Roof falls due.
    _ = (added_check(hal, "Walk", 26), added_check(hal, "Air", 51), added_check(hal, "Roof", 52))
    expect planned_visits(hal) == ["27 Walk +Air"]
  })
}

// ## Open problems

const named = css(".homecoming .alert")
const nothing_left = "Nothing is left to do"
const no_further_visit = "No further visit is needed"

test "a return names a burst pipe, and isn't ready until that's put right"
    with scenarios, test_tabs {
  play(() => {
    lodge = lodge_on(15)
    taps = listed_check(lodge.hal, "Taps").id
    tick_off(lodge.hal, lodge.id, taps, "Burst pipe, water is off", is_problem: true)
    move_clock(day * 4)
    (board, plan) = (lodge.hal.open_tab("/rounds"), lodge.hal.open_tab("/planner"))
    board.click("Tick off all at Lodge")
    plan.reload()
    for tab in [board, plan] {
      expect not tab.is_visible(nothing_left) and not tab.is_visible(no_further_visit)
      expect tab.texts(named) == ["Taps, Mon, Mar 15: Burst pipe, water is off"]
    }

    expect board.texts(css(".next-visit p"))
      == ["No more checks are due, but a problem is still to put right"]
    expect board.texts(css(".stats dd")) == ["0", "0", "0", "1"]
    expect lodge.ann.send(Server.home_page.get(lodge.id)).visit_days == []

    board.click("Logbook")
    board.click("Put right Taps at Lodge")
    board.type("What was done", "Fitted a new pipe.")
    board.click("It's put right")
    board.click("Today")
    plan.reload()
    expect board.is_visible(no_further_visit)
    for tab in [board, plan] {
      expect tab.is_visible(nothing_left) and tab.count(named) == 0
    }
  })
}

test "it names a problem from before a handover, which nobody else is shown"
    with scenarios, test_tabs {
  play(() => {
    (lodge, office) = (lodge_on(10), signed_in("admin"))
    lodge.tick("Taps", "Leak", is_problem: true)
    office_hands_over(lodge.id, arrives: march(12))
    for screen in ["rounds", "planner"] {
      tab = lodge.hal.open_tab("/{screen}")
      expect tab.texts(named) == ["Taps, Wed, Mar 10: Leak"]
      expect tab.texts(css(".homecoming dl > *")) == ["Today", "Walk", "Thu, Mar 11", "Fridge"]
    }

    expect not office.open_tab("/homes/{lodge.id}").received_text().contains("Leak")
    expect not resident_of(lodge.id, "bo").open_tab("/").received_text().contains("Leak")
  })
}

data OpenProblem { home: Int, note: Text, line: Text }

// No check is ever due here, so a return is ready just when no problem is open at its home.
test "each return and card goes by the problems that are open at its own home" (seed: u8)
    with scenarios, test_tabs {
  set_time_limit(2m)
  play(() => {
    var rng = random.new(seed), open = List<OpenProblem>(), date = 1
    (hal, office) = (handyman(), signed_in("admin"))
    ids = ["Lodge", "Villa"].map(name => added_home(name))
    for id in ids { record_absence(hal, id, trip(1, 8)) }
    for step in 0..6 {
      (home, name) = (rng.below(2), "Check {6 - step}")
      (is_problem, note) = (rng.below(3) > 0, "Note {step}")
      tick_off(hal, ids[home], added_check(hal, name, 30), note, is_problem)
      weekday = ["Mon", "Tue", "Wed", "Thu", "Fri", "Sat"][date - 1]
      if is_problem {
        open.push(OpenProblem { home, note, line: "{name}, {weekday}, Mar {date}: {note}" })
      }

      match rng.below(6) {
        0 => office_hands_over(ids[home], arrives: march(8))
        1 => hal.send(Server.checks.remove(Seen.of(listed_check(hal, name))))
        2 | 3 => if not open.is_empty() {
          mended = open.remove(rng.below(open.size))
          lines = hal.send(Server.logbook.open_problems())
          entry =
            lines.first_where(it => it.entry.note == mended.note)?.entry else panic("it's open")
          hal.send(Server.logbook.put_right(Seen.of(entry), "Mended"))
        }
        else => {
          move_clock(day)
          date += 1
        }
      }
    }

    // This gives each home a card today, and the lodge a second return.
    last = added_check(hal, "Last", 30)
    for id in ids { tick_off(hal, id, last) }
    record_absence(hal, ids[0], trip(20, 22))

    (board, plan) = (hal.open_tab("/rounds"), hal.open_tab("/planner"))
    for (tab, homes) in [(board, [0, 1][..]), (plan, [0, 1, 0][..])] {
      expect tab.texts(css(".homecoming > :is(h3, .alert, .status)")) == homes.flat_map(home => {
        lines = open.filter(it => it.home == home).map(it => it.line)
        [Text(["Lodge", "Villa"][home])] + if lines.is_empty() { [nothing_left] } else { lines }
      })
    }

    expect board.texts(css(".next-visit p")).map(line => line == no_further_visit)
      == [0, 1].map(home => open.all(it => it.home != home))
    expect board.texts(css(".stats dd")) == ["0", "0", "0", "2"]
  })
}
