import test_tabs { css }
import server/scenarios { day, move_clock }
import ./absences { family_away }
import ./calendar { set_calendar }
import ./checks { added_check, handyman }
import ./household { march, trip }
import ./main { play }
import ./rounds { busy_week, to_do }

test "the planner charts each empty home, and lists what's needed before each return"
    with scenarios, test_tabs {
  play(() => {
    tab = busy_week().open_tab("/planner")
    expect tab.texts(css(".line a")) == ["Annex", "Lodge", "Mews", "Villa"]

    // The chart starts on March 8.
    expect tab.texts(css(".total")).map(total => if total == "" { "." } else { total }).join("")
      == "2..1.2..1.11...1....1....1.."
    expect tab.texts(css(".stop[aria-label^=Lodge]")) == ["2"]
    expect tab.texts(css(".homecoming h3")) == ["Lodge", "Villa", "Mews"]
    expect tab.texts(css(".homecoming dt"))
      == ["Today", "Sat, Mar 13", "Thu, Mar 11", "Tue, Mar 16", "Fri, Mar 19"]
    expect tab.texts(css(".homecoming dd")) == ["Taps · Fridge", "Fridge", "Taps", "Taps", "Fridge"]
  })
}

test "each bar and visit is drawn under its own days" with scenarios, test_tabs {
  play(() => {
    (hal, _) = (handyman(), family_away("Villa", "vi", 3, 9))
    _ = added_check(hal, "Taps", 4)
    set_calendar(none, [:saturday])
    tab = hal.open_tab("/planner")
    days = tab.bounding_boxes(css(".days > :not(.label)"))
    bar = tab.bounding_box(css(".chart .bar"))
    expect (bar.x - days[2].x).abs() < 1.0 and (bar.x + bar.width - days[8].x).abs() < 1.0
    expect days[6].x < tab.bounding_box(css(".chart .stop")).x < days[7].x
    expect days[8].x < tab.bounding_box(css(".chart .return")).x < days[9].x
    shaded = tab.bounding_boxes(css(".line:has(a) > .off"))
    expect shaded.size == 4 and (shaded[0].x - days[5].x).abs() < 1.0
  })
}

test "today's board follows a return until nothing is left to do" with scenarios, test_tabs {
  play(() => {
    tab = busy_week().open_tab("/rounds")
    expect tab.texts(css(".homecoming h3")) == ["Lodge", "Villa"]  // Mews is over a week away.
    tab.click("Tick off Taps at Lodge")
    expect tab.texts(css(".homecoming dd")) == ["Fridge", "Fridge"]
    tab.click("Tick off Fridge at Lodge")
    expect tab.is_visible("Nothing is left to do")
  })
}

test "the board has seven days of returns, and the planner four weeks" with scenarios, test_tabs {
  play(() => {
    for back in [8, 9, 28, 29] { _ = family_away("Back on {back}", "family{back}", 1, back) }
    tab = handyman().open_tab("/rounds")
    expect tab.texts(css(".homecoming h3")) == ["Back on 8"]
    tab.click("Planner")
    expect tab.texts(css(".homecoming h3")) == ["Back on 8", "Back on 9", "Back on 28"]
  })
}

test "with nobody away, the planner says so" with scenarios, test_tabs {
  play(() => {
    (hal, _) = (handyman(), family_away("Villa", "vi", 29, 31))
    expect hal.open_tab("/planner").is_visible("Every home is occupied for the next four weeks.")
  })
}

test "a Monday return is made ready on Friday, and each day's rounds are as planned"
    with scenarios {
  play(() => {
    set_calendar(none, [:saturday, :sunday])
    (hal, (ann, lodge)) = (handyman(), family_away("Lodge", "ann", 2, 15))
    ann.send(Server.absences.record(lodge, trip(17, 26)))
    ids = Map.of(
      [("Taps", added_check(hal, "Taps", 4)), ("Fridge", added_check(hal, "Fridge", none, 1))],
      it => it,
    )
    planned = hal.send(Server.planner.outlook()).homecomings.flat_map(it => it.visits)
    expect planned.map(visit => "{visit.day.day} {visit.checks.join("+")}")
      == ["5 Taps", "9 Taps", "12 Taps+Fridge", "19 Taps", "23 Taps", "25 Fridge"]

    for date in 1..=27 {
      names = planned.first_where(visit => visit.day == march(date))?.checks else []
      expect to_do(hal) == names.map(name => "Lodge: {name}")
      for name in names {
        hal.send(Server.rounds.tick(lodge, ids.get(name) else panic("it's listed")))
      }

      move_clock(day)
    }
  })
}
