import test_tabs { css }
import server/scenarios { TestClient, kill, start }
import ./scenes {
  added_check, busy_week, family_away, handyman, lodge_on, mark_never_early, play, set_calendar,
}

test "the planner charts each empty home, and lists what's needed before each return"
    with scenarios, test_tabs {
  play(() => {
    tab = busy_week().open_tab("/planner")
    expect tab.texts(css(".line a")) == ["Annex", "Lodge", "Mews", "Villa"]

    // The chart starts on March 8.
    expect tab.texts(css(".total")).map(total => if total == "" { "." } else { total }).join("")
      == "2..1.2..1.11...1....1....1.."
    expect tab.texts(css(".stop[aria-label^=Lodge]")) == ["2"]
    expect tab.texts(css(".homecoming h3")) == ["Lodge", "Villa", "Mews"]
    expect tab.texts(css(".homecoming dt"))
      == ["Today", "Sat, Mar 13", "Thu, Mar 11", "Tue, Mar 16", "Fri, Mar 19"]
    expect tab.texts(css(".homecoming dd")) == ["Taps · Fridge", "Fridge", "Taps", "Taps", "Fridge"]
  })
}

test "each bar and visit is drawn under its own days" with scenarios, test_tabs {
  play(() => {
    (hal, _) = (handyman(), family_away("Villa", "vi", 3, 9))
    _ = added_check(hal, "Taps", 4)
    set_calendar(none, [:saturday])
    tab = hal.open_tab("/planner")
    days = tab.bounding_boxes(css(".days > :not(.label)"))
    bar = tab.bounding_box(css(".chart .bar"))
    expect (bar.x - days[2].x).abs() < 1.0 and (bar.x + bar.width - days[8].x).abs() < 1.0
    expect days[6].x < tab.bounding_box(css(".chart .stop")).x < days[7].x
    expect days[8].x < tab.bounding_box(css(".chart .return")).x < days[9].x
    shaded = tab.bounding_boxes(css(".line:has(a) > .off"))
    expect shaded.size == 4 and (shaded[0].x - days[5].x).abs() < 1.0
  })
}

test "today's board follows a return until nothing is left to do" with scenarios, test_tabs {
  play(() => {
    tab = busy_week().open_tab("/rounds")
    expect tab.texts(css(".homecoming h3")) == ["Lodge", "Villa"]  // Mews is over a week away.
    tab.click("Tick off Taps at Lodge")
    expect tab.texts(css(".homecoming dd")) == ["Fridge", "Fridge"]
    tab.click("Tick off Fridge at Lodge")
    expect tab.is_visible("Nothing is left to do")
  })
}

test "the board has seven days of returns, and the planner four weeks" with scenarios, test_tabs {
  play(() => {
    for back in [8, 9, 28, 29] { _ = family_away("Back on {back}", "family{back}", 1, back) }
    tab = handyman().open_tab("/rounds")
    expect tab.texts(css(".homecoming h3")) == ["Back on 8"]
    tab.click("Planner")
    expect tab.texts(css(".homecoming h3")) == ["Back on 8", "Back on 9", "Back on 28"]
  })
}

test "with nobody away, the planner says so" with scenarios, test_tabs {
  play(() => {
    (hal, _) = (handyman(), family_away("Villa", "vi", 29, 31))
    expect hal.open_tab("/planner").is_visible("Every home is occupied for the next four weeks.")
  })
}

// ## Extras

// The first home's visits, as in "5 Walk +Taps".
fn planned_visits(hal: TestClient) -> List<Text> {
  hal.send(Server.planner.outlook()).homes[0].stretches[0].visits.map(visit => {
    "{visit.day.day} {(visit.checks + visit.extras.map(name => "+{name}")).join(" ")}"
  })
}

test "the planner does the extras at each visit, and shows which they are"
    with scenarios, test_tabs {
  play(() => {
    hal = lodge_on(1).hal
    expect planned_visits(hal)
      == ["5 Walk +Taps", "9 Walk +Taps", "13 Walk +Taps +Generator", "17 Walk", "19 Taps Fridge"]

    tab = hal.open_tab("/planner")
    expect tab.texts(css(".chart .stop")) == ["1+1", "1+1", "1+2", "1", "2"]
    expect tab.is_visible("Lodge, Sat, Mar 13: Walk. Extra: Taps, Generator")
    expect tab.texts(css(".total")).count(total => total == "1") == 5
    expect tab.texts(css(".homecoming dl > *")) == [
      "Fri, Mar 5",
      "Walk",
      "Extra: Taps",
      "Tue, Mar 9",
      "Walk",
      "Extra: Taps",
      "Sat, Mar 13",
      "Walk",
      "Extra: Taps · Generator",
      "Wed, Mar 17",
      "Walk",
      "Fri, Mar 19",
      "Taps · Fridge",
    ]
  })
}

test "once today's due checks are done, the extras that are left count as skipped" with scenarios {
  play(() => {
    lodge = lodge_on(5)
    expect planned_visits(lodge.hal)[0] == "5 Walk +Taps"
    lodge.tick("Walk")
    expect planned_visits(lodge.hal)
      == ["7 Taps +Walk", "11 Walk +Taps", "15 Walk Generator +Taps", "19 Walk Fridge"]
  })
}

test "the board's list for a return shows the extras too" with scenarios, test_tabs {
  play(() => {
    tab = lodge_on(5, returns: 9).hal.open_tab("/rounds")
    expect tab.texts(css(".homecoming dl > *"))
      == ["Today", "Walk", "Extra: Taps", "Mon, Mar 8", "Walk · Fridge"]
    tab.click("Tick off Walk at Lodge")
    expect tab.texts(css(".homecoming dl > *"))
      == ["Sun, Mar 7", "Taps", "Mon, Mar 8", "Walk · Fridge"]
  })
}

test "a marked check keeps its own days in the planner" with scenarios {
  play(() => {
    hal = lodge_on(5).hal
    mark_never_early(hal, "Taps")
    kill()
    start([])
    expect planned_visits(hal) == [
      "5 Walk",
      "7 Taps +Walk",
      "11 Walk",
      "13 Taps +Walk +Generator",
      "17 Walk",
      "19 Taps Fridge",
    ]
  })
}

test "the planner's extras go by his days off" with scenarios {
  play(() => {
    set_calendar(none, [:saturday, :sunday])
    expect planned_visits(lodge_on(1, returns: 22).hal) == [
      "5 Walk Taps",
      "9 Walk +Taps",
      "12 Walk +Taps +Generator",
      "16 Walk +Taps",
      "19 Walk Taps Fridge",
    ]
  })
}

test "the end of the four weeks makes no difference to what's an extra" with scenarios {
  play(() => {
    (hal, _) = (handyman(), family_away("Lodge", "ann", 1, none))

    // The last day is the 28th. The next visit is 26 days after the 27th, when Roof falls due.
    _ = (added_check(hal, "Walk", 26), added_check(hal, "Air", 51), added_check(hal, "Roof", 52))
    expect planned_visits(hal) == ["27 Walk +Air"]
  })
}
