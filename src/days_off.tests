// How the handyman's days off move his visits. schedule.tests has the same rules for one check.
import test_tabs { css }
import server/scenarios { day, move_clock }
import ./checks
import ./home_page
import ./planner
import ./scenes {
  Lodge, added_check, ann_away, days_for, family_away, handyman, listed_first, lodge_on, march,
  next_family, play, record_absence, set_calendar, tick_off, to_do, trip,
}
import ./schedule

test "on a day off the board says so, and still lists what's due or late"
    with scenarios, test_tabs {
  play(() => {
    set_calendar(none, [:saturday, :sunday])
    tab = lodge_on(6).hal.open_tab("/rounds")
    expect tab.texts(css("main > header p")) == ["Saturday, March 6, 2027 · your day off"]
    expect tab.texts(listed_first) == ["Walk", "1 day late", "Taps", "Due today"]
    expect tab.texts(css(".next-visit p")) == ["Next visit Wed, Mar 10 (in 4 days)"]
    expect tab.texts(css(".stats dd")) == ["1", "2", "1", "1"]
  })
}

test "a Monday return is made ready on Friday, and each day's rounds are as planned"
    with scenarios {
  play(() => {
    set_calendar(none, [:saturday, :sunday])
    (hal, (ann, lodge)) = (handyman(), family_away("Lodge", "ann", 2, 15))
    record_absence(ann, lodge, trip(17, 26))
    ids = Map.of(
      [("Taps", added_check(hal, "Taps", 4)), ("Fridge", added_check(hal, "Fridge", none, 1))],
      it => it,
    )
    planned = hal.send(Server.planner.outlook()).homecomings.flat_map(it => it.visits)
    expect planned.map(visit => "{visit.day.day} {visit.checks.join("+")}")
      == ["5 Taps", "9 Taps", "12 Taps+Fridge", "19 Taps", "23 Taps", "25 Fridge"]

    for date in 1..=27 {
      names = planned.first_where(visit => visit.day == march(date))?.checks else []
      expect to_do(hal) == names.map(name => "Lodge: {name}")
      for name in names {
        tick_off(hal, lodge, ids.get(name) else panic("it's listed"))
      }

      move_clock(day)
    }
  })
}

test "a home's days for the handyman keep clear of his days off" with scenarios {
  play(() => {
    lodge = lodge_on(1, returns: 22)
    set_calendar(none, [:saturday, :sunday])
    expect days_for(lodge.ann, lodge.id) == [5, 9, 12, 16, 19]
  })
}

// ## Away for the weekend

// The five usual checks, with weekends off. Ann leaves on that day, and is back on Monday the 8th.
fn away_for_the_weekend(leaves: Int) -> Lodge {
  lodge = ann_away(leaves, 8)
  lodge.hal.send(Server.checks.add_usual())
  set_calendar(none, [:saturday, :sunday])
  lodge
}

test "a trip from Friday to Monday doesn't send him there on his days off"
    with scenarios, test_tabs {
  play(() => {
    lodge = away_for_the_weekend(5)
    expect lodge.ann.open_tab("/").texts(css("#visit-days p"))
      == ["No visit is planned in the next four weeks."]
    for _ in 1..=8 {
      expect to_do(lodge.hal).is_empty()
      move_clock(day)
    }
  })
}

test "a trip from Thursday to Monday is made ready on Friday" with scenarios {
  play(() => {
    lodge = away_for_the_weekend(4)
    expect days_for(lodge.ann, lodge.id) == [5]
  })
}

test "a check that runs out on a weekend off, or at the Monday return, is due on Sunday"
    with scenarios {
  wait = each(2, 3)
  play(() => {
    lodge = away_for_the_weekend(5)
    _ = added_check(lodge.hal, "Fish", schedule.IdleDays.of(wait))
    expect days_for(lodge.ann, lodge.id) == [7]
    move_clock(day * 6)
    expect to_do(lodge.hal) == ["Lodge: Fish"]
  })
}

test "a family that arrives after a weekend off isn't told of checks that he did on Friday"
    with scenarios {
  play(() => {
    lodge = away_for_the_weekend(1)
    move_clock(day * 4)
    bo = next_family(lodge.id, arrives: march(8))
    for check in lodge.hal.send(Server.checks.list()) { lodge.tick(check.details.name) }
    for _ in [6, 7] {
      move_clock(day)
      expect not bo.send(Server.home_page.get(lodge.id)).jobs.any(job => job.is_to_do())
    }
  })
}
