import test_tabs { becomes_true, css }
import server/scenarios { day, kill, move_clock, start }
import ./checks { CheckDetails }
import ./scenes {
  added_check, ann_away, busy_week, end_absence, family_away, handyman, listed_check, listed_extras,
  listed_first, lodge_on, march, mark_never_early, play, record_absence, set_calendar, tick_off,
  to_do, trip,
}

// ## What's due

test "a month of rounds follows each house's idle days, and ends before each return"
    with scenarios {
  play(() => {
    (hal, _, _) =
      (handyman(), family_away("Lodge", "ann", 2, 12), family_away("Villa", "bo", 8, 22))
    _ = (added_check(hal, "Taps", 5), added_check(hal, "Fridge", none, 2))
    var done = List<Text>()
    for date in 1..=24 {
      for home in hal.send(Server.rounds.today()).visits {
        for job in home.jobs.filter(it => it.is_to_do()) {
          tick_off(hal, home.id, job.check_id)
          done.push("{date} {home.name} {job.name}")
        }
      }

      move_clock(day)
    }

    expect done == [
      "7 Lodge Taps", "10 Lodge Fridge", "11 Lodge Taps", "13 Villa Taps", "18 Villa Taps",
      "20 Villa Fridge",
    ]
  })
}

test "an early return takes a home off the rounds, and a late tick there is refused"
    with scenarios {
  play(() => {
    (hal, (ann, lodge)) = (handyman(), family_away("Lodge", "ann", 1, 20))
    (_, taps) = (family_away("Villa", "bo", 1, 25), added_check(hal, "Taps", 2))
    move_clock(day * 3)
    expect to_do(hal) == ["Lodge: Taps", "Villa: Taps"]
    end_absence(ann, lodge)
    expect to_do(hal) == ["Villa: Taps"] and hal.send(Server.rounds.today()).can_wait.is_empty()
    expect tick_off(hal, lodge, taps) fails e
      and e.message == "Lodge is occupied, so it's off the rounds."
  })
}

test "a tick from an earlier absence doesn't count against the next" with scenarios {
  play(() => {
    (hal, (ann, lodge)) = (handyman(), family_away("Lodge", "ann", 1, 3))
    record_absence(ann, lodge, trip(6, 30))
    tick_off(hal, lodge, added_check(hal, "Taps", 4))
    move_clock(day * 6)
    taps = copy hal.send(Server.rounds.today()).can_wait[0].jobs[0]
    expect taps.idle_days == 1 and taps.next == march(10)
  })
}

test "a check that's only for some homes isn't due or ticked at the others" with scenarios {
  play(() => {
    (hal, (_, lodge)) = (handyman(), family_away("Lodge", "ann", 1, 20))
    (_, villa) = family_away("Villa", "bo", 1, 20)
    pool = hal.send(Server.checks.add(CheckDetails { name: "Pool", wait: 1, only_at: [villa] }))
    move_clock(day)
    expect to_do(hal) == ["Villa: Pool"]
    expect tick_off(hal, lodge, pool) fails e and e.message == "Lodge doesn't need that check."
  })
}

// ## The board

test "the board shows which houses need him today, and why" with scenarios, test_tabs {
  play(() => {
    tab = busy_week().open_tab("/")
    expect tab.texts(css(".stats dd")) == ["2", "3", "1", "3"]
    expect tab.texts(css(".visit h2")) == ["Lodge", "Annex"]
    expect tab.texts(css(".visit hgroup p")) == ["Back Tue, Mar 9 (tomorrow)", "No return date"]
    expect tab.texts(css(".job strong")) == ["Taps", "Fridge", "Taps"]
    expect tab.texts(css(".job .badge")) == ["Due today", "For the return", "2 days late"]
    expect tab.texts(css(".job .idle")) == ["Idle 5 days, can wait 5", "Idle 7 days, can wait 5"]
    expect tab.texts(css("#can-wait a")) == ["Mews"]
    expect tab.texts(css("#can-wait small")) == ["Next visit Thu, Mar 11 (in 3 days)"]
  })
}

test "homes that can wait are listed by return, even one with nothing more due"
    with scenarios, test_tabs {
  play(() => {
    (lodge, _) = (ann_away(1, 4), family_away("Villa", "bo", 1, none))
    _ = added_check(lodge.hal, "Walk", 4)
    tab = lodge.hal.open_tab("/rounds")
    expect tab.texts(css("#can-wait :is(a, small)"))
      == ["Lodge", "Nothing more is due", "Villa", "Next visit Fri, Mar 5 (in 4 days)"]
    expect tab.texts(css(".homecoming > :is(h3, .status)")) == ["Lodge", "Nothing is left to do"]
  })
}

test "a card has the family's notes, and the year of a return that isn't this year"
    with scenarios, test_tabs {
  play(() => {
    lodge = lodge_on(5)
    home = lodge.ann.open_tab("/")
    home.click("Options for Mon, Mar 1 to Sat, Mar 20")
    home.click("Change dates or note")
    home.type("Back on", "2028-01-10")
    home.type("Note for the handyman", "The neighbors feed the cat")
    home.click("Save absence")
    home.type("Notes for the handyman", "The stopcock is under the stairs")
    home.click("Save notes")
    expect home.texts(css("#visit-days li")) == [
      "Today", "Tue, Mar 9", "Sat, Mar 13", "Wed, Mar 17", "Sun, Mar 21", "Thu, Mar 25",
      "Mon, Mar 29",
    ]

    tab = lodge.hal.open_tab("/rounds")
    expect tab.texts(css(".visit .where")) == ["Back Mon, Jan 10, 2028 (in 311 days)"]
    expect tab.texts(css(".visit .reminder"))
      == ["The neighbors feed the cat", "The stopcock is under the stairs"]
    tab.click("Planner")
    expect tab.count(css(".homecoming")) == 0
      and tab.is_visible("Nobody is due back in these weeks.")
  })
}

test "an early return takes the home off the board that he has open" with scenarios, test_tabs {
  play(() => {
    (hal, (ann, _)) = (handyman(), family_away("Lodge", "ann", 1, 9))
    _ = added_check(hal, "Taps", 1)
    move_clock(day)
    (board, home) = (hal.open_tab("/rounds"), ann.open_tab("/"))
    expect board.texts(css(".visit h2")) == ["Lodge"]
    home.click("We're home now")
    home.click("End the absence")
    expect becomes_true(3s, () => board.is_visible("No house needs you today."))
    expect board.count(css(".homecoming")) == 0
  })
}

test "a board that's left open turns over at the embassy's midnight" with scenarios, test_tabs {
  play(() => {
    set_calendar("Pacific/Auckland")  // It's 22:00 there.
    (hal, _) = (handyman(), family_away("Lodge", "ann", 1, 9))
    _ = added_check(hal, "Taps", 1)
    board = hal.open_tab("/rounds")
    expect board.is_visible("No house needs you today.")
    move_clock(2h)
    expect becomes_true(5s, () => board.is_visible("Due today"))
  })
}

test "a new board says what's missing" with scenarios, test_tabs {
  play(() => {
    tab = handyman().open_tab("/")
    expect tab.texts(css(".stats dd")) == ["0", "0", "0", "0"]
    expect tab.is_visible("No house needs you today.") and tab.is_visible("list some checks")
    expect tab.is_visible("set the time zone")
  })
}

// ## A card's extras and next visit

const next_visit = css(".next-visit p")
const totals = css(".stats dd")

test "a card lists its extras below what's due, and the family is shown none"
    with scenarios, test_tabs {
  play(() => {
    lodge = lodge_on(1)
    tab = lodge.hal.open_tab("/rounds")
    expect tab.texts(css("#can-wait a")) == ["Lodge"] and not tab.is_visible("While you're there")
    expect lodge.hal.send(Server.rounds.today()).can_wait[0].extras.is_empty()

    move_clock(day * 4)
    tab.reload()
    expect tab.texts(listed_first) == ["Walk", "Due today"]
    expect tab.is_visible("While you're there")
    expect tab.texts(listed_extras) == ["Taps", "Due Sun, Mar 7"]
    expect tab.texts(totals) == ["1", "1", "0", "1"]
    expect tab.texts(css(".visit > header .badge")) == ["1 to do"]
    expect tab.texts(next_visit)
      == ["Next visit Tue, Mar 9 (in 4 days)", "If you leave the extra: Sun, Mar 7 (in 2 days)"]

    home = lodge.ann.open_tab("/")
    expect home.texts(css(".job .badge"))
      == ["Due today", "Due Sun, Mar 7", "Due Mon, Mar 15", "Due Fri, Mar 19"]
    expect not home.is_visible("While you're there")
  })
}

test "an extra is ticked off, noted and undone like the rest" with scenarios, test_tabs {
  play(() => {
    tab = lodge_on(5).hal.open_tab("/rounds")
    tab.click("Note for Taps at Lodge")
    tab.type("Note", "Ran clear.")
    tab.click("Tick it off")
    expect tab.texts(listed_first) == ["Walk", "Due today", "Taps", "Done today"]
    expect tab.is_visible("Ran clear.") and not tab.is_visible("While you're there")
    expect tab.texts(next_visit) == ["Next visit Tue, Mar 9 (in 4 days)"]

    tab.click("Undo Taps at Lodge")
    tab.click("Undo tick")
    expect tab.texts(listed_extras) == ["Taps", "Due Sun, Mar 7"]
  })
}

test "a home with only extras left is finished, and they fall due on their own days"
    with scenarios, test_tabs {
  play(() => {
    tab = lodge_on(5).hal.open_tab("/rounds")
    tab.click("Tick off Walk at Lodge")
    expect tab.texts(css(".visit > header .badge")) == ["Finished"]
    expect tab.texts(totals) == ["0", "0", "0", "1"]
    expect tab.texts(listed_extras) == ["Taps", "Due Sun, Mar 7"]

    move_clock(day)
    tab.reload()
    expect tab.texts(css("#can-wait small")) == ["Next visit Sun, Mar 7 (tomorrow)"]
    expect tab.count(css(".visit")) == 0

    move_clock(day)
    tab.reload()
    expect tab.texts(listed_first) == ["Taps", "Due today"]
    expect tab.texts(totals) == ["1", "1", "0", "1"]
  })
}

test "a marked check isn't offered, but he can still tick it early" with scenarios, test_tabs {
  play(() => {
    lodge = lodge_on(5)
    mark_never_early(lodge.hal, "Taps")
    kill()
    start([])
    tab = lodge.hal.open_tab("/rounds")
    expect tab.texts(css(".job strong")) == ["Walk"]
    expect tab.texts(next_visit) == ["Next visit Sun, Mar 7 (in 2 days)"]

    lodge.tick("Taps")
    tab.reload()
    expect tab.texts(next_visit) == ["Next visit Tue, Mar 9 (in 4 days)"]
  })
}

test "a card says when the extras would save the last visit" with scenarios, test_tabs {
  play(() => {
    hal = lodge_on(5, returns: 8).hal
    tab = hal.open_tab("/rounds")
    expect tab.texts(css(".job strong")) == ["Walk"]
    expect tab.texts(next_visit) == ["Next visit Sun, Mar 7 (in 2 days)"]
    expect tab.texts(css(".homecoming dd")) == ["Walk", "Taps · Fridge"]

    hal.send(Server.checks.remove(Seen.of(listed_check(hal, "Fridge"))))
    tab.reload()
    expect tab.texts(listed_extras) == ["Taps", "Due Sun, Mar 7"]
    expect tab.texts(next_visit)
      == ["No further visit is needed", "If you leave the extra: Sun, Mar 7 (in 2 days)"]
  })
}

test "a tick in passing makes a visit, until it's undone" with scenarios, test_tabs {
  play(() => {
    lodge = lodge_on(4)
    tab = lodge.hal.open_tab("/homes/{lodge.id}")
    tab.click("Tick off Generator at Lodge")
    tab.click("Today")
    expect tab.texts(listed_extras) == ["Walk", "Due Fri, Mar 5", "Taps", "Due Sun, Mar 7"]
    expect tab.texts(next_visit)
      == ["Next visit Mon, Mar 8 (in 4 days)", "If you leave the extras: Fri, Mar 5 (tomorrow)"]
    expect tab.texts(totals) == ["0", "0", "0", "1"]

    tab.click("Undo Generator at Lodge")
    expect tab.texts(css("#can-wait a")) == ["Lodge"] and tab.count(css(".job")) == 0
  })
}
