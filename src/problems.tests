// What the returns and the cards say while a problem is open. logbook.tests puts problems right.
import calls { Seen }
import random
import test_tabs { css }
import server/scenarios { day, move_clock }
import ./checks
import ./home_page
import ./logbook
import ./scenes {
  added_check, added_home, handyman, listed_check, lodge_on, march, office_hands_over, play,
  record_absence, resident_of, signed_in, tick_off, trip,
}

const named = css(".homecoming .alert")
const nothing_left = "Nothing is left to do"
const no_further_visit = "No further visit is needed"

test "a return names a burst pipe, and isn't ready until that's put right"
    with scenarios, test_tabs {
  play(() => {
    lodge = lodge_on(15)
    taps = listed_check(lodge.hal, "Taps").id
    tick_off(lodge.hal, lodge.id, taps, "Burst pipe, water is off", is_problem: true)
    move_clock(day * 4)
    (board, plan) = (lodge.hal.open_tab("/rounds"), lodge.hal.open_tab("/planner"))
    board.click("Tick off all at Lodge")
    plan.reload()
    for tab in [board, plan] {
      expect not tab.is_visible(nothing_left) and not tab.is_visible(no_further_visit)
      expect tab.texts(named) == ["Taps, Mon, Mar 15: Burst pipe, water is off"]
    }

    expect board.texts(css(".next-visit p"))
      == ["No more checks are due, but a problem is still to put right"]
    expect board.texts(css(".stats dd")) == ["0", "0", "0", "1"]
    expect lodge.ann.send(Server.home_page.get(lodge.id)).visit_days == []

    board.click("Logbook")
    board.click("Put right Taps at Lodge")
    board.type("What was done", "Fitted a new pipe.")
    board.click("It's put right")
    board.click("Today")
    plan.reload()
    expect board.is_visible(no_further_visit)
    for tab in [board, plan] {
      expect tab.is_visible(nothing_left) and tab.count(named) == 0
    }
  })
}

test "a return names a problem from before a handover, which only the handyman is shown"
    with scenarios, test_tabs {
  play(() => {
    (lodge, office) = (lodge_on(10), signed_in("admin"))
    lodge.tick("Taps", "Leak", is_problem: true)
    office_hands_over(lodge.id, arrives: march(12))
    for screen in ["rounds", "planner"] {
      tab = lodge.hal.open_tab("/{screen}")
      expect tab.texts(named) == ["Taps, Wed, Mar 10: Leak"]
      expect tab.texts(css(".homecoming dl > *")) == ["Today", "Walk", "Thu, Mar 11", "Fridge"]
    }

    expect not office.open_tab("/homes/{lodge.id}").received_text().contains("Leak")
    expect not resident_of(lodge.id, "bo").open_tab("/").received_text().contains("Leak")
  })
}

data OpenProblem { home: Int, note: Text, line: Text }

// No check is ever due here, so a return is ready just when no problem is open at its home.
test "each return and card goes by the problems that are open at its own home" (seed: u8)
    with scenarios, test_tabs {
  set_time_limit(2m)
  play(() => {
    var rng = random.new(seed), open = List<OpenProblem>(), date = 1
    (hal, office) = (handyman(), signed_in("admin"))
    ids = ["Lodge", "Villa"].map(name => added_home(name))
    for id in ids { record_absence(hal, id, trip(1, 8)) }
    for step in 0..6 {
      (home, name) = (rng.below(2), "Check {6 - step}")
      (is_problem, note) = (rng.below(3) > 0, "Note {step}")
      tick_off(hal, ids[home], added_check(hal, name, 30), note, is_problem)
      weekday = ["Mon", "Tue", "Wed", "Thu", "Fri", "Sat"][date - 1]
      if is_problem {
        open.push(OpenProblem { home, note, line: "{name}, {weekday}, Mar {date}: {note}" })
      }

      match rng.below(6) {
        0 => office_hands_over(ids[home], arrives: march(8))
        1 => hal.send(Server.checks.remove(Seen.of(listed_check(hal, name))))
        2 | 3 => if not open.is_empty() {
          mended = open.remove(rng.below(open.size))
          lines = hal.send(Server.logbook.open_problems())
          entry =
            lines.first_where(it => it.entry.note == mended.note)?.entry else panic("it's open")
          hal.send(Server.logbook.put_right(Seen.of(entry), "Mended"))
        }
        else => {
          move_clock(day)
          date += 1
        }
      }
    }

    // This gives each home a card today, and the lodge a second return.
    last = added_check(hal, "Last", 30)
    for id in ids { tick_off(hal, id, last) }
    record_absence(hal, ids[0], trip(20, 22))

    (board, plan) = (hal.open_tab("/rounds"), hal.open_tab("/planner"))
    for (tab, homes) in [(board, [0, 1][..]), (plan, [0, 1, 0][..])] {
      expect tab.texts(css(".homecoming > :is(h3, .alert, .status)")) == homes.flat_map(home => {
        lines = open.filter(it => it.home == home).map(it => it.line)
        [Text(["Lodge", "Villa"][home])] + if lines.is_empty() { [nothing_left] } else { lines }
      })
    }

    expect board.texts(css(".next-visit p")).map(line => line == no_further_visit)
      == [0, 1].map(home => open.all(it => it.home != home))
    expect board.texts(css(".stats dd")) == ["0", "0", "0", "2"]
  })
}
