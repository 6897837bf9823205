import test_tabs { becomes_true, css }
import server/scenarios { TestClient, day, move_clock }
import ./checks
import ./rounds
import ./scenes { added_check, family_away, first_tick_today, handyman, lodge_on, play, tick_off }

// Returns the handyman and the Lodge's resident, after three ticks on two days.
fn three_ticks() -> (TestClient, TestClient) {
  (hal, (ann, lodge)) = (handyman(), family_away("Lodge", "ann", 1, 20))
  (_, villa) = family_away("Villa", "bo", 1, 20)
  (taps, pump) = (added_check(hal, "Taps", 5), added_check(hal, "Pump", 2))
  tick_off(hal, villa, taps, "Clear.")
  move_clock(day)
  tick_off(hal, lodge, pump, "It rattles.", is_problem: true)
  tick_off(hal, villa, pump, "Quiet.")
  (hal, ann)
}

test "the logbook has every tick, latest first, and can be searched" with scenarios, test_tabs {
  play(() => {
    (hal, _) = three_ticks()
    hal.send(Server.checks.remove(Seen.of(hal.send(Server.checks.list())[0])))
    tab = hal.open_tab("/logbook")
    expect tab.texts(css("tbody .note")) == ["Quiet.", "It rattles.", "Clear."]
    expect tab.texts(css("tbody tr > :nth-child(3)")) == ["Pump", "Pump", "Taps"]
    tab.visit("/logbook?search=villa+pump")
    expect tab.texts(css("tbody .note")) == ["Quiet."]
    tab.visit("/logbook?sort=home")
    expect tab.texts(css("tbody a")) == ["Lodge", "Villa", "Villa"]

    problems = hal.send(Server.logbook.page(Query {}.with_filter("outcome", "problem", true)))
    expect problems.rows.map(line => line.entry.note) == ["It rattles."]
  })
}

test "the logbook sorts by check, and finds a tick by its repair" with scenarios, test_tabs {
  play(() => {
    lodge = lodge_on(5)
    lodge.tick("Walk")
    lodge.tick("Taps", "Leak", is_problem: true)
    lodge.tick("Generator")
    move_clock(day)
    tab = lodge.hal.open_tab("/logbook")
    tab.click("Put right Taps at Lodge")
    tab.type("What was done", "New washer")
    tab.click("It's put right")

    names = css("tbody tr > :nth-child(3)")
    tab.click(css("th button", text: "Check"))
    expect tab.texts(names) == ["Generator", "Taps", "Walk"]
    expect tab.address() == "/logbook?sort=check"
    tab.type(css("input[type=search]"), "washer")
    expect becomes_true(3s, () => tab.texts(names) == ["Taps"])
    expect tab.texts(css("tbody .badge")) == ["Put right"]

    // Latest first would give that order too, so this tries the other way round.
    tab.visit("/logbook?sort=-check")
    expect tab.texts(names) == ["Walk", "Taps", "Generator"]
  })
}

test "a problem stays open after the return, until it's put right" with scenarios, test_tabs {
  play(() => {
    (hal, ann) = three_ticks()
    move_clock(day * 20)
    tab = hal.open_tab("/rounds")
    tab.click("1 problem is still to put right")
    tab.click("Put right Pump at Lodge")
    tab.type("What was done", "Tightened the mount.")
    tab.click("It's put right")
    expect tab.texts(css("tbody .badge")) == ["Fine", "Put right", "Fine"]
    expect not tab.is_visible("Still to put right")

    home = ann.open_tab("/")
    expect home.count(css(".alert")) == 0
    expect home.texts(css(".entry .note")) == ["It rattles.", "hal, Mar 22: Tightened the mount."]
  })
}

test "a problem is put right once, with a note, and can't then be undone" with scenarios {
  play(() => {
    (hal, ann) = three_ticks()
    problem = Seen.of(first_tick_today(hal))
    expect ann.send(Server.logbook.put_right(problem, "Done")) fails e and e.kind is :forbidden
    expect hal.send(Server.logbook.put_right(problem, " ")) fails e and e.field == "note"
    hal.send(Server.logbook.put_right(problem, "Done"))

    repaired = Seen.of(first_tick_today(hal))
    expect hal.send(Server.logbook.put_right(repaired, "Again")) fails e
      and e.message == "There's nothing left to put right there."
    expect hal.send(Server.rounds.undo(repaired)) fails e
      and e.message.contains("stays in the logbook")
  })
}
