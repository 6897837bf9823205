import test_tabs { css }
import server/scenarios { day, move_clock }
import ./checks { CheckDetails }
import ./rounds
import ./scenes { added_check, family_away, handyman, play, tick_off }

test "a resident sees how each check stands, and the handyman's notes" with scenarios, test_tabs {
  play(() => {
    (hal, (ann, lodge)) = (handyman(), family_away("Lodge", "ann", 1, 20))
    (_, villa) = family_away("Villa", "bo", 1, 20)
    (taps, pump) = (added_check(hal, "Taps", 5), added_check(hal, "Pump", 2))
    _ = (added_check(hal, "Roof", 30), added_check(hal, "Fridge", none, 2))
    move_clock(day)
    tick_off(hal, lodge, pump, "It rattles.", is_problem: true)
    move_clock(day)
    tick_off(hal, lodge, taps, "All clear.")
    tick_off(hal, villa, pump, "Next door's pump.")
    move_clock(day * 2)

    tab = ann.open_tab("/")
    expect tab.texts(css(".job .badge"))
      == ["Due Mon, Mar 8", "1 day late", "Not due", "Due Thu, Mar 18"]
    expect tab.texts(css(".job .idle"))
      == ["Idle 2 days, can wait 5", "Idle 3 days, can wait 2", "Idle 4 days, can wait 30"]
    (track, filled) =
      (tab.bounding_boxes(css(".track"))[0], tab.bounding_boxes(css(".track > span"))[0])
    expect (filled.width / track.width - 0.4).abs() < 0.01
    expect tab.texts(css(".alert")) == ["Pump, Tue, Mar 2: It rattles."]
    expect tab.texts(css(".entry small")) == ["Wed, Mar 3 · hal", "Tue, Mar 2 · hal"]
    expect tab.texts(css(".entry .note")) == ["All clear.", "It rattles."]
    expect tab.count(css(".job button")) == 0
  })
}

test "a check's instructions are sent to the handyman, and not to the family" with scenarios {
  play(() => {
    (hal, (ann, lodge)) = (handyman(), family_away("Lodge", "ann", 1, 20))
    instructions = "Borrow the Villa's hose, since they're away until June."
    _ = hal.send(Server.checks.add(CheckDetails { name: "Garden", instructions, wait: 3 }))
    expect hal.send(Server.home_page.get(lodge)).jobs[0].instructions == instructions
    expect hal.send(Server.rounds.today()).can_wait[0].jobs[0].instructions == instructions
    expect ann.send(Server.home_page.get(lodge)).jobs[0].instructions == ""
  })
}

test "an occupied home has nothing due, and lists what will be checked" with scenarios, test_tabs {
  play(() => {
    (hal, (ann, _)) = (handyman(), family_away("Lodge", "ann", 20, 25))
    _ = (added_check(hal, "Taps", 7, 2), added_check(hal, "Pump", 1))
    move_clock(day * 10)
    tab = ann.open_tab("/")
    expect tab.count(css(".job")) == 0
    expect tab.texts(css("#routine small"))
      == ["Every 7 days · Within 2 days before a return", "Every day"]
  })
}

test "the handyman does a check early, and a long history comes in parts"
    with scenarios, test_tabs {
  play(() => {
    (hal, (_, lodge)) = (handyman(), family_away("Lodge", "ann", 1, none))
    taps = added_check(hal, "Taps", 7)
    for _ in 0..9 {
      tick_off(hal, lodge, taps)
      move_clock(day)
    }

    tab = hal.open_tab("/homes/{lodge}")
    tab.click("Tick off Taps at Lodge")
    expect tab.texts(css(".job .badge")) == ["Done today"] and tab.count(css(".entry")) == 8
    tab.click("Show earlier")
    expect tab.count(css(".entry")) == 10 and not tab.is_visible("Show earlier")
  })
}
