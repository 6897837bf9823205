// ## One check
import calls { Seen }
import test_tabs { becomes_true, css, wait }
import server/scenarios { day, move_clock }
import ./checks { CheckDetails }
import ./rounds
import ./scenes {
  added_check, as_seen, busy_week, end_absence, family_away, first_tick_today, handyman, invited,
  listed_check, listed_extras, listed_first, lodge_on, mark_never_early, play, set_calendar,
  signed_in, tick_off, to_do,
}

test "a tick is made once a day, by the handyman, and undone only that day" with scenarios {
  play(() => {
    (hal, (ann, lodge)) = (handyman(), family_away("Lodge", "ann", 1, 20))
    ticking = Server.rounds.tick(as_seen(hal, lodge), added_check(hal, "Taps", 1))
    move_clock(day)
    expect ann.send(ticking) fails e and e.kind is :forbidden
    hal.send(ticking)
    expect hal.send(ticking) fails e and e.message == "hal has already ticked that off today."

    undoing = Server.rounds.undo(Seen.of(first_tick_today(hal)))
    expect ann.send(undoing) fails e and e.kind is :forbidden
    hal.send(undoing)
    expect to_do(hal) == ["Lodge: Taps"]
    hal.send(ticking)
    move_clock(day)
    expect hal.send(undoing) fails e and e.message.contains("on the day it was made")
  })
}

test "he ticks checks off, notes a problem and undoes a slip" with scenarios, test_tabs {
  play(() => {
    tab = busy_week().open_tab("/rounds")
    tab.click("Tick off Fridge at Lodge")
    tab.click("Note for Taps at Lodge")
    tab.click("Something needs putting right")
    tab.click("Tick it off")
    expect tab.is_visible("Say what's wrong.")
    tab.type("Note", "The bath tap drips.")
    tab.click("Tick it off")
    expect tab.texts(css(".job .badge")) == ["Problem found", "Done today", "2 days late"]
    expect tab.texts(css(".visit > header .badge")) == ["Finished", "1 to do"]
    expect tab.texts(css(".stats dd")) == ["1", "1", "1", "3"]
    expect tab.is_visible("The bath tap drips.")

    tab.click("Undo Fridge at Lodge")
    expect tab.texts(css(".job .badge")) == ["Problem found", "For the return", "2 days late"]
  })
}

test "moving the time zone west doesn't make a finished check due again" with scenarios {
  play(() => {
    (hal, (_, lodge)) = (handyman(), family_away("Lodge", "ann", 1, 9))
    ticking = Server.rounds.tick(as_seen(hal, lodge), added_check(hal, "Taps", 1))
    move_clock(day * 2)
    hal.send(ticking)
    set_calendar("Pacific/Honolulu")  // It's still yesterday there.
    expect hal.send(Server.rounds.today()).visits[0].jobs[0].standing is :done
    expect hal.send(ticking) fails e and e.message.contains("already ticked")
  })
}

// ## Tick off all

test "“Tick off all” ticks off all that's left, and each can be undone alone"
    with scenarios, test_tabs {
  play(() => {
    lodge = lodge_on(5)
    tab = lodge.hal.open_tab("/rounds")
    tab.click("Tick off all at Lodge")
    expect tab.texts(listed_first) == ["Walk", "Done today", "Taps", "Done today"]
    expect lodge.logged() == ["Walk by hal", "Taps by hal"]
    expect not tab.is_visible("Tick off all at Lodge")

    tab.click("Undo Taps at Lodge")
    expect tab.texts(listed_first) == ["Walk", "Done today"]
    expect tab.texts(listed_extras) == ["Taps", "Due Sun, Mar 7"]
    expect lodge.logged() == ["Walk by hal"] and not tab.is_visible("Tick off all at Lodge")

    // His own changes don't stop the next press.
    tab.click("Undo Walk at Lodge")
    tab.click("Tick off all at Lodge")
    expect lodge.logged() == ["Walk by hal", "Taps by hal"]
  })
}

test "“Tick off all” ticks off extras alone too, and only at that home" with scenarios, test_tabs {
  play(() => {
    lodge = lodge_on(4)
    _ = family_away("Villa", "bo", 1, 25)
    lodge.tick("Generator")
    lodge.hal.open_tab("/rounds").click("Tick off all at Lodge")
    expect lodge.logged() == ["Generator by hal", "Walk by hal", "Taps by hal"]
    expect lodge.hal.send(Server.rounds.today()).can_wait.map(home => home.name) == ["Villa"]
  })
}

const card_changed =
  "The checks that are left have changed since you saw them, so nothing was ticked off."

test "“Tick off all” is refused once a second handyman has ticked one off" with scenarios {
  play(() => {
    (lodge, (ivo, _)) = (lodge_on(5), invited("ivo", :handyman))
    seen = lodge.card()
    tick_off(ivo, lodge.id, listed_check(ivo, "Taps").id)
    expect lodge.hal.send(Server.rounds.tick_all(seen)) fails e and e.message == card_changed
    expect lodge.logged() == ["Taps by ivo"]
  })
}

test "“Tick off all” is refused once the family is home" with scenarios {
  play(() => {
    lodge = lodge_on(5)
    seen = lodge.card()
    end_absence(lodge.ann, lodge.id)
    expect lodge.hal.send(Server.rounds.tick_all(seen)) fails e
      and e.message == "Lodge is occupied, so it's off the rounds."
    expect lodge.logged().is_empty()
  })
}

test "“Tick off all” is refused on the next day, though the same checks are left" with scenarios {
  play(() => {
    lodge = lodge_on(5)
    seen = lodge.card()
    move_clock(day)
    expect lodge.card().value.check_ids == seen.value.check_ids
    expect lodge.hal.send(Server.rounds.tick_all(seen)) fails e
      and e.message == "The day has changed since you saw this card, so nothing was ticked off."
    expect lodge.logged().is_empty()
  })
}

test "“Tick off all” is refused from the family and the office" with scenarios {
  play(() => {
    lodge = lodge_on(5)
    for other in [lodge.ann, signed_in("admin")] {
      expect other.send(Server.rounds.tick_all(lodge.card())) fails e
        and e.message == "Only the handyman can do that."
    }

    expect lodge.logged().is_empty()
  })
}

test "“Tick off all” is refused if a check has joined the card or left it, but not for an edit"
    with scenarios {
  play(() => {
    lodge = lodge_on(5)
    (hal, ticking) = (lodge.hal, Server.rounds.tick_all(lodge.card()))
    _ = added_check(hal, "Air", 5)
    expect hal.send(ticking) fails e and e.message == card_changed
    with_air = Server.rounds.tick_all(lodge.card())
    mark_never_early(hal, "Air")
    expect hal.send(with_air) fails e and e.message == card_changed
    expect lodge.logged().is_empty()

    // The walk becomes the extra, and the taps fall due.
    hal.send(Server.checks.remove(Seen.of(listed_check(hal, "Air"))))
    for (name, wait) in [("Walk", 5), ("Taps", 4)] {
      check = listed_check(hal, name)
      edited = CheckDetails { ..check.details, wait }
      _ = hal.send(Server.checks.update(check.id, calls.Edit.of(check.details, edited)))
    }

    hal.send(ticking)
    expect lodge.logged() == ["Walk by hal", "Taps by hal"]
  })
}

test "“Tick off all” is stopped if the card has changed under his thumb" with scenarios, test_tabs {
  play(() => {
    lodge = lodge_on(5)
    tab = lodge.hal.open_tab("/rounds")
    _ = added_check(invited("ivo", :handyman).0, "Air", 5)
    expect becomes_true(5s, () => tab.is_visible("Tick off Air at Lodge"))
    tab.click("Tick off all at Lodge")
    expect lodge.logged().is_empty() and tab.screen().contains("changed")
    tab.click("Tick off all at Lodge")
    expect lodge.logged() == ["Walk by hal", "Taps by hal", "Air by hal"]
  })
}

test "he's told why “Tick off all” was refused, even if its button has gone by then"
    with scenarios, test_tabs {
  is_family_home = each(false, true)
  play(() => {
    (lodge, (ivo, _)) = (lodge_on(5), invited("ivo", :handyman))
    tab = lodge.hal.open_tab("/rounds")
    tab.set_network(:late_request(5s))
    tab.click("Tick off all at Lodge")
    if is_family_home {
      end_absence(lodge.ann, lodge.id)
    } else {
      tick_off(ivo, lodge.id, listed_check(ivo, "Taps").id)
    }

    reason = if is_family_home {
      "Lodge is occupied, so it's off the rounds."
    } else {
      card_changed
    }

    expect becomes_true(20s, () => tab.is_visible(reason))
    wait(10s)  // The page sent it again, and the first copy is still on its way.
    expect lodge.logged() == if is_family_home { [] } else { ["Taps by ivo"] }
  })
}
