import test_tabs { css }
import server/scenarios { day, move_clock }
import ./home_page
import ./scenes {
  added_home, ann_at_home, as_seen, family_away, invited, lodge_on, march, partner_of, play,
  record_absence, resident_of, running_absence, trip,
}

test "a resident records an absence, changes it and cancels it" with scenarios, test_tabs {
  play(() => {
    tab = resident_of(added_home("Lodge"), "ann").open_tab("/")
    expect tab.is_visible("Nothing falls due while someone is home.")
    tab.click("Record an absence")
    tab.type("Empty from", "2027-03-05")
    tab.type("Back on", "2027-03-04")
    tab.click("Save absence")
    expect tab.is_visible("The return has to be after the day the house empties.")
    tab.type("Back on", "2027-03-19")
    tab.click("Save absence")
    expect tab.texts(css("#absences small")) == ["Leave, 14 days"]
    expect tab.is_visible("Nothing falls due until it empties on Fri, Mar 5 (in 4 days).")

    tab.click("Options for Fri, Mar 5 to Fri, Mar 19")
    tab.click("Change dates or note")
    tab.type("Reason", "between_postings")
    tab.type("Back on", "")
    tab.click("Save absence")
    expect tab.texts(css("#absences small")) == ["Between postings, no return date yet"]

    tab.click("Options for From Fri, Mar 5")
    tab.click("Cancel absence")
    tab.click("Cancel it")
    expect tab.is_visible("None is planned.")
  })
}

test "an absence's form says what's wrong with each field at once" with scenarios, test_tabs {
  play(() => {
    tab = ann_at_home().ann.open_tab("/")
    tab.click("Record an absence")
    tab.type("Empty from", "")
    tab.type("Note for the handyman", "x".repeat(1_001))
    tab.click("Save absence")
    expect tab.texts(css(".field-error"))
      == ["This is required.", "Keep the note to 1,000 characters."]
  })
}

test "a resident sees how long the house has stood empty, and comes home early"
    with scenarios, test_tabs {
  play(() => {
    (ann, lodge) = family_away("Lodge", "ann", 2, 20)
    record_absence(ann, lodge, trip(28, 30))
    record_absence(ann, lodge, trip(22, 25))
    move_clock(day * 5)
    tab = ann.open_tab("/")
    expect tab.is_visible("Empty for 4 days")
    expect tab.is_visible("The family is due on Sat, Mar 20 (in 14 days).")
    expect tab.attribute(css("progress"), "max") == "18"
    expect tab.attribute(css("progress"), "value") == "4"

    tab.click("We're home now")
    tab.click("End the absence")
    expect tab.is_visible("Occupied")
    expect tab.texts(css("#absences small")) == ["Leave, 3 days", "Leave, 2 days"]
    tab.click("Earlier absences")
    expect tab.texts(css("#earlier-absences strong")) == ["Tue, Mar 2 to Sat, Mar 6"]

    move_clock(day * 20)
    expect ann.send(Server.home_page.get(lodge)).past.map(it => it.plan)
      == [trip(22, 25), trip(2, 6)]
  })
}

test "a delayed family moves a return that has already passed" with scenarios {
  play(() => {
    (ann, lodge) = family_away("Lodge", "ann", 1, 3)
    move_clock(day * 3)
    expect ann.send(Server.home_page.get(lodge)).current is none
    _ = ann.send(Server.absences.change(as_seen(ann, lodge), 1, Edit.of(trip(1, 3), trip(1, 8))))
    expect running_absence(ann, lodge).plan.returns == march(8)
  })
}

test "a screen that's out of date can't undo a partner's change" with scenarios {
  play(() => {
    (ann, lodge) = family_away("Lodge", "ann", 1, 10)
    (bo, stale) = (partner_of(ann, lodge, "bo"), running_absence(ann, lodge))
    _ = bo.send(
      Server.absences.change(as_seen(bo, lodge), stale.id, Edit.of(stale.plan, trip(1, 20)))
    )

    expect ann.send(
      Server.absences.change(as_seen(ann, lodge), stale.id, Edit.of(stale.plan, trip(1, 5)))
    ) fails _
    expect ann.send(Server.absences.cancel(as_seen(ann, lodge), Seen.of(stale))) fails _
    expect ann.send(Server.absences.come_home(as_seen(ann, lodge), Seen.of(stale))) fails e
      and e.message.contains("changed since you saw it")
    expect running_absence(ann, lodge).plan == trip(1, 20)
  })
}

test "the handyman reads a family's notes, and records their dates" with scenarios, test_tabs {
  play(() => {
    (lodge, (hal, _)) = (added_home("Lodge"), invited("hal", :handyman))
    ann = resident_of(lodge, "ann")
    tab = ann.open_tab("/")
    tab.type("Notes for the handyman", "The stopcock is under the stairs.")
    tab.click("Save notes")
    expect hal.send(Server.home_page.get(lodge)).notes == "The stopcock is under the stairs."
    record_absence(hal, lodge, trip(1, none))
    expect test_tabs.becomes_true(3s, () => tab.is_visible("Empty from today"))
  })
}

test "“Good to know” takes 1,000 characters, and no more" with scenarios, test_tabs {
  play(() => {
    lodge = lodge_on(1)
    (tab, looking) = (lodge.ann.open_tab("/"), Server.home_page.get(lodge.id))
    tab.type("Notes for the handyman", "é".repeat(1_001))
    tab.click("Save notes")
    expect tab.is_visible("Keep the note to 1,000 characters.")
    expect lodge.hal.send(looking).notes == ""

    tab.type("Notes for the handyman", "é".repeat(1_000))
    tab.click("Save notes")
    expect lodge.hal.send(looking).notes == "é".repeat(1_000)
  })
}

test "the forms warn who can see an absence, only where nobody is listed"
    with scenarios, test_tabs {
  is_anyone_listed = each(false, true)
  play(() => {
    (villa, (hal, _)) = (added_home("Villa"), invited("hal", :handyman))
    if is_anyone_listed { _ = resident_of(villa, "ann") }
    warning: Text =
      "Nobody is listed at this home. The office and whoever is listed next can see this"
        + " absence, until the home is handed over."
    warnings: List<Text> = if is_anyone_listed { [] } else { [warning] }

    tab = hal.open_tab("/homes/{villa}")
    tab.click("Record an absence")
    expect tab.texts(css("dialog .alert")) == warnings
    tab.type("Back on", "2027-03-10")
    tab.type("Note for the handyman", "In Lisbon")
    tab.click("Save absence")

    tab.click("Options for Mon, Mar 1 to Wed, Mar 10")
    tab.click("Change dates or note")
    expect tab.value("Note for the handyman") == "In Lisbon"
    expect tab.texts(css("dialog .alert")) == warnings
  })
}
