// A form that was opened for one family saves nothing for the next.
import test_tabs { BrowserTab, becomes_true, css, wait }
import server/scenarios { day, move_clock }
import ./home_page
import ./scenes {
  added_check, added_home, handyman, lodge_on, march, next_family, office_hands_over, play,
  record_absence, resident_of, signed_in, trip,
}

const changed_hands = "Lodge has changed hands since you opened this, so nothing was saved."

test "an absence that was typed for one family isn't saved for the next" with scenarios, test_tabs {
  play(() => {
    lodge = lodge_on(10)
    tab = lodge.hal.open_tab("/homes/{lodge.id}")
    tab.click("Record an absence")
    tab.type("Empty from", "2027-03-25")
    tab.type("Back on", "2027-03-31")
    tab.type("Note for the handyman", "Ann is in hospital")
    bo = next_family(lodge.id, arrives: march(10))
    expect becomes_true(5s, () => tab.is_visible("Occupied"))

    looking = Server.home_page.get(lodge.id)
    for _ in 0..2 {
      tab.click("Save absence")
      expect bo.send(looking).upcoming.is_empty() and tab.is_visible(changed_hands)
    }

    tab.click("Cancel")
    tab.click("Record an absence")
    tab.type("Empty from", "2027-03-12")
    tab.type("Back on", "2027-03-15")
    tab.click("Save absence")
    expect bo.send(looking).upcoming.map(absence => absence.plan) == [trip(12, 15)]
  })
}

test "a tick's note that was typed for one family isn't saved for the next"
    with scenarios, test_tabs {
  play(() => {
    lodge = lodge_on(10)
    tab = lodge.hal.open_tab("/rounds")
    tab.click("Note for Walk at Lodge")
    tab.type("Note", "Ann left her passport")
    bo = next_family(lodge.id, arrives: march(20))
    wait(5s)
    tab.click("Tick it off")
    expect bo.send(Server.home_page.get(lodge.id)).history.is_empty() and lodge.logged().is_empty()
    expect tab.is_visible(changed_hands) and tab.texts(css(".job .badge"))[0] == "5 days late"

    tab.click("Cancel")
    tab.click("Note for Walk at Lodge")
    expect tab.value("Note") == ""
    tab.click("Tick it off")
    expect lodge.logged() == ["Walk by hal"]
  })
}

// All the places in which something is typed or decided for one home's family.
table OpenForm    | button: Str {
  new_absence     | "Save absence"
  changed_absence | "Save absence"
  tick_on_board   | "Tick it off"
  tick_at_home    | "Tick it off"
  house_notes     | "Save notes"
  cancellation    | "Cancel it"
  early_return    | "End the absence"
}

// Begins a form at the home whose screen is open.
fn OpenForm.begin(self, tab: BrowserTab) {
  match self {
    :new_absence => {
      tab.click("Record an absence")
      tab.type("Empty from", "2027-03-25")
      tab.type("Note for the handyman", "A secret")
    }
    :changed_absence => {
      tab.click(css("#absences button[aria-label^=Options]"))
      tab.click("Change dates or note")
      tab.type("Note for the handyman", "A secret")
    }
    :tick_on_board | :tick_at_home => {
      if self is :tick_on_board { tab.visit("/rounds") }
      tab.click("Note for Walk at Lodge")
      tab.type("Note", "A secret")
    }
    :house_notes => tab.type("Notes for the handyman", "A secret")
    :cancellation => {
      tab.click(css("#absences button[aria-label^=Options]"))
      tab.click("Cancel absence")
    }
    :early_return => tab.click(css(".banner button"))
  }
}

// `was_handed_over` is for an earlier handover that day, whose gap can be just like the next one's.
// `is_on_its_way` is for a press that the handover overtakes.
data Circumstances {
  is_anyone_listed: Bool,
  is_opened_by_handyman: Bool,
  was_handed_over: Bool,
  is_on_its_way: Bool,
  is_next_family_in: Bool,
  is_next_family_listed: Bool,
}

test "nothing that was begun before a handover is saved after it" (drawn: Circumstances)
    with scenarios, test_tabs {
  set_time_limit(5m)
  form = each(OpenForm.all)
  play(() => {
    (hal, office, lodge) = (handyman(), signed_in("admin"), added_home("Lodge"))
    _ = added_check(hal, "Walk", 4)
    record_absence(hal, lodge, trip(1, 20))
    move_clock(day * 9)
    if drawn.was_handed_over { office_hands_over(lodge, arrives: march(20)) }

    other = if drawn.is_anyone_listed { resident_of(lodge, "ann") } else { copy office }
    is_tick = form is :tick_on_board | :tick_at_home
    opener = if drawn.is_opened_by_handyman or is_tick { copy hal } else { other }
    tab = opener.open_tab("/homes/{lodge}")
    form.begin(tab)
    if drawn.is_on_its_way {
      tab.set_network(:late_request(5s))
      tab.click(form.button)
    }

    office_hands_over(lodge, arrives: march(if drawn.is_next_family_in { 10 } else { 20 }))
    if drawn.is_next_family_listed { _ = resident_of(lodge, "bo") }
    looking = Server.home_page.get(lodge)
    left = hal.send(looking)
    wait(20s)
    tab.set_network(:ok)
    for _ in 0..2 {
      if tab.is_visible(form.button) { tab.click(form.button) }
      expect hal.send(looking) == left
    }

    // The notes start afresh by themselves, and a question goes with the absence that it's about.
    if form is not (:house_notes | :cancellation | :early_return) {
      expect tab.screen().contains("has changed hands")
    }
  })
}
