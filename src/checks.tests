import test_tabs { css, role }
import server/scenarios { day, kill, move_clock, start }
import ./handover
import ./home_page
import ./rounds
import ./scenes {
  added_check, added_home, days_for, family_away, handyman, joined, listed_check, lodge_on, march,
  play, record_absence, signed_in, to_do, trip,
}

test "the handyman adds a check, limits it to one home and removes it" with scenarios, test_tabs {
  play(() => {
    _ = (added_home("Lodge"), added_home("Villa"))
    tab = handyman().open_tab("/checks")
    tab.click("Add a check")
    tab.type("Name", "Skim the pool")
    tab.click("Save check")
    expect tab.is_visible("Give it idle days, or days before a return, or both.")
    tab.type("Idle days it can wait", "0")
    tab.click("Save check")
    expect tab.is_visible("Enter a number of days from 1 to 365.")
    tab.type("Idle days it can wait", "3")
    tab.click("Save check")
    expect tab.texts(css(".facts li")) == ["Can wait 3 idle days", "Every home"]

    tab.click("Edit Skim the pool")
    tab.type("Days before a return", "1")
    tab.type("Only at these homes", "vi")
    tab.click(role(:option, "Villa"))
    tab.click("Save check")
    expect tab.texts(css(".facts li"))
      == ["Can wait 3 idle days", "Within 1 day before a return", "Only Villa"]

    tab.click("Remove Skim the pool")
    tab.click("Remove check")
    expect tab.count(css(".tiles > li")) == 0
  })
}

test "a check's form says what's wrong with each field at once, whether it adds or edits"
    with scenarios, test_tabs {
  button = each("Add a check", "Edit Walk")
  play(() => {
    tab = lodge_on(1).hal.open_tab("/checks")
    tab.click(button)
    tab.type("Name", "")
    tab.type("Idle days it can wait", "0")
    tab.click("Save check")
    expect tab.texts(css(".field-error"))
      == ["Enter a name of up to 60 characters.", "Enter a number of days from 1 to 365."]
  })
}

test "a check for a home that's been removed isn't due at a new one with its name, or elsewhere"
    with scenarios, test_tabs {
  play(() => {
    (lodge, villa) = (lodge_on(1), added_home("Villa"))
    _ = lodge.hal.send(Server.checks.add(CheckDetails { name: "Pool", wait: 3, only_at: [villa] }))
    lodge.office.send(Server.handover.remove_home(villa))
    record_absence(lodge.hal, added_home("Villa"), trip(1, 20))
    expect lodge.hal.open_tab("/checks").texts(css(".tiles > li:last-child :is(h2, li)"))
      == ["Pool", "Can wait 3 idle days", "Only a removed home"]

    move_clock(day * 3)
    expect lodge.hal.send(Server.rounds.today()).can_wait.map(home => home.name)
      == ["Lodge", "Villa"]
    expect to_do(lodge.hal).is_empty() and days_for(lodge.ann, lodge.id) == [5, 9, 13, 17, 19]
  })
}

const pick_or_clear = "Pick a home from the list, or clear this field."

test "a home that's typed but not picked stops a check from being saved" with scenarios, test_tabs {
  play(() => {
    (lodge, _) = (lodge_on(1), family_away("Villa", "bo", 1, 20))
    tab = lodge.hal.open_tab("/checks")
    tab.click("Add a check")
    tab.type("Name", "Dose the pool")
    tab.type("Idle days it can wait", "3")
    tab.type("Only at these homes", "Villa")
    tab.click("How to do it")
    tab.click("Save check")
    expect lodge.hal.send(Server.checks.list()).size == 4
    expect tab.texts(css(".field .field-error")) == [pick_or_clear]

    tab.click("Only at these homes")
    tab.click(role(:option, "Villa"))
    expect not tab.is_visible(pick_or_clear)
    tab.click("Save check")
    saved = listed_check(lodge.hal, "Dose the pool")
    expect tab.is_visible("Only Villa")
    expect lodge.ann.send(Server.home_page.get(lodge.id)).visit_days
      == [5, 9, 13, 17, 19].map(date => march(date))

    tab.click("Edit Dose the pool")
    tab.type("Idle days it can wait", "2")
    tab.type("Only at these homes", "Lodge")
    tab.click("How to do it")
    tab.click("Save check")
    expect listed_check(lodge.hal, "Dose the pool") == saved
    expect tab.texts(css(".field .field-error")) == [pick_or_clear]
  })
}

type PickerStep =
  | type_name
  | type_part
  | type_unknown
  | type_space
  | pick
  | clear
  | backspace
  | escape
  | leave

type PickerSteps = List<PickerStep> where it.size <= 5

test "a check is saved for just the homes that its field shows, whatever he does in it" (
  steps: PickerSteps,
  is_editing: Bool,
) with scenarios, test_tabs {
  set_time_limit(5m)
  play(() => {
    homes = ["Lodge", "Villa"].map(name => (name, added_home(name)))
    (hal, field) = (handyman(), "Only at these homes")
    if is_editing { _ = added_check(hal, "Pool", 7) }
    before = hal.send(Server.checks.list())
    tab = hal.open_tab("/checks")
    tab.click(if is_editing { "Edit Pool" } else { "Add a check" })
    tab.type("Name", "Pool")
    tab.type("Idle days it can wait", "3")
    for step in steps {
      offered = tab.texts(role(:option))
      match step {
        :type_name => tab.type(field, "Villa")
        :type_part => tab.type(field, "l")
        :type_unknown => tab.type(field, "Mews")
        :type_space => tab.type(field, " ")
        :pick => if offered.first() is some(name) { tab.click(role(:option, name)) }
        :clear => tab.type(field, "")
        :backspace => tab.press_in(field, "backspace")
        :escape => if not offered.is_empty() { tab.press_in(field, "escape") }
        :leave => tab.click("Name")
      }
    }

    tab.click("Name")
    picked = homes.filter(((name, _)) => tab.is_visible("Remove: {name}")).map(it => it.1)
    is_unpicked = not tab.value(field).is_blank()
    tab.click("Save check")
    if is_unpicked {
      expect hal.send(Server.checks.list()) == before and tab.is_visible(pick_or_clear)
    } else {
      saved = listed_check(hal, "Pool").details
      expect saved.wait == 3 and saved.only_at.sorted() == picked
    }
  })
}

test "a check is only marked never to be brought forward if he says so, and that's saved"
    with scenarios, test_tabs {
  play(() => {
    hal = handyman()
    hal.send(Server.checks.add_usual())
    tab = hal.open_tab("/checks")
    expect not tab.is_visible("Never brought forward")
    tab.click("Add a check")
    tab.type("Name", "Dose the pool")
    tab.type("Idle days it can wait", "3")
    tab.click("Never bring this forward")
    tab.click("Save check")
    kill()
    start([])
    marked = hal.send(Server.checks.list()).filter(check => check.details.is_never_early)
    expect marked.map(check => check.details.name) == ["Dose the pool"]
    expect tab.count(css(".facts li", text: "Never brought forward")) == 1

    tab.click("Edit Dose the pool")
    expect tab.is_checked("Never bring this forward")
    tab.click("Never bring this forward")
    tab.click("Save check")
    expect not tab.is_visible("Never brought forward")
  })
}

test "the usual checks start an empty list, and a name isn't used twice" with scenarios, test_tabs {
  play(() => {
    hal = handyman()
    tab = hal.open_tab("/checks")
    tab.click("Start with five usual checks")
    expect tab.count(css(".tiles > li")) == 5
    expect hal.send(Server.checks.add_usual()) fails e and e.message.contains("started the list")
    expect added_check(hal, "run the TAPS", 3) fails e
      and e.message == "Another check has that name."
  })
}

test "only the handyman keeps the list of checks" with scenarios {
  play(() => {
    hal = handyman()
    _ = added_check(hal, "Taps", 7)
    taps = copy hal.send(Server.checks.list())[0]
    for other in [joined("ann"), signed_in("admin")] {
      expect added_check(other, "Pool", 3) fails e and e.message == "Only the handyman can do that."
      expect other.send(Server.checks.remove(Seen.of(taps))) fails e and e.kind is :forbidden
    }
  })
}
