import test_tabs
import server/scenarios { move_clock }
import ./scenes { joined, play, set_calendar, signed_in }

test "the day changes at midnight in the embassy's time zone" with scenarios, test_tabs {
  play(() => {
    move_clock(7h)  // It's now 16:00 in UTC, and 01:00 in Tokyo.
    tab = signed_in("admin").open_tab("/settings")
    expect tab.is_visible("At the embassy it's Monday, March 1, 2027.")
    tab.type("Time zone", "Asia/Tokyo")
    tab.click("Saturday")
    tab.click("Friday")
    tab.click("Save settings")
    expect tab.is_visible("At the embassy it's Tuesday, March 2, 2027.")
    expect signed_in("admin").send(Server.calendar.get()).settings.days_off == [:friday, :saturday]
  })
}

test "an unknown zone, a week with no working day and a resident are refused" with scenarios {
  play(() => {
    expect set_calendar("Atlantis") fails e and e.message == "Choose a time zone from the list."
    expect set_calendar(none, Weekday.all) fails e
      and e.message == "Leave at least one working day."

    change = Edit.of(Settings { zone: none, days_off: [] }, Settings { zone: "UTC", days_off: [] })
    expect joined("ann").send(Server.calendar.update(change)) fails e and e.kind is :forbidden
  })
}
