// These tests break each rule in `State.rules` on purpose. The mutations never do, so nothing else
// would notice if a rule were weakened or removed.

fn january(day: Int) -> Date { Date.of(2027, 1, day) else panic("January has no day {day}") }

fn away_from_new_year() -> Household {
  Household { absences: [household.Absence { id: 1, plan: household.Plan { leaves: january(1) } }] }
}

fn tick_on(day: Int) -> Tick {
  Tick {
    check_id: "taps",
    check_name: "Taps",
    day: january(day),
    by: "hal",
    note: "",
    is_problem: true,
  }
}

// Returns whether the rules let `user_id` make this edit on January 3. Ann lives in the lodge,
// which is empty, and has been checked yesterday and today. Nobody is listed at the flat.
fn is_allowed(user_id: Str, role: Role, make_edit: fn(edit State)) -> Bool {
  var before = State {}
  for id in ["lodge", "flat"] {
    before.homes.insert(id, Home { name: "Home" })
    before.save_household(id, Household {})
  }

  before.residents.insert("ann", "lodge")
  before.save_household("lodge", away_from_new_year())
  before.ticks.insert(("lodge", "old"), Private("lodge", tick_on(2)))
  before.ticks.insert(("lodge", "fresh"), Private("lodge", tick_on(3)))
  var after = copy before, tx = saved_state.fake_tx(user_id, january(3).start_of_day(), role.rank())
  make_edit(edit after)
  saved_state.run_rules(before, after, edit tx)
  tx.broken_rule is none
}

test "only the office can set someone else's name" {
  expect is_allowed("ann", :resident, db => db.names.put("ann", "Ann"))
  expect not is_allowed("bo", each(:resident, :handyman), db => db.names.put("ann", "Ann"))
  expect is_allowed("bo", :office, db => db.names.put("ann", "Ann"))
}

test "only the office changes the homes" {
  (role, id) = (each(Role.all), each("lodge", "flat"))
  expect is_allowed("bo", role, db => db.homes.put(id, Home { name: "Villa" })) == (role is :office)
}

test "only the office says who lives where" {
  role = each(Role.all)
  expect is_allowed("bo", role, db => db.residents.put("cy", "lodge")) == (role is :office)
}

test "nobody adds themselves to another family's home" {
  expect is_allowed("bo", :office, db => db.residents.put("bo", "flat"))
  expect not is_allowed("bo", :office, db => db.residents.put("bo", "lodge"))
}

test "a family's absences are changed by them or the handyman" {
  changed = Household { notes: "The key is under the mat." }
  expect is_allowed("ann", :resident, db => db.save_household("lodge", changed))
  expect is_allowed("hal", :handyman, db => db.save_household("lodge", changed))
  expect is_allowed("bo", :office, db => db.save_household("flat", changed))
  expect not is_allowed("bo", each(:resident, :office), db => db.save_household("lodge", changed))
  expect not is_allowed("ann", :resident, db => db.save_household("flat", changed))
}

test "a household belongs to its own home" {
  misfiled = Private("flat", Household {})
  expect not is_allowed("hal", :handyman, db => db.households.put("lodge", misfiled))
}

test "a resident can't change the time zone or the days off" {
  role = each(Role.all)
  expect is_allowed("ann", role, db => db.calendar.zone = "Asia/Tokyo") == (role is not :resident)
}

test "only the handyman changes the checks" {
  role = each(Role.all)
  taps = Check {
    name: "Taps",
    instructions: "",
    timing: Timing { wait: 7, lead: none },
    only_at: [],
  }

  expect is_allowed("bo", role, db => db.checks.put("taps", taps)) == (role is :handyman)
}

fn may_save(user_id: Str, role: Role, key: (Text, Text), tick: Tick) -> Bool {
  is_allowed(user_id, role, db => db.ticks.put(key, Private(key.0, tick)))
}

test "a tick has the day it was made and the handyman who made it" {
  expect may_save("hal", :handyman, ("lodge", "new"), tick_on(3))
  expect not may_save("hal", :handyman, ("lodge", "new"), tick_on(each(2, 4)))
  expect not is_allowed(
    "hal",
    :handyman,
    db => db.ticks.put(("lodge", "new"), Private("flat", tick_on(3))),
  )
  expect not may_save("bo", :handyman, ("lodge", "new"), tick_on(3))
  expect not may_save("hal", each(:resident, :office), ("lodge", "new"), tick_on(3))
}

test "nothing is ticked off in an occupied home" {
  expect not may_save("hal", :handyman, (each("flat", "nowhere"), "new"), tick_on(3))
}

test "a tick is never rewritten, and is only undone on its own day" {
  expect not may_save("hal", :handyman, ("lodge", "fresh"), Tick { ..tick_on(3), note: "Fine" })
  expect is_allowed("hal", :handyman, db => db.ticks.remove(("lodge", "fresh")))
  expect not is_allowed("hal", :handyman, db => db.ticks.remove(("lodge", "old")))
  expect not is_allowed("ann", each(:resident, :office), db => db.ticks.remove(("lodge", "fresh")))
}

test "only the handyman says that a problem was put right" {
  (role, repair) = (each(Role.all), Repair { day: january(3), by: "hal", note: "Mended" })
  expect may_save("ann", role, ("lodge", "old"), Tick { ..tick_on(2), repair })
    == (role is :handyman)
  expect not may_save("hal", :handyman, ("lodge", "old"), Tick {
    ..tick_on(2),
    repair,
    note: "Fine",
  })
}

test "a family's dates and notes go when the last of them does" {
  expect not is_allowed("bo", :office, db => db.residents.remove("ann"))
  expect is_allowed("bo", :office, db => {
    db.residents.remove("ann")
    db.save_household("lodge", Household {})
  })
}

test "every home has a household, and a removed one leaves nothing" {
  expect not is_allowed("bo", :office, db => db.homes.put("villa", Home { name: "Villa" }))
  expect not is_allowed("bo", :office, db => db.homes.remove("flat"))
  expect not is_allowed("bo", :office, db => db.households.remove("flat"))
  expect not is_allowed("bo", :office, db => db.residents.put("cy", "nowhere"))
}
