// These tests break each rule in `State.rules` on purpose. The mutations never do, so nothing else
// would notice if a rule were weakened or removed.

// Returns whether the rules let `user_id` make this edit, starting from a State in which Ann
// lives in the lodge, and nobody is listed at the flat.
fn is_allowed(user_id: Str, role: Role, make_edit: fn(edit State)) -> Bool {
  var before = State {}
  for id in ["lodge", "flat"] {
    before.homes.insert(id, Home { name: "Home" })
    before.save_household(id, Household {})
  }

  before.residents.insert("ann", "lodge")
  var after = copy before, tx = saved_state.fake_tx(user_id, Moment.epoch(), role.rank())
  make_edit(edit after)
  saved_state.run_rules(before, after, edit tx)
  tx.broken_rule is none
}

test "only the office can set someone else's name" {
  expect is_allowed("ann", :resident, db => db.names.put("ann", "Ann"))
  expect not is_allowed("bo", each(:resident, :handyman), db => db.names.put("ann", "Ann"))
  expect is_allowed("bo", :office, db => db.names.put("ann", "Ann"))
}

test "only the office changes the homes" {
  (role, id) = (each(Role.all), each("lodge", "villa"))
  expect is_allowed("bo", role, db => db.homes.put(id, Home { name: "Villa" })) == (role is :office)
}

test "only the office says who lives where" {
  role = each(Role.all)
  expect is_allowed("bo", role, db => db.residents.put("cy", "lodge")) == (role is :office)
}

test "nobody adds themselves to another family's home" {
  expect is_allowed("bo", :office, db => db.residents.put("bo", "flat"))
  expect not is_allowed("bo", :office, db => db.residents.put("bo", "lodge"))
}

test "a family's absences are changed by them or the handyman" {
  changed = Household { notes: "The key is under the mat." }
  expect is_allowed("ann", :resident, db => db.save_household("lodge", changed))
  expect is_allowed("hal", :handyman, db => db.save_household("lodge", changed))
  expect is_allowed("bo", :office, db => db.save_household("flat", changed))
  expect not is_allowed("bo", each(:resident, :office), db => db.save_household("lodge", changed))
  expect not is_allowed("ann", :resident, db => db.save_household("flat", changed))
}

test "a household belongs to its own home" {
  misfiled = Private("flat", Household {})
  expect not is_allowed("hal", :handyman, db => db.households.put("lodge", misfiled))
}

test "a resident can't change the time zone or the days off" {
  role = each(Role.all)
  expect is_allowed("ann", role, db => db.calendar.zone = "Asia/Tokyo") == (role is not :resident)
}

test "only the handyman changes the checks" {
  role = each(Role.all)
  taps = Check {
    name: "Taps",
    instructions: "",
    timing: Timing { wait: 7, lead: none },
    only_at: [],
  }

  expect is_allowed("bo", role, db => db.checks.put("taps", taps)) == (role is :handyman)
}
