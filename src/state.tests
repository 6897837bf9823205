// These tests break each rule in `State.rules` on purpose. The mutations never do, so nothing else
// would notice if a rule were weakened or removed.

fn january(day: Int) -> Date { Date.of(2027, 1, day) else panic("January has no day {day}") }

fn away_from(day: Int) -> Household {
  Household {
    absences: [household.Absence { id: 1, plan: household.Plan { leaves: january(day) } }],
  }
}

fn tick_on(day: Int) -> Tick {
  Tick {
    check_id: "taps",
    check_name: "Taps",
    day: january(day),
    by: "hal",
    note: "",
    is_problem: true,
  }
}

fn pump_on(day: Int) -> Tick { Tick { ..tick_on(day), check_id: "pump" } }
fn repair_by(by: Str, day: Int) -> Repair { Repair { day: january(day), by, note: "Mended" } }

fn mended_roof() -> Tick {
  Tick { ..tick_on(3), check_id: "roof", repair: repair_by("hal", 3) }
}

fn request_at(home_id: Str) -> Request { Request { id: "request", home_id, email: "" } }

// The rule that stops `user_id` from making this edit on January 3, or "" if none does. Ann lives
// in the lodge, which is empty. Its taps were checked yesterday and today, and its roof was mended
// today. Di is waiting to be listed with her. Eli lives in the mews, and nobody in the flat.
fn broken_by(
  user_id: Str,
  role: Role,
  is_ann_listed: Bool = true,
  make_edit: fn(edit State),
) -> Text {
  var before = State {}
  for id in ["lodge", "mews", "flat"] {
    before.homes.insert(id, Home { name: "Home" })
    before.save_household(id, Household {})
  }

  for id in ["cy", "di"] { before.names.insert(id, "Someone") }
  before.residents.insert("eli", "mews")
  if is_ann_listed {
    before.residents.insert("ann", "lodge")
    before.requests.insert("di", request_at("lodge"))
  }

  before.save_household("lodge", away_from(1))
  before.ticks.insert(("lodge", "old"), Private("lodge", tick_on(2)))
  before.ticks.insert(("lodge", "fresh"), Private("lodge", tick_on(3)))
  before.ticks.insert(("lodge", "mended"), Private("lodge", mended_roof()))
  var after = copy before, tx = saved_state.fake_tx(user_id, january(3).start_of_day(), role.rank())
  make_edit(edit after)
  saved_state.run_rules(before, after, edit tx)
  tx.broken_rule.map(rule => "{rule.text()}") else ""
}

fn is_allowed(user_id: Str, role: Role, make_edit: fn(edit State)) -> Bool {
  broken_by(user_id, role, make_edit) == ""
}

// ## Homes and people

test "only the office can set someone else's name" {
  expect is_allowed("ann", :resident, db => db.names.put("ann", "Ann"))
  expect not is_allowed("bo", each(:resident, :handyman), db => db.names.put("ann", "Ann"))
  expect is_allowed("bo", :office, db => db.names.put("ann", "Ann"))
}

test "only the office changes the homes" {
  (role, id) = (each(Role.all), each("lodge", "flat"))
  expect is_allowed("bo", role, db => db.homes.put(id, Home { name: "Villa" })) == (role is :office)
}

test "only the office lists someone where nobody is, or takes someone off" {
  role = each(Role.all)
  expect is_allowed("bo", role, db => db.residents.put("cy", "flat")) == (role is :office)
  expect is_allowed("eli", role, db => db.residents.remove("eli")) == (role is :office)
}

test "someone is listed with a family only if the office asked, and one of that family agrees" {
  (user_id, role) = (each("ann", "bo", "di", "eli"), each(Role.all))
  (person_id, home_id) = (each("cy", "di"), each("lodge", "mews"))
  expect (user_id == "ann" and person_id == "di" and home_id == "lodge")
    == is_allowed(user_id, role, db => {
      db.requests.remove(person_id)
      db.residents.put(person_id, home_id)
    })
}

test "only the office makes a request, and not for themselves" {
  (user_id, role) = (each("ann", "bo", "cy"), each(Role.all))
  expect is_allowed(user_id, role, db => db.requests.put("cy", request_at("lodge")))
    == (role is :office and user_id != "cy")
}

test "only the office or that family ends a request" {
  (user_id, role) = (each("ann", "bo", "di", "eli"), each(Role.all))
  expect is_allowed(user_id, role, db => db.requests.remove("di"))
    == (role is :office or user_id == "ann")
}

test "nobody adds themselves to another family's home, even if the office has asked for them" {
  expect is_allowed("bo", :office, db => db.residents.put("bo", "flat"))
  (user_id, role) = (each("bo", "di", "eli"), each(Role.all))
  rule = broken_by(user_id, role, db => {
    db.requests.remove(user_id)
    db.residents.put(user_id, "lodge")
  })

  // Eli would be leaving the mews, which is the first thing that he may not do.
  expect rule
    == if user_id == "eli" and role is not :office {
      "only the office changes the homes, or takes someone off one"
    } else {
      "the office lists someone, but with a family only if one of them agrees"
    }
}

// ## The checks and the calendar

test "a resident can't change the time zone or the days off" {
  role = each(Role.all)
  expect is_allowed("ann", role, db => db.calendar.zone = "Asia/Tokyo") == (role is not :resident)
}

test "only the handyman changes the checks" {
  role = each(Role.all)
  taps = Check {
    name: "Taps",
    instructions: "",
    timing: Timing { wait: 7, lead: none },
    only_at: [],
  }

  expect is_allowed("bo", role, db => db.checks.put("taps", taps)) == (role is :handyman)
}

// ## Absences

test "a family's absences are changed by them or the handyman" {
  changed = Household { notes: "The key is under the mat." }
  expect is_allowed("ann", :resident, db => db.save_household("lodge", changed))
  expect is_allowed("hal", :handyman, db => db.save_household("lodge", changed))
  expect is_allowed("bo", :office, db => db.save_household("flat", changed))
  expect not is_allowed("bo", each(:resident, :office), db => db.save_household("lodge", changed))
  expect not is_allowed("ann", :resident, db => db.save_household("flat", changed))
}

test "a household belongs to its own home" {
  misfiled = Private("flat", Household {})
  expect not is_allowed("hal", :handyman, db => db.households.put("lodge", misfiled))
}

test "an absence or a tick leaves no trace in what others see" {
  (is_tick, trace) = (each(false, true), each(0..3))
  expect "an absence or a tick leaves no trace in what others see"
    == broken_by("hal", :handyman, db => {
      if is_tick {
        db.ticks.remove(("lodge", "fresh"))
      } else {
        db.save_household("lodge", away_from(2))
      }

      match trace {
        0 => { _ = db.new_public_id("absence") }
        1 => db.names.put("hal", "Hal, at the lodge")
        else => db.calendar.days_off = [:sunday]
      }
    })

  expect "an absence or a tick leaves no trace in what others see"
    == broken_by("ann", :resident, db => {
      db.save_household("lodge", away_from(2))
      db.requests.remove("di")
    })
}

// ## Handovers

// The rule that stops the office from clearing the lodge, or "". It hides these ticks. It's tried
// both by taking Ann off, and by recording a handover where she was never listed.
fn handing_over(hidden: [Str], left: Household, owner: Str = earlier_families) -> Text {
  is_ann_listed = each(true, false)
  broken_by("bo", :office, is_ann_listed: is_ann_listed, db => {
    if not is_ann_listed { db.handovers.put("lodge", handover_on(3)) }
    db.residents.remove("ann")
    db.requests.remove("di")
    db.save_household("lodge", left)
    for id in hidden {
      stored = db.ticks.get(("lodge", id)) else panic("it's one of the three")
      db.ticks.put(("lodge", id), Private(owner, inside(stored)))
    }
  })
}

const all_ticks: [Str] = ["old", "fresh", "mended"]

fn gap_from(day: Int, note: Note = "") -> Household {
  plan = household.Plan { kind: :between_postings, leaves: january(day), note }
  Household { absences: [household.Absence { id: 1, plan }] }
}

test "a family's dates and notes go when the last of them does" {
  expect handing_over(all_ticks, each(Household {}, gap_from(3))) == ""
  for left in [away_from(3), gap_from(1), gap_from(3, "Oslo"), Household { notes: "Oslo" }] {
    expect handing_over(all_ticks, left)
      == "a family's dates and notes go when the last of them does"
  }
}

test "a handover hides every tick" {
  shown = each(all_ticks)
  expect handing_over(all_ticks.filter(id => id != shown), gap_from(3))
    == "a handover hides every tick"
  expect handing_over(all_ticks, gap_from(3), owner: "flat")
    == "a tick stays its home's, until a handover hides it"
}

fn handover_on(day: Int) -> Handover {
  Handover { day: january(day), empty_since: Private(earlier_families, january(1)) }
}

test "only the office records a handover, and leaves nobody listed" {
  (role, id) = (each(Role.all), each("lodge", "flat"))
  expect is_allowed("ann", role, db => db.handovers.put(id, handover_on(3)))
    == (role is :office and id == "flat")
}

test "each handover of a home has the next number" {
  misnumbered = Handover { ..handover_on(3), number: each(0, 2) }
  expect broken_by("bo", :office, db => db.handovers.put("flat", misnumbered))
    == "each handover of a home has the next number"
}

// ## Ticks

// The rule that stops them from saving this tick at the lodge, or "".
fn saving(user_id: Str, role: Role, id: Str, tick: Tick, owner: Str = "lodge") -> Text {
  broken_by(user_id, role, db => db.ticks.put(("lodge", id), Private(owner, tick)))
}

test "a tick has the day it was made and the handyman who made it" {
  rule = "a tick has the day it was made and the handyman who made it"
  expect saving("hal", :handyman, "new", pump_on(3)) == ""
  expect saving("hal", :handyman, "new", pump_on(each(2, 4))) == rule
  expect saving("hal", :handyman, "new", pump_on(3), owner: "flat") == rule
  expect saving("bo", :handyman, "new", pump_on(3)) == rule
  expect saving("hal", each(:resident, :office), "new", pump_on(3)) == rule
  expect saving("hal", :handyman, "new", Tick { ..pump_on(3), repair: repair_by("bo", 1) }) == rule
}

test "nothing is ticked off in an occupied home" {
  id = each("flat", "nowhere")
  expect broken_by("hal", :handyman, db => db.ticks.put((id, "new"), Private(id, tick_on(3))))
    == "nothing is ticked off in an occupied home"
}

test "a check is ticked off once a day at each home" {
  rule = "a check is ticked off once a day at each home"
  expect saving("ivo", :handyman, "new", Tick { ..tick_on(3), by: "ivo" }) == rule
  expect rule == broken_by("hal", :handyman, db => {
    for id in ["a", "b"] { db.ticks.put(("lodge", id), Private("lodge", pump_on(3))) }
  })

  // Yesterday's tick doesn't count, and nor does another home's.
  expect is_allowed("hal", :handyman, db => {
    db.ticks.remove(("lodge", "fresh"))
    db.save_household("flat", away_from(1))
    for id in ["lodge", "flat"] { db.ticks.put((id, "new"), Private(id, tick_on(3))) }
  })
}

const never_rewritten = "a tick is never rewritten, except to add its repair"

test "a tick is never rewritten" {
  tick = tick_on(3)
  rewritten = each(
    Tick { ..tick, note: "Fine" },
    Tick { ..tick, day: january(1) },
    Tick { ..tick, by: "ivo" },
    Tick { ..tick, check_id: "pump" },
    Tick { ..tick, is_problem: false },
  )

  expect saving("hal", :handyman, "fresh", rewritten) == never_rewritten
  expect saving("hal", :handyman, "fresh", Tick { ..rewritten, repair: repair_by("hal", 3) })
    == never_rewritten
}

test "a repair has the day it was made and the handyman who made it, and is final" {
  role = each(Role.all)
  expect saving("ivo", role, "old", Tick { ..tick_on(2), repair: repair_by("ivo", 3) })
    == if role is :handyman { "" } else { never_rewritten }

  for repair in [repair_by("hal", 3), repair_by("ivo", 2), repair_by("ivo", 4)] {
    expect saving("ivo", :handyman, "old", Tick { ..tick_on(2), repair }) == never_rewritten
  }

  for repair in [none, some(repair_by("ivo", 3))] {
    expect saving("ivo", :handyman, "mended", Tick { ..mended_roof(), repair }) == never_rewritten
  }
}

test "a tick stays its home's, until a handover hides it" {
  expect saving("hal", each(Role.all), "old", tick_on(2), owner: each("flat", earlier_families))
    == "a tick stays its home's, until a handover hides it"
}

test "a tick is only undone on its own day, and not once it's been put right" {
  (role, id) = (each(Role.all), each("old", "fresh", "mended"))
  expect is_allowed("hal", role, db => db.ticks.remove(("lodge", id)))
    == (role is :handyman and id == "fresh")
}

// ## Invariants

test "every home has a household, and a removed one leaves nothing" {
  expect not is_allowed("bo", :office, db => db.homes.put("villa", Home { name: "Villa" }))
  expect not is_allowed("bo", :office, db => db.homes.remove("flat"))
  expect not is_allowed("bo", :office, db => db.households.remove("flat"))
  expect not is_allowed("bo", :office, db => db.residents.put("cy", "nowhere"))
  expect not is_allowed("bo", :office, db => db.handovers.put("nowhere", handover_on(3)))
  expect not is_allowed("bo", :office, db => db.save_household("nowhere", Household {}))
}

test "nobody waits at a home where nobody is listed" {
  rule = "nobody waits at a home where nobody is listed"
  expect broken_by("bo", :office, db => db.requests.put("cy", request_at(each("flat", "nowhere"))))
    == rule
  expect rule == broken_by("bo", :office, db => {
    db.requests.put("cy", request_at("mews"))
    db.residents.remove("eli")
  })
}

test "whoever is waiting has an invitation, and no home" {
  rule = "whoever is waiting has an invitation, and no home"
  expect broken_by("bo", :office, db => db.residents.put("di", "flat")) == rule
  expect broken_by("bo", :office, db => db.names.remove("di")) == rule
  expect broken_by("bo", :office, db => db.requests.put("stranger", request_at("lodge"))) == rule
  expect rule == broken_by("bo", :office, db => {
    db.names.put("eli", "Eli")
    db.requests.put("eli", request_at("lodge"))
  })
}
