// The next four weeks, if every check is done on the day that it falls due, and the extras with it.
import time { Date }
import server/backend { Now, User }
import ./access
import ./entries
import ./entries { Entry }
import ./homes
import ./household { AbsenceKind, Plan }
import ./schedule
import ./schedule { Day }
import ./state { State }
import ./upkeep { Upkeep, as_seen_by }

const days_ahead = 28

pub fn last_day_from(today: Day) -> Day { today + days_ahead - 1 }

// The claims' own figure for that day, so that a slip in the code's would fail them.
pub spec fn end_of_four_weeks(today: Day) -> Int { today + 27 }

// Whether an absence has a day in these weeks.
pub fn is_in_view(plan: Plan, today: Day) -> Bool {
  not plan.spell().is_over(today) and plan.spell().leaves <= last_day_from(today)
}

pub spec fn touches_four_weeks(plan: Plan, today: Day) -> Bool {
  not plan.spell().is_over(today) and plan.spell().leaves <= end_of_four_weeks(today)
}

// `checks` are due that day, and `extras` are brought forward to it.
pub data Visit { key day: Date, checks: List<Text>, extras: List<Text> }

// One absence, with the visits that it still needs in these weeks.
pub data Stretch { kind: AbsenceKind, key leaves: Date, returns: Date?, visits: List<Visit> }

pub fn Stretch.has_visit_on(self, day: Date) -> Bool { @visits.any(visit => visit.day == day) }

pub data PlannedHome { key id: Text, name: Text, stretches: List<Stretch> }

pub data PlannedDay { key day: Date, is_off: Bool, visit_count: Int }

// `visits` has the checks that must be done before the family is back, and `problems` those that
// are open at their home, oldest first.
pub data Homecoming {
  home_id: Text,
  home: Text,
  day: Date,
  visits: List<Visit>,
  problems: List<Entry>,
}

// `homes` leaves out those that are occupied throughout.
pub data Outlook {
  today: Date,
  days: List<PlannedDay>,
  homes: List<PlannedHome>,
  homecomings: List<Homecoming>,
}

// Whether `listed` has the visits of the forecast for these four weeks, and no others.
spec fn is_whole_plan(listed: [Visit], upkeep: Upkeep, today: Day) -> Bool {
  opaque

  last_day = Day.of(end_of_four_weeks(today)) else return true
  if upkeep.timetable.forecast(upkeep.chores, today, last_day) returns planned {
    listed.size == planned.size and every i, visit in listed {
      (visit.day.day_number(), visit.checks, visit.extras)
        == (planned[i].day, planned[i].due, planned[i].extras)
    }
  }
}

// Whether `listed` has each absence of a home that touches these weeks, with its whole plan.
spec fn has_absences(listed: [Stretch], db: State, user: User, home_id: Str, today: Day) -> Bool {
  household = db.household_at(home_id) else return false
  every absence in household.absences {
    if touches_four_weeks(absence.plan, today) and access.ticks(db, user, home_id) returns _ {
      any stretch in listed {
        stretch.leaves == absence.plan.leaves
          and stretch.returns == absence.plan.returns
          and is_whole_plan(stretch.visits, as_seen_by(db, user, home_id, absence.plan), today)
      }
    }
  }
}

// Whether the forecast for one of a home's absences has a visit on `day`, counting from the ticks
// and the dates that `user` may see.
pub spec fn is_planned(db: State, user: User, home_id: Str, today: Day, day: Day) -> Bool {
  opaque

  household = db.household_at(home_id) else return false
  today <= day <= end_of_four_weeks(today) and any absence in household.absences {
    upkeep = as_seen_by(db, user, home_id, absence.plan)
    touches_four_weeks(absence.plan, today)
      and upkeep.timetable.has_visit(upkeep.chores, today, day)
  }
}

// Whether these have a visit on just those days.
pub spec fn has_planned_days(
  listed: [Stretch],
  db: State,
  user: User,
  home_id: Str,
  today: Day,
) -> Bool {
  every day: Date {
    (any stretch in listed { stretch.has_visit_on(day) })
      == is_planned(db, user, home_id, today, day.day_number())
  }
}

// Whether the planner has a visit at this home on `day`.
pub spec fn has_visit(listed: [PlannedHome], home_id: Str, day: Date) -> Bool {
  any home in listed {
    home.id == home_id and any stretch in home.stretches { stretch.has_visit_on(day) }
  }
}

// Whether a home's return on `day` is listed, with these visits.
spec fn has_return(listed: [Homecoming], home: PlannedHome, day: Date, visits: [Visit]) -> Bool {
  any it in listed {
    (it.home_id, it.home, it.day) == (home.id, home.name, day) and it.visits == visits
  }
}

// Whether a return names just the problems at its home that haven't been put right, in the order
// that they were saved.
spec fn names_its_problems(homecoming: Homecoming, db: State, user: User) -> Bool {
  opaque

  homecoming.problems
    == access.ticks(db, user, homecoming.home_id)
      .filter(((_, tick)) => tick.is_problem and tick.repair is none)
      .map(((_, tick)) => entries.shown(db, homecoming.home_id, tick))
}

export query outlook(user: User, db: State, now: Now) -> Outlook {
  // No absence in these four weeks is left out, and no check that it needs.
  claim if succeeds {
    every id: Text {
      if db.homes.row(id) is not none {
        has_absences([], db, user, id, result.today.day_number()) or any home in result.homes {
          home.id == id and has_absences(home.stretches, db, user, id, result.today.day_number())
        }
      }
    }
  }

  // It has no other visit.
  claim if succeeds {
    every id: Text {
      every day: Date {
        has_visit(result.homes, id, day)
          == (db.homes.row(id) is not none
            and is_planned(db, user, id, result.today.day_number(), day.day_number()))
      }
    }
  }

  // Each return in them is listed, with all of those visits.
  claim if succeeds {
    result.today == db.calendar.today(now) and every home in result.homes {
      every stretch in home.stretches {
        if stretch.returns is some(day)
            and day.day_number() <= end_of_four_weeks(result.today.day_number()) {
          has_return(result.homecomings, home, day, stretch.visits)
        }
      }
    }
  }

  claim if succeeds {
    every homecoming in result.homecomings { names_its_problems(homecoming, db, user) }
  }

  access.permit(user, :do_rounds)
  today = db.calendar.today(now)
  planned = planned_homes(db, user, today.day_number())
  last_date = Date.from_day_number(last_day_from(today.day_number()))
  Outlook {
    today,
    days: today.through(last_date).map(day => planned_day(db, planned, day)),
    homes: planned,
    homecomings: homecomings(db, user, planned, last_date),
  }
}

fn planned_homes(db: State, user: User, today: Day) -> List<PlannedHome> {
  claim if succeeds {
    every id: Text {
      if db.homes.row(id) is not none {
        has_absences([], db, user, id, today) or any home in result {
          home.id == id and has_absences(home.stretches, db, user, id, today)
        }
      }
    }
  }

  claim if succeeds {
    every id: Text {
      every day: Date {
        has_visit(result, id, day)
          == (db.homes.row(id) is not none and is_planned(db, user, id, today, day.day_number()))
      }
    }
  }

  var planned = List<PlannedHome>()
  listed = homes.by_name(db)
  for at, (id, home) in listed {
    invariant every (passed, _) in listed[..at] {
      has_absences([], db, user, passed, today) or any it in planned {
        it.id == passed and has_absences(it.stretches, db, user, passed, today)
      }
    }

    invariant every it in planned {
      db.homes.row(it.id) is not none and has_planned_days(it.stretches, db, user, it.id, today)
    }

    invariant every (passed, _) in listed[..at] {
      has_planned_days([], db, user, passed, today) or any it in planned { it.id == passed }
    }

    stretches = stretches_at(db, user, id, today)
    if not stretches.is_empty() { planned.push(PlannedHome { id, name: home.name, stretches }) }
  }

  planned
}

// The visits count from the ticks and the dates that `user` may see.
pub fn stretches_at(db: State, user: User, home_id: Str, today: Day) -> List<Stretch> {
  claim if succeeds { has_absences(result, db, user, home_id, today) }
  claim if succeeds { has_planned_days(result, db, user, home_id, today) }

  plans = access.household(db, user, home_id).absences.map(absence => absence.plan)
  in_view = plans.filter(plan => is_in_view(plan, today))
  if in_view.is_empty() { return [] }

  ticks = access.ticks(db, user, home_id)
  in_view.map(plan => Stretch {
    kind: plan.kind,
    leaves: plan.leaves,
    returns: plan.returns,
    visits: visits(Upkeep(db, user, home_id, plan, ticks), today),
  })
}

fn visits(upkeep: Upkeep, today: Day) -> List<Visit> {
  claim is_whole_plan(result, upkeep, today)
  claim every day: Date {
    (any visit in result { visit.day == day })
      == (today <= day.day_number() <= end_of_four_weeks(today)
        and upkeep.timetable.has_visit(upkeep.chores, today, day.day_number()))
  }

  upkeep.timetable.forecast(upkeep.chores, today, last_day_from(today)).map(visit => Visit {
    day: Date.from_day_number(visit.day),
    checks: visit.due,
    extras: visit.extras,
  })
}

fn planned_day(db: State, planned: [PlannedHome], day: Date) -> PlannedDay {
  PlannedDay {
    day,
    is_off: schedule.is_day_off(day.day_number(), db.calendar.days_off),
    visit_count: planned.count(home => home.stretches.any(it => it.has_visit_on(day))),
  }
}

// The soonest comes first.
fn homecomings(db: State, user: User, planned: [PlannedHome], last_date: Date) -> List<Homecoming> {
  claim every home in planned {
    every stretch in home.stretches {
      if stretch.returns is some(day) and day <= last_date {
        has_return(result, home, day, stretch.visits)
      }
    }
  }

  claim every homecoming in result { names_its_problems(homecoming, db, user) }

  var found = List<Homecoming>()
  for home in planned {
    for stretch in home.stretches {
      if stretch.returns is some(day) and day <= last_date {
        problems = entries.open_problems(db, home.id, access.ticks(db, user, home.id))
        found.push(Homecoming {
          home_id: home.id,
          home: home.name,
          day,
          visits: stretch.visits,
          problems,
        })
      }
    }
  }

  found.sorted_by(homecoming => homecoming.day)
}
