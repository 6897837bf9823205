// The next four weeks, if every check is done on the day that it falls due, and the extras with it.
import time { Date }
import server/backend { Now, User }
import ./access
import ./entries
import ./entries { Entry }
import ./extras { Timetable }
import ./homes
import ./household { AbsenceKind, Plan }
import ./upkeep
import ./schedule
import ./schedule { Day, Spell }
import ./state { State, Tick }

const days_ahead = 28

pub fn last_day_from(today: Date) -> Day { today.day_number() + days_ahead - 1 }

// `checks` are due that day, and `extras` are brought forward to it.
pub data Visit { key day: Date, checks: List<Text>, extras: List<Text> }

// One absence, with the visits that it still needs in these weeks.
pub data Stretch { kind: AbsenceKind, key leaves: Date, returns: Date?, visits: List<Visit> }

pub fn Stretch.spell(self) -> Spell { Plan { leaves: @leaves, returns: @returns }.spell() }
pub fn Stretch.has_visit_on(self, day: Date) -> Bool { @visits.any(visit => visit.day == day) }

pub data PlannedHome { key id: Text, name: Text, stretches: List<Stretch> }

pub data PlannedDay { key day: Date, is_off: Bool, visit_count: Int }

// `visits` has the checks that must be done before the family is back, and `problems` those that
// are open at their home, oldest first.
pub data Homecoming {
  home_id: Text,
  home: Text,
  day: Date,
  visits: List<Visit>,
  problems: List<Entry>,
}

// `homes` leaves out those that are occupied throughout.
pub data Outlook {
  today: Date,
  days: List<PlannedDay>,
  homes: List<PlannedHome>,
  homecomings: List<Homecoming>,
}

// Whether `listed` has the visits of the forecast for a home's checks in a spell, and no others.
spec fn is_whole_plan(
  listed: [Visit],
  db: State,
  home_id: Str,
  spell: Spell,
  ticks: [(Text, Tick)],
  today: Day,
  last_day: Day,
) -> Bool {
  opaque

  timetable = Timetable { spell, days_off: db.calendar.days_off }
  if timetable.forecast(upkeep.chores_at(db, home_id, ticks), today, last_day) returns planned {
    listed.size == planned.size and every i, visit in listed {
      (visit.day.day_number(), visit.checks, visit.extras)
        == (planned[i].day, planned[i].due, planned[i].extras)
    }
  }
}

// Whether `listed` has each absence of a home that touches these days, with its whole plan.
spec fn has_absences(
  listed: [Stretch],
  db: State,
  user: User,
  home_id: Str,
  today: Day,
  last_day: Day,
) -> Bool {
  household = db.household_at(home_id) else return false
  every absence in household.absences {
    if not absence.plan.spell().is_over(today) and absence.plan.spell().leaves <= last_day {
      if access.ticks(db, user, home_id) returns ticks {
        any stretch in listed {
          stretch.leaves == absence.plan.leaves
            and stretch.returns == absence.plan.returns
            and is_whole_plan(
              stretch.visits,
              db,
              home_id,
              access.spell(db, user, home_id, absence.plan),
              ticks,
              today,
              last_day,
            )
        }
      }
    }
  }
}

// Whether the forecast for one of a home's absences has a visit on `day`, counting from the ticks
// and the dates that `user` may see.
pub spec fn is_planned(db: State, user: User, home_id: Str, today: Day, day: Day) -> Bool {
  opaque

  household = db.household_at(home_id) else return false
  chores = upkeep.chores_at(db, home_id, access.ticks(db, user, home_id))
  today <= day <= today + 27 and any absence in household.absences {
    timetable = Timetable {
      spell: access.spell(db, user, home_id, absence.plan),
      days_off: db.calendar.days_off,
    }

    not absence.plan.spell().is_over(today)
      and absence.plan.spell().leaves <= today + 27
      and timetable.has_visit(chores, today, day)
  }
}

// Whether these have a visit on just those days.
pub spec fn has_planned_days(
  listed: [Stretch],
  db: State,
  user: User,
  home_id: Str,
  today: Day,
) -> Bool {
  every day: Date {
    (any stretch in listed { stretch.has_visit_on(day) })
      == is_planned(db, user, home_id, today, day.day_number())
  }
}

// Whether the planner has a visit at this home on `day`.
pub spec fn has_visit(listed: [PlannedHome], home_id: Str, day: Date) -> Bool {
  any home in listed {
    home.id == home_id and any stretch in home.stretches { stretch.has_visit_on(day) }
  }
}

// Whether a home's return on `day` is listed, with these visits.
spec fn has_return(listed: [Homecoming], home: PlannedHome, day: Date, visits: [Visit]) -> Bool {
  any it in listed {
    (it.home_id, it.home, it.day) == (home.id, home.name, day) and it.visits == visits
  }
}

// Whether a return names just the problems at its home that haven't been put right, in the order
// that they were saved.
spec fn names_its_problems(homecoming: Homecoming, db: State, user: User) -> Bool {
  opaque

  homecoming.problems
    == access.ticks(db, user, homecoming.home_id)
      .filter(((_, tick)) => tick.is_problem and tick.repair is none)
      .map(((_, tick)) => entries.shown(db, homecoming.home_id, tick))
}

export query outlook(user: User, db: State, now: Now) -> Outlook {
  // No absence in these four weeks is left out, and no check that it needs.
  claim if succeeds and Day.of(result.today.day_number() + 27) is some(end) {
    every id: Text {
      if db.homes.row(id) is not none {
        has_absences([], db, user, id, result.today.day_number(), end) or any home in result.homes {
          home.id == id
            and has_absences(home.stretches, db, user, id, result.today.day_number(), end)
        }
      }
    }
  }

  // It has no other visit.
  claim if succeeds {
    every id: Text {
      every day: Date {
        has_visit(result.homes, id, day)
          == (db.homes.row(id) is not none
            and is_planned(db, user, id, result.today.day_number(), day.day_number()))
      }
    }
  }

  // Each return in them is listed, with all of those visits.
  claim if succeeds {
    result.today == db.calendar.today(now) and every home in result.homes {
      every stretch in home.stretches {
        if stretch.returns is some(day) and day.day_number() <= result.today.day_number() + 27 {
          has_return(result.homecomings, home, day, stretch.visits)
        }
      }
    }
  }

  claim if succeeds {
    every homecoming in result.homecomings { names_its_problems(homecoming, db, user) }
  }

  access.permit(user, :do_rounds)
  today = db.calendar.today(now)
  (first_day, last_day) = (today.day_number(), last_day_from(today))
  planned = planned_homes(db, user, first_day, last_day)
  last_date = Date.from_day_number(last_day)
  Outlook {
    today,
    days: today.through(last_date).map(day => planned_day(db, planned, day)),
    homes: planned,
    homecomings: homecomings(db, user, planned, last_date),
  }
}

fn planned_homes(db: State, user: User, today: Day, last_day: Day) -> List<PlannedHome> {
  claim if succeeds {
    every id: Text {
      if db.homes.row(id) is not none {
        has_absences([], db, user, id, today, last_day) or any home in result {
          home.id == id and has_absences(home.stretches, db, user, id, today, last_day)
        }
      }
    }
  }

  claim if succeeds and last_day == today + 27 {
    every id: Text {
      every day: Date {
        has_visit(result, id, day)
          == (db.homes.row(id) is not none and is_planned(db, user, id, today, day.day_number()))
      }
    }
  }

  var planned = List<PlannedHome>()
  listed = homes.by_name(db)
  for at, (id, home) in listed {
    invariant every (passed, _) in listed[..at] {
      has_absences([], db, user, passed, today, last_day) or any it in planned {
        it.id == passed and has_absences(it.stretches, db, user, passed, today, last_day)
      }
    }

    invariant every it in planned {
      db.homes.row(it.id) is not none
        and (last_day != today + 27 or has_planned_days(it.stretches, db, user, it.id, today))
    }

    invariant every (passed, _) in listed[..at] {
      last_day != today + 27
        or has_planned_days([], db, user, passed, today)
        or any it in planned { it.id == passed }
    }

    stretches = stretches_at(db, user, id, today, last_day)
    if not stretches.is_empty() { planned.push(PlannedHome { id, name: home.name, stretches }) }
  }

  planned
}

// The visits count from the ticks and the dates that `user` may see.
pub fn stretches_at(
  db: State,
  user: User,
  home_id: Str,
  today: Day,
  last_day: Day,
) -> List<Stretch> {
  claim if succeeds { has_absences(result, db, user, home_id, today, last_day) }
  claim if succeeds and last_day == today + 27 {
    has_planned_days(result, db, user, home_id, today)
  }

  plans = access.household(db, user, home_id).absences.map(absence => absence.plan)
  in_view =
    plans.filter(plan => not plan.spell().is_over(today) and plan.spell().leaves <= last_day)
  if in_view.is_empty() { return [] }

  ticks = access.ticks(db, user, home_id)
  in_view.map(plan => Stretch {
    kind: plan.kind,
    leaves: plan.leaves,
    returns: plan.returns,
    visits: visits(db, home_id, access.spell(db, user, home_id, plan), ticks, today, last_day),
  })
}

fn visits(
  db: State,
  home_id: Str,
  spell: Spell,
  ticks: [(Text, Tick)],
  today: Day,
  last_day: Day,
) -> List<Visit> {
  claim is_whole_plan(result, db, home_id, spell, ticks, today, last_day)
  claim every day: Date {
    (any visit in result { visit.day == day })
      == (today <= day.day_number() <= last_day
        and Timetable { spell, days_off: db.calendar.days_off }.has_visit(
          upkeep.chores_at(db, home_id, ticks),
          today,
          day.day_number(),
        ))
  }

  timetable = Timetable { spell, days_off: db.calendar.days_off }
  timetable.forecast(upkeep.chores_at(db, home_id, ticks), today, last_day).map(visit => Visit {
    day: Date.from_day_number(visit.day),
    checks: visit.due,
    extras: visit.extras,
  })
}

fn planned_day(db: State, planned: [PlannedHome], day: Date) -> PlannedDay {
  PlannedDay {
    day,
    is_off: schedule.is_day_off(day.day_number(), db.calendar.days_off),
    visit_count: planned.count(home => home.stretches.any(it => it.has_visit_on(day))),
  }
}

// The soonest comes first.
fn homecomings(db: State, user: User, planned: [PlannedHome], last_date: Date) -> List<Homecoming> {
  claim every home in planned {
    every stretch in home.stretches {
      if stretch.returns is some(day) and day <= last_date {
        has_return(result, home, day, stretch.visits)
      }
    }
  }

  claim every homecoming in result { names_its_problems(homecoming, db, user) }

  var found = List<Homecoming>()
  for home in planned {
    for stretch in home.stretches {
      if stretch.returns is some(day) and day <= last_date {
        problems = entries.open_problems(db, home.id, access.ticks(db, user, home.id))
        found.push(Homecoming {
          home_id: home.id,
          home: home.name,
          day,
          visits: stretch.visits,
          problems,
        })
      }
    }
  }

  found.sorted_by(homecoming => homecoming.day)
}
