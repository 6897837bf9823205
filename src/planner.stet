// The next four weeks, if every check is done on the day that it falls due, and the extras with it.
import time { Date }
import server/backend { Now, User }
import ./access
import ./extras { Timetable }
import ./homes
import ./household { AbsenceKind, Plan }
import ./jobs
import ./schedule
import ./schedule { Day, Spell }
import ./state { State, Tick }

const days_ahead = 28

pub fn last_day_from(today: Date) -> Day { today.day_number() + days_ahead - 1 }

// `checks` are due that day, and `extras` are brought forward to it.
pub data Visit { key day: Date, checks: List<Text>, extras: List<Text> }

// One absence, with the visits that it still needs in these weeks.
pub data Stretch { kind: AbsenceKind, key leaves: Date, returns: Date?, visits: List<Visit> }

pub fn Stretch.spell(self) -> Spell { Plan { leaves: @leaves, returns: @returns }.spell() }
pub fn Stretch.has_visit_on(self, day: Date) -> Bool { @visits.any(visit => visit.day == day) }

pub data PlannedHome { key id: Text, name: Text, stretches: List<Stretch> }

pub data PlannedDay { key day: Date, is_off: Bool, visit_count: Int }

// `visits` has all that must be done before the family is back.
pub data Homecoming { home_id: Text, home: Text, day: Date, visits: List<Visit> }

// `homes` leaves out those that are occupied throughout.
pub data Outlook {
  today: Date,
  days: List<PlannedDay>,
  homes: List<PlannedHome>,
  homecomings: List<Homecoming>,
}

// Whether `listed` has the visits of the forecast for a home's checks in a spell, and no others.
spec fn is_whole_plan(
  listed: [Visit],
  db: State,
  home_id: Str,
  spell: Spell,
  ticks: [(Text, Tick)],
  today: Day,
  last_day: Day,
) -> Bool {
  opaque

  timetable = Timetable { spell, days_off: db.calendar.days_off }
  if timetable.forecast(jobs.chores_at(db, home_id, ticks), today, last_day) returns planned {
    listed.size == planned.size and every i, visit in listed {
      (visit.day.day_number(), visit.checks, visit.extras)
        == (planned[i].day, planned[i].due, planned[i].extras)
    }
  }
}

// Whether `listed` has each absence of a home that touches these days, with its whole plan.
spec fn has_absences(
  listed: [Stretch],
  db: State,
  user: User,
  home_id: Str,
  today: Day,
  last_day: Day,
) -> Bool {
  household = db.household_at(home_id) else return false
  every absence in household.absences {
    if not absence.plan.spell().is_over(today) and absence.plan.spell().leaves <= last_day {
      if access.ticks(db, user, home_id) returns ticks {
        any stretch in listed {
          stretch.leaves == absence.plan.leaves
            and stretch.returns == absence.plan.returns
            and is_whole_plan(
              stretch.visits,
              db,
              home_id,
              access.spell(db, user, home_id, absence.plan),
              ticks,
              today,
              last_day,
            )
        }
      }
    }
  }
}

export query outlook(user: User, db: State, now: Now) -> Outlook {
  // No absence in these four weeks is left out, and no check that it needs.
  claim if succeeds and Day.of(result.today.day_number() + 27) is some(end) {
    every id: Text {
      if db.homes.row(id) is not none {
        has_absences([], db, user, id, result.today.day_number(), end) or any home in result.homes {
          home.id == id
            and has_absences(home.stretches, db, user, id, result.today.day_number(), end)
        }
      }
    }
  }

  // Each return in them is listed, with all of those visits.
  claim if succeeds {
    result.today == db.calendar.today(now) and every home in result.homes {
      every stretch in home.stretches {
        if stretch.returns is some(day) and day.day_number() <= result.today.day_number() + 27 {
          result.homecomings.has(Homecoming {
            home_id: home.id,
            home: home.name,
            day,
            visits: stretch.visits,
          })
        }
      }
    }
  }

  access.permit(user, :do_rounds)
  today = db.calendar.today(now)
  (first_day, last_day) = (today.day_number(), last_day_from(today))
  planned = planned_homes(db, user, first_day, last_day)
  last_date = Date.from_day_number(last_day)
  Outlook {
    today,
    days: today.through(last_date).map(day => planned_day(db, planned, day)),
    homes: planned,
    homecomings: homecomings(planned, last_date),
  }
}

fn planned_homes(db: State, user: User, today: Day, last_day: Day) -> List<PlannedHome> {
  claim if succeeds {
    every id: Text {
      if db.homes.row(id) is not none {
        has_absences([], db, user, id, today, last_day) or any home in result {
          home.id == id and has_absences(home.stretches, db, user, id, today, last_day)
        }
      }
    }
  }

  var planned = List<PlannedHome>()
  listed = homes.by_name(db)
  for at, (id, home) in listed {
    invariant every (passed, _) in listed[..at] {
      has_absences([], db, user, passed, today, last_day) or any it in planned {
        it.id == passed and has_absences(it.stretches, db, user, passed, today, last_day)
      }
    }

    stretches = stretches_at(db, user, id, today, last_day)
    if not stretches.is_empty() { planned.push(PlannedHome { id, name: home.name, stretches }) }
  }

  planned
}

// The visits count from the ticks and the dates that `user` may see.
pub fn stretches_at(
  db: State,
  user: User,
  home_id: Str,
  today: Day,
  last_day: Day,
) -> List<Stretch> {
  claim if succeeds { has_absences(result, db, user, home_id, today, last_day) }

  plans = access.household(db, user, home_id).absences.map(absence => absence.plan)
  in_view =
    plans.filter(plan => not plan.spell().is_over(today) and plan.spell().leaves <= last_day)
  if in_view.is_empty() { return [] }

  ticks = access.ticks(db, user, home_id)
  in_view.map(plan => Stretch {
    kind: plan.kind,
    leaves: plan.leaves,
    returns: plan.returns,
    visits: visits(db, home_id, access.spell(db, user, home_id, plan), ticks, today, last_day),
  })
}

fn visits(
  db: State,
  home_id: Str,
  spell: Spell,
  ticks: [(Text, Tick)],
  today: Day,
  last_day: Day,
) -> List<Visit> {
  claim is_whole_plan(result, db, home_id, spell, ticks, today, last_day)

  timetable = Timetable { spell, days_off: db.calendar.days_off }
  timetable.forecast(jobs.chores_at(db, home_id, ticks), today, last_day).map(visit => Visit {
    day: Date.from_day_number(visit.day),
    checks: visit.due,
    extras: visit.extras,
  })
}

fn planned_day(db: State, planned: [PlannedHome], day: Date) -> PlannedDay {
  PlannedDay {
    day,
    is_off: schedule.is_day_off(day.day_number(), db.calendar.days_off),
    visit_count: planned.count(home => home.stretches.any(it => it.has_visit_on(day))),
  }
}

// The soonest comes first.
fn homecomings(planned: [PlannedHome], last_date: Date) -> List<Homecoming> {
  claim every home in planned {
    every stretch in home.stretches {
      if stretch.returns is some(day) and day <= last_date {
        result.has(Homecoming { home_id: home.id, home: home.name, day, visits: stretch.visits })
      }
    }
  }

  var found = List<Homecoming>()
  for home in planned {
    for stretch in home.stretches {
      if stretch.returns is some(day) and day <= last_date {
        found.push(Homecoming { home_id: home.id, home: home.name, day, visits: stretch.visits })
      }
    }
  }

  found.sorted_by(homecoming => homecoming.day)
}
