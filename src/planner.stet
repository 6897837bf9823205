// The next four weeks, if every check is done on the day that it falls due.
import time { Date }
import server/backend { Now, User }
import ./access
import ./homes
import ./household { AbsenceKind }
import ./jobs
import ./schedule
import ./schedule { Day, Spell }
import ./state { State, Tick }

const days_ahead = 28

pub data Visit { key day: Date, checks: List<Text> }

// One absence, with the visits that it still needs in these weeks.
pub data Stretch { kind: AbsenceKind, key leaves: Date, returns: Date?, visits: List<Visit> }

pub data PlannedHome { key id: Text, name: Text, stretches: List<Stretch> }

pub data PlannedDay { key day: Date, is_off: Bool, visit_count: Int }

// `visits` has all that must be done before the family is back.
pub data Homecoming { home_id: Text, home: Text, day: Date, visits: List<Visit> }

// `homes` leaves out those that are occupied throughout.
pub data Outlook {
  today: Date,
  days: List<PlannedDay>,
  homes: List<PlannedHome>,
  homecomings: List<Homecoming>,
}

export query outlook(user: User, db: State, now: Now) -> Outlook {
  access.permit(user, :do_rounds)
  today = db.calendar.today(now)
  (first_day, last_day) = (today.day_number(), today.day_number() + days_ahead - 1)
  planned = homes.by_name(db).filter_map(((id, home)) => {
    stretches = stretches_at(db, user, id, first_day, last_day)
    if stretches.is_empty() { none } else { PlannedHome { id, name: home.name, stretches } }
  })

  last_date = Date.from_day_number(last_day)
  Outlook {
    today,
    days: today.through(last_date).map(day => planned_day(db, planned, day)),
    homes: planned,
    homecomings: homecomings(planned, last_date),
  }
}

fn stretches_at(db: State, user: User, home_id: Str, today: Day, last_day: Day) -> List<Stretch> {
  plans = access.household(db, user, home_id).absences.map(absence => absence.plan)
  in_view =
    plans.filter(plan => not plan.spell().is_over(today) and plan.spell().leaves <= last_day)
  if in_view.is_empty() { return [] }

  ticks = access.ticks(db, user, home_id)
  in_view.map(plan => Stretch {
    kind: plan.kind,
    leaves: plan.leaves,
    returns: plan.returns,
    visits: visits(db, home_id, plan.spell(), ticks, today, last_day),
  })
}

fn visits(
  db: State,
  home_id: Str,
  spell: Spell,
  ticks: [(Text, Tick)],
  today: Day,
  last_day: Day,
) -> List<Visit> {
  var by_day = Map<Int, List<Text>>()
  for (check_id, check) in jobs.checks_for(db, home_id) {
    last_done = jobs.latest_tick(ticks, check_id).map(tick => tick.day.day_number())
    for due in schedule.forecast(
      check.timing, spell, last_done, db.calendar.days_off, today, last_day,
    ) {
      by_day.get_or_insert(due.day, []).push(check.name)
    }
  }

  by_day
    .map((day, checks) => Visit { day: Date.from_day_number(day), checks })
    .sorted_by(visit => visit.day)
}

fn planned_day(db: State, planned: [PlannedHome], day: Date) -> PlannedDay {
  PlannedDay {
    day,
    is_off: schedule.is_day_off(day.day_number(), db.calendar.days_off),
    visit_count: planned.count(
      home => home.stretches.any(it => it.visits.any(visit => visit.day == day))
    ),
  }
}

// The soonest comes first.
fn homecomings(planned: [PlannedHome], last_date: Date) -> List<Homecoming> {
  var found = List<Homecoming>()
  for home in planned {
    for stretch in home.stretches {
      if stretch.returns is some(day) and day <= last_date {
        found.push(Homecoming { home_id: home.id, home: home.name, day, visits: stretch.visits })
      }
    }
  }

  found.sorted_by(homecoming => homecoming.day)
}
