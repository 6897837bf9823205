// How one home is doing, as its family and the handyman see it.
import time { Date }
import server/backend { Now, User }
import ./access
import ./entries
import ./entries { Entry }
import ./homes
import ./household { Absence, Note }
import ./jobs
import ./jobs { Job }
import ./planner
import ./requests
import ./requests { Newcomer }
import ./schedule { Timing }
import ./state { SeenHome, State }
import ./upkeep { Upkeep, as_seen_by, checks_for }
import ./visit_days

pub data RoutineCheck { key id: Text, name: Text, timing: Timing }

pub data HomePage {
  id: Text,
  as_seen: SeenHome,
  name: Text,
  address: Text,
  family: Text,
  newcomers: List<Newcomer>,  // those who are waiting, if it's their own
  is_own: Bool,
  may_tick: Bool,
  today: Date,
  notes: Note,
  current: Absence?,
  days_empty: Int,
  upcoming: List<Absence>,      // soonest first
  past: List<Absence>,          // latest first
  visit_days: List<Date>?,      // when the handyman is coming, unless that can't be given
  routine: List<RoutineCheck>,  // what's done here whenever it's empty
  jobs: List<Job>,              // how those stand, if it's empty now
  problems: List<Entry>,        // those that haven't been put right
  history: List<Entry>,         // latest first
  has_more_history: Bool,
}

export query get(
  user: User,
  db: State,
  now: Now,
  home_id: Text,
  history_size: Size = 8,
) -> HomePage {
  // A family's checks stand as they do on the board, and there are none while they're home.
  spec date = db.calendar.today(now)
  claim if succeeds {
    match access.household(db, user, home_id).absence_on(date.day_number()) {
      none => result.current is none and result.jobs.is_empty()
      some(absence) => result.current == absence
        and jobs.are_right(result.jobs, db, as_seen_by(db, user, home_id, absence.plan), date)
    }
  }

  // The handyman's days are only ever kept back because of a handover.
  claim if succeeds and visit_days.is_clear_of_handover(db, home_id, date) {
    result.visit_days is not none
  }

  claim if succeeds and result.visit_days is some(days) {
    visit_days.are_planned(days, db, user, home_id, date)
  }

  household = access.household(db, user, home_id)
  (home, today) = (homes.find(db, home_id), db.calendar.today(now))
  absences = household.absences.sorted_by(absence => absence.plan.spell().leaves)
  (current, ticks) = (household.absence_on(today.day_number()), access.ticks(db, user, home_id))
  upkeep = current.map(absence => Upkeep(db, user, home_id, absence.plan, ticks))
  latest = ticks[ticks.size - min(history_size, ticks.size)..]
  HomePage {
    id: home_id,
    as_seen: db.seen_home(home_id),
    name: home.name,
    address: home.address,
    family: homes.family_of(db, home_id),
    newcomers: requests.to_answer(db, user, home_id),
    is_own: db.residents.get(user.id) == home_id,
    may_tick: access.may(user, :do_rounds),
    today,
    notes: household.notes,
    current,
    days_empty: upkeep.map(it => today.day_number() - it.timetable.spell.leaves) else 0,
    upcoming: absences.filter(absence => absence.plan.leaves > today),
    past: absences.filter(absence => absence.plan.spell().is_over(today.day_number())).reversed(),
    visit_days: visit_days.at_home(db, user, home_id, today),
    routine: checks_for(db, home_id)
      .map(((id, check)) => RoutineCheck { id, name: check.name, timing: check.timing }),
    jobs: upkeep.map(it => jobs.at_home(db, user, it, today)) else [],
    problems: entries.open_problems(db, home_id, ticks).reversed(),
    history: latest.map(((_, tick)) => entries.shown(db, home_id, tick)).reversed(),
    has_more_history: ticks.size > history_size,
  }
}

// Whenever a home's screen lists days, they're just those that the handyman's planner has there.
pub proof fn lists_the_planners_days(
  db: State,
  user: User,
  handyman: User,
  now: Now,
  home_id: Text,
  size: Size,
  day: Date,
) {
  require visit_days.hides_only_the_past(db, user, home_id)
  require visit_days.can_read(db, user, home_id) and visit_days.can_read(db, handyman, home_id)

  claim if get(user, db, now, home_id, size) returns page and page.visit_days is some(days) {
    if planner.outlook(handyman, db, now) returns outlook {
      days.has(day) == planner.has_visit(outlook.homes, home_id, day)
    }
  }

  if get(user, db, now, home_id, size) returns page and page.visit_days is not none {
    if planner.outlook(handyman, db, now) returns _ {
      visit_days.are_the_handymans(db, user, handyman, home_id, page.today, day.day_number())
    }
  }
}
