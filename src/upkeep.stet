// A home's checks during one absence. The board, the planner and a home's own screen all work from
// this one shape, so they agree whenever they may see the same.
import time { Date }
import server/backend { User }
import ./access
import ./extras { Card, Chore, Timetable }
import ./household { Plan }
import ./state { Check, State, Tick }

// This is as one person may see it. After a handover, the handyman's has more ticks than anyone
// else's, and its spell can start sooner.
pub data Upkeep { home_id: Str, ticks: [(Text, Tick)], timetable: Timetable, chores: List<Chore> }

// What the claims go by. `Upkeep.new` is the code's own version.
pub spec fn as_seen_by(db: State, user: User, home_id: Str, plan: Plan) -> Upkeep {
  Upkeep {
    home_id,
    ticks: access.ticks(db, user, home_id),
    timetable: Timetable {
      spell: access.spell(db, user, home_id, plan),
      days_off: db.calendar.days_off,
    },
    chores: chores_at(db, home_id, access.ticks(db, user, home_id)),
  }
}

// Reading a home's ticks is the slow part, so the caller does it once for all of its absences.
pub fn Upkeep.new(
  db: State,
  user: User,
  home_id: Str,
  plan: Plan,
  ticks: [(Text, Tick)],
) -> Upkeep {
  timetable = Timetable {
    spell: access.spell(db, user, home_id, plan),
    days_off: db.calendar.days_off,
  }

  Upkeep { home_id, ticks, timetable, chores: chores_at(db, home_id, ticks) }
}

pub fn Upkeep.card(self, day: Date) -> Card { @timetable.card(@chores, day.day_number()) }

// The checks that a home needs, with their ids.
pub fn checks_for(db: State, home_id: Str) -> List<(Text, Check)> {
  claim every (id, check) in result { db.checks.row(id) == check and check.applies_to(home_id) }
  claim every id: Text {
    if db.checks.row(id) is some(check) and check.applies_to(home_id) { result.has((id, check)) }
  }

  var checks = db.checks.all().to_list()
  checks.retain(((_, check)) => check.applies_to(home_id))
  checks
}

pub fn latest_tick(ticks: [(Text, Tick)], check_id: Str) -> read Tick? {
  from ticks

  claim if result is some(last) {
    last.check_id == check_id and any (_, tick) in ticks { tick == last }
  }

  claim every (_, tick) in ticks {
    if tick.check_id == check_id { result is some(last) and tick.day <= last.day }
  }

  var latest: read Tick? = none
  for (_, tick) in ticks {
    is_later = not (latest is some(found) and found.day >= tick.day)
    if tick.check_id == check_id and is_later { latest = tick }
  }

  latest
}

// Whether `listed` has just the checks that a home needs, as they're saved, with their latest
// ticks.
pub spec fn are_chores(listed: [Chore], db: State, home_id: Str, ticks: [(Text, Tick)]) -> Bool {
  has_all = every id: Text {
    if db.checks.row(id) is some(check) and check.applies_to(home_id) {
      any chore in listed { chore.id == id }
    }
  }

  has_all and every chore in listed {
    db.checks.row(chore.id) is some(check)
      and check.applies_to(home_id)
      and (chore.name, chore.timing, chore.is_never_early)
        == (check.name, check.timing, check.is_never_early)
      and chore.last_done == latest_tick(ticks, chore.id).map(tick => tick.day.day_number())
  }
}

// The checks that a home needs, each with the day of its latest tick.
pub fn chores_at(db: State, home_id: Str, ticks: [(Text, Tick)]) -> List<Chore> {
  claim are_chores(result, db, home_id, ticks)

  checks_for(db, home_id).map(((id, check)) => Chore {
    id,
    name: check.name,
    timing: check.timing,
    is_never_early: check.is_never_early,
    last_done: latest_tick(ticks, id).map(tick => tick.day.day_number()),
  })
}
