// How each check stands at a home that's empty. The rounds and the family's screen both show this.
import time { Date }
import server/backend { User }
import ./access
import ./entries
import ./entries { Entry }
import ./extras { Chore, Timetable }
import ./schedule
import ./state { State }
import ./upkeep { Upkeep, are_chores, latest_tick }

pub type Standing = late | due | due_for_return | done | waiting

// `done` is today's tick, and `next` is when it's needed after today, if it is.
pub data Job {
  key check_id: Text,
  name: Text,
  instructions: Text,
  standing: Standing,
  wait: Int?,
  idle_days: Int,
  done: Entry?,
  next: Date?,
}

pub fn Job.is_to_do(self) -> Bool { @standing is :late | :due | :due_for_return }

// Whether the schedule wants a check done today, counting from its latest tick.
pub spec fn is_due(db: State, upkeep: Upkeep, check_id: Str, today: Date) -> Bool {
  check = db.checks.row(check_id) else return false
  last_done = latest_tick(upkeep.ticks, check_id).map(tick => tick.day.day_number())
  Timetable { spell, days_off } = upkeep.timetable
  schedule.due_today(check.timing, spell, last_done, days_off, today.day_number()) is not none
}

// Whether `listed` has the checks that this home needs, and says to do just those that are due.
pub spec fn are_right(listed: [Job], db: State, upkeep: Upkeep, today: Date) -> Bool {
  has_all = every id: Text {
    if db.checks.row(id) is some(check) and check.applies_to(upkeep.home_id) {
      any job in listed { job.check_id == id }
    }
  }

  has_all and every job in listed {
    db.checks.row(job.check_id) is some(check)
      and check.applies_to(upkeep.home_id)
      and job.name == check.name
      and (job.standing is :late | :due | :due_for_return)
        == is_due(db, upkeep, job.check_id, today)
  }
}

pub fn at_home(db: State, user: User, upkeep: Upkeep, today: Date) -> List<Job> {
  claim if are_chores(upkeep.chores, db, upkeep.home_id, upkeep.ticks) {
    are_right(result, db, upkeep, today)
  }

  upkeep.chores.map(chore => job(db, user, upkeep, chore, today))
}

fn job(db: State, user: User, upkeep: Upkeep, chore: Chore, today: Date) -> Job {
  claim result.check_id == chore.id and result.name == chore.name
  claim result.is_to_do() == upkeep.timetable.needs(chore, today.day_number())

  Timetable { spell, days_off } = upkeep.timetable
  (timing, last_done, day) = (chore.timing, chore.last_done, today.day_number())
  due = schedule.due_today(timing, spell, last_done, days_off, day)
  next = if due is none { schedule.next_due(timing, spell, last_done, days_off) } else { none }
  done = if chore.is_done(day) { latest_tick(upkeep.ticks, chore.id) } else { none }
  idle_days = max(0, day - spell.idle_since(last_done))
  is_late = timing.wait is some(wait) and idle_days > wait
  check = db.checks.get(chore.id) else panic("each chore is a check that's saved")
  Job {
    check_id: chore.id,
    name: chore.name,
    instructions: access.instructions(user, check),
    standing: standing(is_done: chore.is_done(day), is_late, due?.reason),
    wait: timing.wait.map(wait => wait),
    idle_days,
    done: done.map(tick => entries.shown(db, upkeep.home_id, tick)),
    next: next.map(it => Date.from_day_number(it.day)),
  }
}

table standing(is_done: Bool, is_late: Bool, due_for: schedule.Reason?) -> Standing {
  true | _    | _                 => :done
  _    | _    | none              => :waiting
  _    | true | _                 => :late
  _    | _    | some(:homecoming) => :due_for_return
  _    | _    | some(:idle)       => :due
}
