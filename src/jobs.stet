// How each check stands at a home that's empty. The rounds and the family's screen both show this.
import time { Date }
import server/backend { User }
import ./access
import ./entries
import ./entries { Entry }
import ./extras { Chore }
import ./schedule
import ./schedule { Due, Spell }
import ./state { Check, State, Tick }

pub type Standing = late | due | due_for_return | done | waiting

// `done` is today's tick, and `next` is when it's needed after today, if it is.
pub data Job {
  key check_id: Text,
  name: Text,
  instructions: Text,
  standing: Standing,
  wait: Int?,
  idle_days: Int,
  done: Entry?,
  next: Date?,
}

pub fn Job.is_to_do(self) -> Bool { @standing is :late | :due | :due_for_return }

// The checks that a home needs, with their ids.
pub fn checks_for(db: State, home_id: Str) -> List<(Text, Check)> {
  claim every (id, check) in result { db.checks.row(id) == check and check.applies_to(home_id) }
  claim every id: Text {
    if db.checks.row(id) is some(check) and check.applies_to(home_id) { result.has((id, check)) }
  }

  db.checks.all().to_list().filter(((_, check)) => check.applies_to(home_id))
}

pub fn latest_tick(ticks: [(Text, Tick)], check_id: Str) -> Tick? {
  claim if result is some(last) {
    last.check_id == check_id and any (_, tick) in ticks { tick == last }
  }

  claim every (_, tick) in ticks {
    if tick.check_id == check_id { result is some(last) and tick.day <= last.day }
  }

  var latest: Tick? = none
  for (_, tick) in ticks {
    is_later = not (latest is some(found) and found.day >= tick.day)
    if tick.check_id == check_id and is_later { latest = tick }
  }

  latest
}

// Whether `listed` has just the checks that a home needs, as they're saved, with their latest
// ticks.
pub spec fn are_chores(listed: [Chore], db: State, home_id: Str, ticks: [(Text, Tick)]) -> Bool {
  has_all = every id: Text {
    if db.checks.row(id) is some(check) and check.applies_to(home_id) {
      any chore in listed { chore.id == id }
    }
  }

  has_all and every chore in listed {
    db.checks.row(chore.id) is some(check)
      and check.applies_to(home_id)
      and (chore.name, chore.timing, chore.is_never_early)
        == (check.name, check.timing, check.is_never_early)
      and chore.last_done == latest_tick(ticks, chore.id).map(tick => tick.day.day_number())
  }
}

// The checks that a home needs, each with the day of its latest tick.
pub fn chores_at(db: State, home_id: Str, ticks: [(Text, Tick)]) -> List<Chore> {
  claim are_chores(result, db, home_id, ticks)

  checks_for(db, home_id).map(((id, check)) => Chore {
    id,
    name: check.name,
    timing: check.timing,
    is_never_early: check.is_never_early,
    last_done: latest_tick(ticks, id).map(tick => tick.day.day_number()),
  })
}

// Whether the schedule wants a check done today, counting from the latest of these ticks.
pub spec fn is_due(
  db: State,
  check_id: Str,
  spell: Spell,
  ticks: [(Text, Tick)],
  today: Date,
) -> Bool {
  check = db.checks.row(check_id) else return false
  last_done = latest_tick(ticks, check_id).map(tick => tick.day.day_number())
  schedule.due_today(check.timing, spell, last_done, db.calendar.days_off, today.day_number())
    is not none
}

// Whether `listed` has the checks that this home needs, and says to do just those that are due.
pub spec fn are_right(
  listed: [Job],
  db: State,
  home_id: Str,
  spell: Spell,
  ticks: [(Text, Tick)],
  today: Date,
) -> Bool {
  has_all = every id: Text {
    if db.checks.row(id) is some(check) and check.applies_to(home_id) {
      any job in listed { job.check_id == id }
    }
  }

  has_all and every job in listed {
    db.checks.row(job.check_id) is some(check)
      and check.applies_to(home_id)
      and job.name == check.name
      and (job.standing is :late | :due | :due_for_return)
        == is_due(db, job.check_id, spell, ticks, today)
  }
}

pub fn at_home(
  db: State,
  user: User,
  home_id: Str,
  spell: Spell,
  ticks: [(Text, Tick)],
  today: Date,
) -> List<Job> {
  claim are_right(result, db, home_id, spell, ticks, today)

  checks_for(db, home_id).map(((check_id, check)) => {
    last = latest_tick(ticks, check_id).map(tick => entries.shown(db, home_id, tick))
    job(user, check_id, check, spell, last, db.calendar.days_off, today)
  })
}

fn job(
  user: User,
  check_id: Str,
  check: Check,
  spell: Spell,
  last: Entry?,
  days_off: [schedule.Weekday],
  today: Date,
) -> Job {
  spec last_day = last.map(entry => entry.day.day_number())
  claim result.check_id == check_id and result.name == check.name
  claim result.is_to_do()
    == (schedule.due_today(check.timing, spell, last_day, days_off, today.day_number()) is not none)

  (last_done, day) = (last.map(entry => entry.day.day_number()), today.day_number())
  due = schedule.due_today(check.timing, spell, last_done, days_off, day)
  next = if due is none {
    schedule.next_due(check.timing, spell, last_done, days_off)
  } else {
    none
  }

  // Today's tick can have a later date, if the time zone has been moved west since.
  done = if last is some(entry) and entry.day >= today { last } else { none }
  idle_days = max(0, day - spell.idle_since(last_done))
  is_late = check.timing.wait is some(wait) and idle_days > wait
  Job {
    check_id,
    name: check.name,
    instructions: access.instructions(user, check),
    standing: standing(is_done: done is not none, is_late, due?.reason),
    wait: check.timing.wait.map(wait => wait),
    idle_days,
    done,
    next: next.map(it => Date.from_day_number(it.day)),
  }
}

table standing(is_done: Bool, is_late: Bool, due_for: schedule.Reason?) -> Standing {
  true | _    | _                 => :done
  _    | _    | none              => :waiting
  _    | true | _                 => :late
  _    | _    | some(:homecoming) => :due_for_return
  _    | _    | some(:idle)       => :due
}
