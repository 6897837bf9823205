// How each check stands at a home that's empty. The rounds and the family's screen both show this.
import time { Date }
import ./entries
import ./entries { Entry }
import ./schedule
import ./schedule { Due, Spell }
import ./state { Check, State, Tick }

pub type Standing = late | due | due_for_return | done | waiting

// `done` is today's tick, and `next` is when it's needed after today, if it is.
pub data Job {
  key check_id: Text,
  name: Text,
  instructions: Text,
  standing: Standing,
  wait: Int?,
  idle_days: Int,
  done: Entry?,
  next: Date?,
}

pub fn Job.is_to_do(self) -> Bool { @standing is :late | :due | :due_for_return }

// The checks that a home needs, with their ids.
pub fn checks_for(db: State, home_id: Str) -> List<(Text, Check)> {
  db.checks.all().to_list().filter(((_, check)) => check.applies_to(home_id))
}

pub fn latest_tick(ticks: Map<Text, Tick>, check_id: Str) -> Tick? {
  var latest: Tick? = none
  for _, tick in ticks {
    is_later = not (latest is some(found) and found.day >= tick.day)
    if tick.check_id == check_id and is_later { latest = tick }
  }

  latest
}

pub fn at_home(
  db: State,
  home_id: Str,
  spell: Spell,
  ticks: Map<Text, Tick>,
  today: Date,
) -> List<Job> {
  checks_for(db, home_id).map(((check_id, check)) => {
    last = latest_tick(ticks, check_id).map(tick => entries.shown(db, home_id, tick))
    job(check_id, check, spell, last, db.calendar.days_off, today)
  })
}

fn job(
  check_id: Str,
  check: Check,
  spell: Spell,
  last: Entry?,
  days_off: [schedule.Weekday],
  today: Date,
) -> Job {
  (last_done, day) = (last.map(entry => entry.day.day_number()), today.day_number())
  due = schedule.due_today(check.timing, spell, last_done, days_off, day)
  next = if due is none {
    schedule.next_due(check.timing, spell, last_done, days_off)
  } else {
    none
  }

  // Today's tick can have a later date, if the time zone has been moved west since.
  done = if last is some(entry) and entry.day >= today { last } else { none }
  idle_days = max(0, day - spell.idle_since(last_done))
  is_late = check.timing.wait is some(wait) and idle_days > wait
  Job {
    check_id,
    name: check.name,
    instructions: check.instructions,
    standing: standing(is_done: done is not none, is_late, due?.reason),
    wait: check.timing.wait.map(wait => wait),
    idle_days,
    done,
    next: next.map(it => Date.from_day_number(it.day)),
  }
}

table standing(is_done: Bool, is_late: Bool, due_for: schedule.Reason?) -> Standing {
  true | _    | _                 => :done
  _    | _    | none              => :waiting
  _    | true | _                 => :late
  _    | _    | some(:homecoming) => :due_for_return
  _    | _    | some(:idle)       => :due
}
