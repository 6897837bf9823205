// When a check falls due. These are pure functions on days, which are numbered from 1970-01-01.
import time

pub type Day = time.DayNumber

// ## Empty spells

// A house is empty from the day that its family leaves, and occupied on the day that they return.
pub data Spell { leaves: Day, returns: Day? }

pub fn Spell.covers(self, day: Int) -> Bool {
  claim if day < @leaves { not result }
  claim if @returns is some(back) and back <= day { not result }
  claim if @leaves <= day and not (@returns is some(back) and back <= day) { result }

  @leaves <= day and not @is_over(day)
}

pub fn Spell.is_over(self, today: Int) -> Bool { @returns is some(back) and back <= today }

// The day that a check's idle days count from.
pub fn Spell.idle_since(self, last_done: Day?) -> Day {
  claim result >= @leaves and (if last_done is some(done) { result >= done })
  claim result == @leaves or result == last_done

  max(@leaves, last_done else @leaves)
}

// ## The handyman's week

pub type Weekday = monday | tuesday | wednesday | thursday | friday | saturday | sunday

pub fn is_day_off(day: Int, days_off: [Weekday]) -> Bool {
  days_off.has(Weekday.all[(day + 3).floor_mod(7)])  // Day 0 was a Thursday.
}

// The last working day that's after `since` and no later than `limit`, or else `limit` itself.
fn working_day_by(limit: Int, since: Day, days_off: [Weekday]) -> Int {
  require since < limit
  claim since < result <= limit
  claim if not is_day_off(limit, days_off) { result == limit }
  claim every day in result + 1..=limit { is_day_off(day, days_off) }

  for day in reverse since + 1..=limit {
    invariant every later in day + 1..=limit { is_day_off(later, days_off) }

    if not is_day_off(day, days_off) { return day }
  }

  limit
}

fn first_working_day(start: Int, end: Int, days_off: [Weekday]) -> Int? {
  claim if result is some(found) { start <= found < end and not is_day_off(found, days_off) }
  claim every day in start..(result else end) { is_day_off(day, days_off) }

  for day in start..end {
    invariant every earlier in start..day { is_day_off(earlier, days_off) }

    if not is_day_off(day, days_off) { return day }
  }

  none
}

// ## Falling due

pub type IdleDays = Int where 1 <= it <= 365, "Enter a number of days from 1 to 365."
pub type LeadDays = Int where 1 <= it <= 14, "Enter a number of days from 1 to 14."

// `wait` is how many idle days a check can wait. With a `lead`, it's wanted within that many days
// before a return, however recently it was done before them.
pub data Timing { wait: IdleDays?, lead: LeadDays? }

pub type Reason = idle | homecoming

pub data Due { day: Int, reason: Reason }

// When a check is next needed during a spell, or none if it can wait until the family is home.
pub fn next_due(timing: Timing, spell: Spell, last_done: Day?, days_off: [Weekday]) -> Due? {
  spec since = max(spell.leaves, last_done else spell.leaves)

  // Whatever falls due does so while the house is empty, and never twice on one day.
  claim if result is some(due) { spell.covers(due.day) and due.day > since }

  // A check falls due by the day that its idle days run out.
  claim if timing.wait is some(wait) and spell.covers(since + wait) {
    result is some(due) and due.day <= since + wait
  }

  // It's exactly then, unless a return or a day off brings it forward.
  claim if timing.wait is some(wait) and timing.lead is none and days_off.is_empty() {
    if spell.covers(since + wait) { result?.day == since + wait }
  }

  // If nothing is left to do, the family finds no check due, unless it was done the day before.
  claim if result is none and timing.wait is some(wait) and spell.returns is some(back) {
    back - since < wait or back - since <= 1
  }

  // A check that's wanted for a return falls due by the first working day of the days before it,
  // unless it has already been done in them.
  claim if timing.lead is some(lead) and spell.returns is some(back) and since < back - lead {
    every day in back - lead..back {
      is_day_off(day, days_off) or (result is some(due) and due.day <= day)
    }
  }

  idle_since = spell.idle_since(last_done)
  routine = routine_due(timing, spell, idle_since, days_off)
  for_return = homecoming_due(timing, spell, idle_since, days_off)
  match (routine, for_return) {
    (some(first), some(second)) => if first.day < second.day { first } else { second }
    (some(only), none) | (none, some(only)) => only
    (none, none) => none
  }
}

fn routine_due(timing: Timing, spell: Spell, since: Day, days_off: [Weekday]) -> Due? {
  runs_out = since + try timing.wait
  if not spell.is_over(runs_out) {
    return Due { day: working_day_by(runs_out, since, days_off), reason: :idle }
  }

  // Nobody should walk in on a check that's due, so one that runs out on their day comes forward.
  eve = runs_out - 1
  if spell.is_over(eve) or eve == since { return none }
  Due { day: working_day_by(eve, since, days_off), reason: :homecoming }
}

fn homecoming_due(timing: Timing, spell: Spell, since: Day, days_off: [Weekday]) -> Due? {
  back = try spell.returns
  wanted_from = back - try timing.lead
  if wanted_from <= since { return none }

  // It only comes forward if he's off on all of the days that it's wanted in.
  day = first_working_day(wanted_from, back, days_off)
    else working_day_by(wanted_from, spell.leaves, days_off)
  if since < day { Due { day, reason: :homecoming } } else { none }
}

// Why a check is needed today, or none if it isn't.
pub fn due_today(
  timing: Timing,
  spell: Spell,
  last_done: Day?,
  days_off: [Weekday],
  today: Day,
) -> Due? {
  // Nothing is due while the house is occupied, or on a day that it has already been done.
  claim if not spell.covers(today) or last_done == today { result is none }

  // In an empty house, a check that has waited as long as it can is never left out.
  claim if spell.covers(today) and timing.wait is some(wait) {
    if today - max(spell.leaves, last_done else spell.leaves) >= wait { result is not none }
  }

  if not spell.covers(today) { return none }
  due = try next_due(timing, spell, last_done, days_off)
  if due.day <= today { due } else { none }
}

// The days from `today` through `last_day` that a check will be needed, if each is done on time.
// One that's already due is put down for today.
pub fn forecast(
  timing: Timing,
  spell: Spell,
  last_done: Day?,
  days_off: [Weekday],
  today: Day,
  last_day: Day,
) -> List<Due> {
  claim every due in result { spell.covers(due.day) and today <= due.day <= last_day }

  var planned = List<Due>(), done = last_done
  loop {
    invariant every due in planned { spell.covers(due.day) and today <= due.day <= last_day }

    next = next_due(timing, spell, done, days_off) else return planned
    day = max(next.day, today)
    if day > last_day or not spell.covers(day) { return planned }
    planned.push(Due { day, reason: next.reason })
    done = day
  }
}
