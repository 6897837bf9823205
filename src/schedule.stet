// When a check falls due. These are pure functions on days, which are numbered from 1970-01-01.
import time

pub type Day = time.DayNumber

// ## Empty spells

// A house is empty from the day that its family leaves, and occupied on the day that they return.
pub data Spell { leaves: Day, returns: Day? }

pub fn Spell.covers(self, day: Int) -> Bool {
  claim if day < @leaves { not result }
  claim if @returns is some(back) and back <= day { not result }
  claim if @leaves <= day and not (@returns is some(back) and back <= day) { result }

  @leaves <= day and not @is_over(day)
}

pub fn Spell.is_over(self, today: Int) -> Bool { @returns is some(back) and back <= today }

// The day that a check's idle days count from.
pub fn Spell.idle_since(self, last_done: Day?) -> Day {
  claim result >= @leaves and (if last_done is some(done) { result >= done })
  claim result == @leaves or result == last_done

  max(@leaves, last_done else @leaves)
}

// ## The handyman's week

pub type Weekday = monday | tuesday | wednesday | thursday | friday | saturday | sunday

pub fn is_day_off(day: Int, days_off: [Weekday]) -> Bool {
  // Day 4 was Monday, January 5, 1970.
  claim result == any weekday in days_off { (day - 4 - Int(weekday)).floor_mod(7) == 0 }

  days_off.has(Weekday.all[(day + 3).floor_mod(7)])  // Day 0 was a Thursday.
}

// Whether he's off on every day from `first` through `last`.
spec fn is_off_throughout(first: Int, last: Int, days_off: [Weekday]) -> Bool {
  every day in first..=last { is_day_off(day, days_off) }
}

// Whether `day` is his last working day between `since` and a deadline, or is the deadline itself
// and he has none.
spec fn is_last_chance(day: Int, since: Int, deadline: Int, days_off: [Weekday]) -> Bool {
  if is_off_throughout(since + 1, deadline, days_off) { return since < day and day == deadline }
  since < day <= deadline
    and not is_day_off(day, days_off)
    and is_off_throughout(day + 1, deadline, days_off)
}

// The last working day that's after `since` and no later than `limit`, or else `limit` itself.
fn working_day_by(limit: Int, since: Day, days_off: [Weekday]) -> Int {
  require since < limit
  claim is_last_chance(result, since, limit, days_off)

  for day in reverse since + 1..=limit {
    if not is_day_off(day, days_off) { return day }
  }

  limit
}

pub fn first_working_day(start: Int, end: Int, days_off: [Weekday]) -> Int? {
  claim if result is some(found) { start <= found < end and not is_day_off(found, days_off) }
  claim every day in start..(result else end) { is_day_off(day, days_off) }

  for day in start..end {
    if not is_day_off(day, days_off) { return day }
  }

  none
}

// ## Falling due

pub type IdleDays = Int where 1 <= it <= 365, "Enter a number of days from 1 to 365."
pub type LeadDays = Int where 1 <= it <= 14, "Enter a number of days from 1 to 14."

// `wait` is how many idle days a check can wait. With a `lead`, it's wanted within that many days
// before a return, however recently it was done before them.
pub data Timing { wait: IdleDays?, lead: LeadDays? }

pub type Reason = idle | homecoming

pub data Due { day: Int, reason: Reason }

// The three grounds on which NOTES.md has a check fall due on `day`. Its idle days count from
// `since`. These are for the claims alone, and the code never calls them.
spec fn runs_out_by(timing: Timing, spell: Spell, since: Int, off: [Weekday], day: Int) -> Bool {
  wait = timing.wait else return false
  spell.covers(since + wait) and is_last_chance(day, since, since + wait, off)
}

spec fn would_greet_them(
  timing: Timing,
  spell: Spell,
  since: Int,
  off: [Weekday],
  day: Int,
) -> Bool {
  (some(wait), some(back)) = (timing.wait, spell.returns) else return false
  since + wait == back and is_last_chance(day, since, back - 1, off)
}

spec fn is_wanted_for_return(
  timing: Timing,
  spell: Spell,
  since: Int,
  off: [Weekday],
  day: Int,
) -> Bool {
  (some(lead), some(back)) = (timing.lead, spell.returns) else return false
  start = back - lead
  if since >= start or since >= day { return false }
  if is_off_throughout(spell.leaves + 1, back - 1, off) { return false }
  if is_off_throughout(start, back - 1, off) {
    return is_last_chance(day, spell.leaves, start, off)
  }

  start <= day < back and not is_day_off(day, off) and is_off_throughout(start, day - 1, off)
}

// When a check is next needed during a spell, or none if it can wait until the family is home.
pub fn next_due(timing: Timing, spell: Spell, last_done: Day?, days_off: [Weekday]) -> Due? {
  spec since = max(spell.leaves, last_done else spell.leaves)

  claim never panics

  // It falls due on the first day for which there are grounds, and it names them truly.
  claim if result is some(due) {
    match due.reason {
      :idle => runs_out_by(timing, spell, since, days_off, due.day)
      :homecoming => would_greet_them(timing, spell, since, days_off, due.day)
        or is_wanted_for_return(timing, spell, since, days_off, due.day)
    }
  }

  claim every day: Day {
    if runs_out_by(timing, spell, since, days_off, day)
        or would_greet_them(timing, spell, since, days_off, day)
        or is_wanted_for_return(timing, spell, since, days_off, day) {
      result is some(due) and due.day <= day
    }
  }

  // He's never sent while a later working day would do: one before the idle days are over and
  // before the days for the return have begun.
  claim if result is some(due) {
    every later: Day {
      if later > due.day and spell.covers(later) and not is_day_off(later, days_off) {
        (timing.wait is some(wait) and later > since + wait)
          or (timing.lead is some(lead) and spell.returns is some(back) and due.day >= back - lead)
      }
    }
  }

  // Nothing falls due on a day off unless its idle days run out then, or at a return the next day,
  // and he has had no working day since they began.
  claim if result is some(due) and is_day_off(due.day, days_off) {
    timing.wait is some(wait)
      and (since + wait == due.day
        or (since + wait == due.day + 1 and spell.returns == due.day + 1))
      and is_off_throughout(since + 1, due.day, days_off)
  }

  // Whatever falls due does so while the house is empty, and never twice on one day.
  claim if result is some(due) { spell.covers(due.day) and due.day > since }

  // A check falls due by the day that its idle days run out.
  claim if timing.wait is some(wait) and spell.covers(since + wait) {
    result is some(due) and due.day <= since + wait
  }

  // It's exactly then, unless a return or a day off brings it forward.
  claim if timing.wait is some(wait) and timing.lead is none and days_off.is_empty() {
    if spell.covers(since + wait) { result?.day == since + wait }
  }

  // If nothing is left to do, the family finds no check due, unless it was done the day before.
  claim if result is none and timing.wait is some(wait) and spell.returns is some(back) {
    back - since < wait or back - since <= 1
  }

  // A check that's wanted for a return falls due by the first working day of the days before it,
  // unless it has already been done in them.
  claim if timing.lead is some(lead) and spell.returns is some(back) and since < back - lead {
    every day in back - lead..back {
      is_day_off(day, days_off) or (result is some(due) and due.day <= day)
    }
  }

  idle_since = spell.idle_since(last_done)
  routine = routine_due(timing, spell, idle_since, days_off)
  for_return = homecoming_due(timing, spell, idle_since, days_off)
  match (routine, for_return) {
    (some(first), some(second)) => if first.day < second.day { first } else { second }
    (some(only), none) | (none, some(only)) => only
    (none, none) => none
  }
}

fn routine_due(timing: Timing, spell: Spell, since: Day, days_off: [Weekday]) -> Due? {
  runs_out = since + try timing.wait
  if not spell.is_over(runs_out) {
    return Due { day: working_day_by(runs_out, since, days_off), reason: :idle }
  }

  // Nobody should walk in on a check that's due, so one that runs out on their day comes forward.
  eve = runs_out - 1
  if spell.is_over(eve) or eve == since { return none }
  Due { day: working_day_by(eve, since, days_off), reason: :homecoming }
}

fn homecoming_due(timing: Timing, spell: Spell, since: Day, days_off: [Weekday]) -> Due? {
  back = try spell.returns
  wanted_from = back - try timing.lead
  if wanted_from <= since { return none }

  // The day that they leave won't do, since they may not go until the evening.
  if first_working_day(spell.leaves + 1, back, days_off) is none { return none }

  // It only comes forward if he's off on all of the days that it's wanted in.
  day = first_working_day(wanted_from, back, days_off)
    else working_day_by(wanted_from, spell.leaves, days_off)
  if since < day { Due { day, reason: :homecoming } } else { none }
}

// Why a check is needed today, or none if it isn't.
pub fn due_today(
  timing: Timing,
  spell: Spell,
  last_done: Day?,
  days_off: [Weekday],
  today: Day,
) -> Due? {
  claim never panics

  // It's due from the day that `next_due` gives until the family is back, and never before.
  spec next = next_due(timing, spell, last_done, days_off)
  claim result
    == if spell.covers(today) and next is some(due) and due.day <= today { next } else { none }

  // Nothing is due while the house is occupied, or on a day that it has already been done.
  claim if not spell.covers(today) or last_done == today { result is none }

  // In an empty house, a check that has waited as long as it can is never left out.
  claim if spell.covers(today) and timing.wait is some(wait) {
    if today - max(spell.leaves, last_done else spell.leaves) >= wait { result is not none }
  }

  if not spell.covers(today) { return none }
  due = try next_due(timing, spell, last_done, days_off)
  if due.day <= today { due } else { none }
}

// Doing a check later never makes it fall due sooner.
pub proof fn later_is_no_sooner(
  timing: Timing,
  spell: Spell,
  earlier: Day?,
  later: Day?,
  days_off: [Weekday],
) {
  require spell.idle_since(earlier) <= spell.idle_since(later)

  claim if next_due(timing, spell, later, days_off) is some(second) {
    next_due(timing, spell, earlier, days_off) is some(first) and first.day <= second.day
  }
}
