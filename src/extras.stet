// What else to do at a visit, so as to save a trip. These are pure functions, which leave it to
// schedule.stet to say when a check falls due.
part proofs/extras

import ./schedule
import ./schedule { Day, Spell, Timing, Weekday }

// One check at one home.
pub data Chore { id: Text, name: Text, timing: Timing, is_never_early: Bool, last_done: Day? }

// A tick can have a later date than today's, if the time zone has been moved west since.
pub fn Chore.is_done(self, today: Day) -> Bool { @last_done is some(day) and day >= today }

// What all of a home's checks go by during one absence.
pub data Timetable { spell: Spell, days_off: List<Weekday> }

fn Timetable.falls_due(self, timing: Timing, last_done: Day?) -> Int? {
  schedule.next_due(timing, @spell, last_done, @days_off)?.day
}

fn Timetable.is_due(self, chore: Chore, today: Day) -> Bool {
  schedule.due_today(chore.timing, @spell, chore.last_done, @days_off, today) is not none
}

// ## The rule, as NOTES.md gives it

// These are for the claims alone, and go straight to the schedule.
pub spec fn Timetable.needs(self, chore: Chore, day: Day) -> Bool {
  schedule.due_today(chore.timing, @spell, chore.last_done, @days_off, day) is not none
}

spec fn Timetable.own_day(self, chore: Chore) -> Int? {
  schedule.next_due(chore.timing, @spell, chore.last_done, @days_off)?.day
}

spec fn was_done(chore: Chore, today: Day) -> Bool { chore.last_done is some(day) and day >= today }

spec fn ticked(chore: Chore, today: Day) -> Chore {
  if was_done(chore, today) { chore } else { Chore { ..chore, last_done: today } }
}

// A check as it would stand if he did all that he may today.
spec fn Timetable.at_best(self, chore: Chore, today: Day) -> Chore {
  if chore.is_never_early and not @needs(chore, today) { chore } else { ticked(chore, today) }
}

pub spec fn Timetable.is_extra(self, chore: Chore, chores: [Chore], today: Day) -> Bool {
  opaque

  day = @own_day(chore) else return false
  (any other in chores { @needs(other, today) or was_done(other, today) })
    and not (chore.is_never_early or @needs(chore, today) or was_done(chore, today))
    and every other in chores {
      not (@own_day(@at_best(other, today)) is some(next) and next <= day)
    }
}

// A check as it stands once he has done all that's listed.
spec fn Timetable.after_card(self, chore: Chore, chores: [Chore], today: Day) -> Chore {
  if @needs(chore, today) or @is_extra(chore, chores, today) { ticked(chore, today) } else { chore }
}

// Whether he's next needed on just that day once he has done all that's listed, or never if it's
// none.
pub spec fn Timetable.is_next_visit(self, next: Int?, chores: [Chore], today: Day) -> Bool {
  opaque

  is_quiet_until_then = every chore in chores {
    every day: Day {
      not @needs(@after_card(chore, chores, today), day) or (next is some(first) and first <= day)
    }
  }

  is_quiet_until_then
    and if next is some(first) {
      first > today and any chore in chores { @own_day(@after_card(chore, chores, today)) == first }
    }
}

// ## Today's card

// Whether `day` comes first. None stands for a day that never comes.
fn is_before(day: Int?, other: Int?) -> Bool {
  day is some(first) and not (other is some(second) and second <= first)
}

// The first day on which anything falls due, as the checks stand.
fn Timetable.first_due(self, chores: [Chore]) -> Int? {
  claim every chore in chores { not is_before(@own_day(chore), result) }
  claim result is none or any chore in chores { @own_day(chore) == result }

  chores.filter_map(chore => @falls_due(chore.timing, chore.last_done)).min()
}

// The visit that he can't avoid however much he does today, or none if he needn't come again.
fn Timetable.unavoidable_visit(self, chores: [Chore], today: Day) -> Int? {
  claim every chore in chores { not is_before(@own_day(@at_best(chore, today)), result) }
  claim result is none or any chore in chores { @own_day(@at_best(chore, today)) == result }

  days = chores.filter_map(chore => {
    is_left = chore.is_done(today) or (chore.is_never_early and not @is_due(chore, today))
    @falls_due(chore.timing, if is_left { chore.last_done } else { today })
  })

  days.min()
}

fn Timetable.saves_a_trip(self, chore: Chore, today: Day, unavoidable: Int?) -> Bool {
  not chore.is_never_early
    and not @is_due(chore, today)
    and not chore.is_done(today)
    and is_before(@falls_due(chore.timing, chore.last_done), unavoidable)
}

// What's left to do at a home today. `next_visit` is when he's needed again if he does it all.
pub data Card { due: List<Chore>, extras: List<Chore>, next_visit: Int? }

pub fn Timetable.card(self, chores: [Chore], today: Day) -> Card {
  require not @spell.is_over(today)
  claim result.due == chores.filter(chore => @needs(chore, today))
  claim result.extras == chores.filter(chore => @is_extra(chore, chores, today))
  claim @is_next_visit(result.next_visit, chores, today)

  has_visit = chores.any(chore => @is_due(chore, today) or chore.is_done(today))
  unavoidable = @unavoidable_visit(chores, today)
  prove every chore in chores {
    (has_visit and @saves_a_trip(chore, today, unavoidable)) == @is_extra(chore, chores, today)
  }

  proof if has_visit { keeps_its_word(self, chores, today, unavoidable) }
  Card {
    due: chores.filter(chore => @is_due(chore, today)),
    extras: chores.filter(chore => has_visit and @saves_a_trip(chore, today, unavoidable)),
    next_visit: if has_visit { unavoidable } else { @first_due(chores) },
  }
}

// Ticking off one listed check adds or drops no other.
pub proof fn card_holds_still(
  timetable: Timetable,
  before: [Chore],
  after: [Chore],
  at: Int,
  today: Day,
) {
  require 0 <= at < before.size and after.size == before.size
  require timetable.needs(before[at], today) or timetable.is_extra(before[at], before, today)
  require every i, chore in before {
    after[i] == if i == at { ticked(chore, today) } else { chore }
  }

  claim every i, chore in before {
    timetable.is_extra(after[i], after, today)
      == (i != at and timetable.is_extra(chore, before, today))
  }
}

// ## Looking ahead

// The names of the checks that he does on a day.
pub data PlannedVisit { day: Day, due: List<Text>, extras: List<Text> }

spec fn PlannedVisit.has(self, chore: Chore) -> Bool {
  @due.has(chore.name) or @extras.has(chore.name)
}

spec fn Timetable.needs_any(self, chores: [Chore], day: Day) -> Bool {
  any chore in chores { @needs(chore, day) }
}

// Whether a visit has just what that day's card would list.
spec fn Timetable.is_as_listed(self, visit: PlannedVisit, chores: [Chore]) -> Bool {
  visit.due == chores.filter(chore => @needs(chore, visit.day)).map(chore => chore.name)
    and visit.extras
      == chores.filter(chore => @is_extra(chore, chores, visit.day)).map(chore => chore.name)
}

// The checks on the morning of `day`, if since `today` he has done all that was listed whenever
// something was due.
spec fn Timetable.kept_to(self, chores: [Chore], today: Day, day: Int) -> [Chore] {
  decreases max(day - today, 0)

  if day <= today { return chores }
  eve = Day.of(day - 1) else return chores
  before = @kept_to(chores, today, eve)
  if @needs_any(before, eve) {
    before.map(chore => @after_card(chore, before, eve))
  } else {
    before
  }
}

// Whether he comes on `day`, if he keeps to that.
pub spec fn Timetable.has_visit(self, chores: [Chore], today: Day, day: Day) -> Bool {
  opaque

  claim if result { @spell.covers(day) }

  @needs_any(@kept_to(chores, today, day), day)
}

// The checks on the morning of `day`, if he had only ever done what was due.
spec fn Timetable.without_extras(self, chores: [Chore], today: Day, day: Int) -> [Chore] {
  decreases max(day - today, 0)

  if day <= today { return chores }
  eve = Day.of(day - 1) else return chores
  @without_extras(chores, today, eve)
    .map(chore => if @needs(chore, eve) { ticked(chore, eve) } else { chore })
}

// On how many days before `end` he would then be needed.
spec fn Timetable.visits_without_extras(self, chores: [Chore], today: Day, end: Int) -> Int {
  decreases max(end - today, 0)

  if end <= today { return 0 }
  day = Day.of(end - 1) else return 0
  is_needed = @needs_any(@without_extras(chores, today, day), day)
  @visits_without_extras(chores, today, day) + if is_needed { 1 } else { 0 }
}

// Whether no day from `today` until `end` closes with this check having waited as long as it can.
spec fn Timetable.is_in_time(
  self,
  chore: Chore,
  planned: [PlannedVisit],
  today: Day,
  end: Int,
) -> Bool {
  wait = chore.timing.wait else return true
  every day in today..end {
    if @spell.covers(day) and day - @spell.idle_since(chore.last_done) >= wait {
      any visit in planned { day - wait < visit.day <= day and visit.has(chore) }
    }
  }
}

// The visits from `today` through `last_day`, if he does all that's listed on each day that
// something is due. A check that's already due is put down for today.
pub fn Timetable.forecast(self, chores: [Chore], today: Day, last_day: Day) -> List<PlannedVisit> {
  // There's one visit on each day that something is due, with what its card lists, and no other.
  claim result.strictly_sorted((a, b) => a.day < b.day)
  claim every visit in result {
    today <= visit.day <= last_day
      and @spell.covers(visit.day)
      and @needs_any(@kept_to(chores, today, visit.day), visit.day)
      and @is_as_listed(visit, @kept_to(chores, today, visit.day))
  }

  claim every day in today..=last_day {
    if @needs_any(@kept_to(chores, today, day), day) {
      any visit in result { visit.day == day }
    }
  }

  // If he keeps to it, no check waits longer than it can.
  claim every chore in chores { @is_in_time(chore, result, today, last_day + 1) }

  // Nothing is left to do at a return, on any of the schedule's grounds.
  claim if @spell.returns is some(back) and today < back <= last_day + 1 {
    every chore in @kept_to(chores, today, back) { @own_day(chore) is none }
  }

  // If he works on one of the days that a check is wanted in for a return, and that's still to
  // come, it's planned for one of those days.
  claim if @spell.returns is some(back) and today < back <= last_day + 1 {
    every chore in chores {
      if chore.timing.lead is some(lead)
          and @spell.idle_since(chore.last_done) < back - lead
          and any day in back - lead..back { not schedule.is_day_off(day, @days_off) } {
        any visit in result { back - lead <= visit.day and visit.has(chore) }
      }
    }
  }

  // The extras never cost him a trip.
  claim result.size <= @visits_without_extras(chores, today, last_day + 1)

  var planned = List<PlannedVisit>(), standing: List<Chore> = chores
  for day in today..last_day + 1 {
    invariant standing == @kept_to(chores, today, day)
    invariant planned.size == @visit_count(chores, today, day)
    invariant planned.strictly_sorted((a, b) => a.day < b.day)
    invariant @is_plan_until(planned, chores, today, day)

    if standing.any(chore => @is_due(chore, day)) { planned.push(@visit(edit standing, day)) }
  }

  proof {
    stays_ahead(self, chores, today, last_day + 1)
    all_in_time(self, planned, chores, today, last_day + 1)
    ready_for_return(self, planned, chores, today, last_day + 1)
  }

  planned
}

// Does all that's listed on a day that something is due.
fn Timetable.visit(self, edit chores: List<Chore>, day: Day) -> PlannedVisit {
  proved require @needs_any(chores, day)
  claim result.day == day and @is_as_listed(result, old chores)
  claim chores == (old chores).map(chore => @after_card(chore, old chores, day))

  unavoidable = @unavoidable_visit(chores, day)
  prove every chore in chores {
    @saves_a_trip(chore, day, unavoidable) == @is_extra(chore, chores, day)
  }

  made = PlannedVisit {
    day,
    due: chores.filter(chore => @is_due(chore, day)).map(chore => chore.name),
    extras: chores.filter(chore => @saves_a_trip(chore, day, unavoidable)).map(chore => chore.name),
  }

  for edit chore in chores {
    if @is_due(chore, day) or @saves_a_trip(chore, day, unavoidable) { chore.last_done = day }
  }

  made
}
