// The lemmas behind the claims of `Timetable.card` and `Timetable.forecast`, and of a home's visit
// days.
part of extras

// ## The next visit

// Doing just what's listed puts the next visit off as far as doing everything would.
proof fn keeps_its_word(timetable: Timetable, chores: [Chore], today: Day, unavoidable: Int?) {
  require not timetable.spell.is_over(today)
  require any chore in chores { timetable.needs(chore, today) or was_done(chore, today) }
  require every chore in chores {
    not is_before(timetable.own_day(timetable.at_best(chore, today)), unavoidable)
  }

  require unavoidable is none or any chore in chores {
    timetable.own_day(timetable.at_best(chore, today)) == unavoidable
  }

  claim timetable.is_next_visit(unavoidable, chores, today)

  prove every chore in chores {
    not is_before(timetable.own_day(timetable.after_card(chore, chores, today)), unavoidable)
  }

  prove every chore in chores {
    not is_before(
      timetable.own_day(timetable.at_best(chore, today)),
      timetable.own_day(timetable.after_card(chore, chores, today)),
    )
  } by {
    schedule.later_is_no_sooner(
      chore.timing,
      timetable.spell,
      timetable.after_card(chore, chores, today).last_done,
      timetable.at_best(chore, today).last_done,
      timetable.days_off,
    )
  }
}

// ## The planned visits

// Whether these are just the visits that he would make from `today` until `end`.
spec fn Timetable.is_plan_until(
  self,
  planned: [PlannedVisit],
  chores: [Chore],
  today: Day,
  end: Int,
) -> Bool {
  are_needed = every visit in planned {
    today <= visit.day < end
      and @needs_any(@kept_to(chores, today, visit.day), visit.day)
      and @is_as_listed(visit, @kept_to(chores, today, visit.day))
  }

  are_needed and every day: Day {
    if today <= day < end and @needs_any(@kept_to(chores, today, day), day) {
      any visit in planned { visit.day == day }
    }
  }
}

// ## No check is missed

// A day's end leaves nothing due.
proof fn nothing_is_left(timetable: Timetable, chores: [Chore], today: Day, day: Day) {
  require today <= day

  claim every chore in timetable.kept_to(chores, today, day + 1) { not timetable.needs(chore, day) }
}

// Whether `now` is the same check as `chore`, and was last done as it was or at one of these
// visits.
spec fn follows(now: Chore, chore: Chore, planned: [PlannedVisit], end: Int) -> Bool {
  now.name == chore.name
    and now.timing == chore.timing
    and (now.last_done == chore.last_done or any visit in planned {
      visit.day < end and now.last_done == visit.day and visit.has(chore)
    })
}

proof fn ticks_are_planned(
  timetable: Timetable,
  planned: [PlannedVisit],
  chores: [Chore],
  today: Day,
  end: Int,
  day: Int,
  at: Int,
) {
  require timetable.is_plan_until(planned, chores, today, end)
    and day <= end
    and 0 <= at < chores.size

  spec now = timetable.kept_to(chores, today, day)
  claim now.size == chores.size and follows(now[at], chores[at], planned, day)

  decreases max(day - today, 0)

  if day > today and Day.of(day - 1) is some(eve) {
    ticks_are_planned(timetable, planned, chores, today, end, eve, at)
    before = timetable.kept_to(chores, today, eve)
    if planned.first_where(visit => visit.day == eve) is some(visit) {
      prove timetable.is_as_listed(visit, before)
      prove now[at] == timetable.after_card(before[at], before, eve)
      prove now[at] == before[at] or visit.has(before[at])
    }
  }
}

proof fn all_in_time(
  timetable: Timetable,
  planned: [PlannedVisit],
  chores: [Chore],
  today: Day,
  end: Int,
) {
  require timetable.is_plan_until(planned, chores, today, end) and Day.of(end - 1) is not none

  claim every chore in chores { timetable.is_in_time(chore, planned, today, end) }

  prove every at in 0..chores.size { timetable.is_in_time(chores[at], planned, today, end) } by {
    prove every day in today..end {
      if chores[at].timing.wait is some(wait)
          and timetable.spell.covers(day)
          and day - timetable.spell.idle_since(chores[at].last_done) >= wait {
        any visit in planned { day - wait < visit.day <= day and visit.has(chores[at]) }
      }
    } by {
      nothing_is_left(timetable, chores, today, day)
      ticks_are_planned(timetable, planned, chores, today, end, day + 1, at)
    }
  }
}

proof fn ready_for_return(
  timetable: Timetable,
  planned: [PlannedVisit],
  chores: [Chore],
  today: Day,
  end: Int,
) {
  require timetable.is_plan_until(planned, chores, today, end)

  claim if timetable.spell.returns is some(back) and today < back <= end {
    every at in 0..chores.size {
      timetable.kept_to(chores, today, back).get(at) is some(now)
        and follows(now, chores[at], planned, back)
    }
  }

  claim if timetable.spell.returns is some(back) and today < back <= end {
    every chore in timetable.kept_to(chores, today, back) { timetable.own_day(chore) is none }
  }

  if timetable.spell.returns is some(back) and today < back <= end {
    nothing_is_left(timetable, chores, today, back - 1)
    prove every at in 0..chores.size {
      timetable.kept_to(chores, today, back).get(at) is some(now)
        and follows(now, chores[at], planned, back)
    } by {
      ticks_are_planned(timetable, planned, chores, today, end, back, at)
    }
  }
}

// ## No trip is added
//
// Compare a handyman who does the extras with one who doesn't. After any visit of the first, the
// second is needed again no later than he is. So whenever they've made as many visits as each
// other, the first doesn't go without the second.

spec fn Timetable.visit_count(self, chores: [Chore], today: Day, end: Int) -> Int {
  decreases max(end - today, 0)

  if end <= today { return 0 }
  day = Day.of(end - 1) else return 0
  @visit_count(chores, today, day)
    + if @needs_any(@kept_to(chores, today, day), day) { 1 } else { 0 }
}

// Whether these are the same checks, and differ only in when unmarked ones were done before `day`.
spec fn are_in_step(eager: [Chore], plain: [Chore], day: Int) -> Bool {
  eager.size == plain.size and every at in 0..eager.size {
    (a, b) = (eager[at], plain[at])
    a.timing == b.timing
      and a.is_never_early == b.is_never_early
      and (a.last_done == b.last_done
        or not (a.is_never_early
          or (a.last_done else day - 1) >= day
          or (b.last_done else day - 1) >= day))
  }
}

// Whether one of `plain` falls due no later than any of `eager`.
spec fn Timetable.is_ahead(self, eager: [Chore], plain: [Chore]) -> Bool {
  every chore in eager {
    if @own_day(chore) is some(day) {
      any other in plain { @own_day(other) is some(sooner) and sooner <= day }
    }
  }
}

proof fn visit_gets_ahead(timetable: Timetable, eager: [Chore], plain: [Chore], day: Day) {
  require timetable.needs_any(eager, day) and are_in_step(eager, plain, day)

  spec next_eager = eager.map(chore => timetable.after_card(chore, eager, day))
  spec next_plain =
    plain.map(chore => if timetable.needs(chore, day) { ticked(chore, day) } else { chore })
  claim timetable.is_ahead(next_eager, next_plain) and are_in_step(next_eager, next_plain, day + 1)

  best = eager.map(chore => timetable.at_best(chore, day))
  prove timetable.is_ahead(next_eager, best)
  prove every at in 0..eager.size {
    if timetable.own_day(best[at]) is some(later) {
      timetable.own_day(next_plain[at]) is some(sooner) and sooner <= later
    }
  } by {
    schedule.later_is_no_sooner(
      best[at].timing,
      timetable.spell,
      next_plain[at].last_done,
      best[at].last_done,
      timetable.days_off,
    )
  }
}

proof fn stays_ahead(timetable: Timetable, chores: [Chore], today: Day, end: Int) {
  spec eager = timetable.kept_to(chores, today, end)
  spec plain = timetable.without_extras(chores, today, end)
  spec saved =
    timetable.visits_without_extras(chores, today, end) - timetable.visit_count(chores, today, end)
  claim are_in_step(eager, plain, end)
  claim saved > 0 or (saved == 0 and timetable.is_ahead(eager, plain))

  decreases max(end - today, 0)

  if end > today and Day.of(end - 1) is some(day) {
    stays_ahead(timetable, chores, today, day)
    before = timetable.kept_to(chores, today, day)
    if timetable.needs_any(before, day) {
      visit_gets_ahead(timetable, before, timetable.without_extras(chores, today, day), day)
    }
  }
}

// ## Two accounts of one absence

// Whether a check falls due on the same day by both accounts, now and whenever it's next done.
pub spec fn Timetable.is_alike(self, chore: Chore, other: Timetable, twin: Chore) -> Bool {
  chore.is_never_early == twin.is_never_early
    and @own_day(chore) == other.own_day(twin)
    and every day: Day {
      day <= @spell.leaves or @own_day(ticked(chore, day)) == other.own_day(ticked(twin, day))
    }
}

pub spec fn Timetable.are_alike(self, chores: [Chore], other: Timetable, twins: [Chore]) -> Bool {
  @spell.returns == other.spell.returns
    and chores.size == twins.size
    and every at in 0..chores.size { @is_alike(chores[at], other, twins[at]) }
}

proof fn same_card(one: Timetable, chores: [Chore], other: Timetable, twins: [Chore], day: Day) {
  require one.are_alike(chores, other, twins) and one.needs_any(chores, day)

  claim one.are_alike(
    chores.map(chore => one.after_card(chore, chores, day)),
    other,
    twins.map(twin => other.after_card(twin, twins, day)),
  )

  prove day > one.spell.leaves
  prove every at in 0..chores.size { one.needs(chores[at], day) == other.needs(twins[at], day) }
  prove other.needs_any(twins, day)
  prove every at in 0..chores.size {
    one.own_day(one.at_best(chores[at], day)) == other.own_day(other.at_best(twins[at], day))
  }

  prove every at in 0..chores.size {
    one.is_extra(chores[at], chores, day) == other.is_extra(twins[at], twins, day)
  }

  prove every at in 0..chores.size {
    one.is_alike(
      one.after_card(chores[at], chores, day),
      other,
      other.after_card(twins[at], twins, day),
    )
  }
}

proof fn stay_alike(
  one: Timetable,
  chores: [Chore],
  other: Timetable,
  twins: [Chore],
  today: Day,
  day: Day,
) {
  require one.are_alike(chores, other, twins)

  claim one.are_alike(one.kept_to(chores, today, day), other, other.kept_to(twins, today, day))

  decreases max(day - today, 0)

  if day > today and Day.of(day - 1) is some(eve) {
    stay_alike(one, chores, other, twins, today, eve)
    (before, twins_before) = (one.kept_to(chores, today, eve), other.kept_to(twins, today, eve))
    same_needs(one, before, other, twins_before, eve)
    if one.needs_any(before, eve) { same_card(one, before, other, twins_before, eve) }
  }
}

proof fn same_needs(one: Timetable, chores: [Chore], other: Timetable, twins: [Chore], day: Day) {
  require one.are_alike(chores, other, twins)

  claim one.needs_any(chores, day) == other.needs_any(twins, day)

  prove every at in 0..chores.size { one.needs(chores[at], day) == other.needs(twins[at], day) }
}

pub proof fn same_visits(
  one: Timetable,
  chores: [Chore],
  other: Timetable,
  twins: [Chore],
  today: Day,
  day: Day,
) {
  require one.are_alike(chores, other, twins)

  claim one.has_visit(chores, today, day) == other.has_visit(twins, today, day)

  stay_alike(one, chores, other, twins, today, day)
  same_needs(one, one.kept_to(chores, today, day), other, other.kept_to(twins, today, day), day)
}
