// Why the days that are forecast from what a family may see are the handyman's too.
part of visit_days

// Whether `real` is the same check as `seen`, but for a hidden tick where none can be seen.
spec fn hides_a_tick(seen: Chore, real: Chore, hidden_until: Int) -> Bool {
  seen.timing == real.timing
    and seen.is_never_early == real.is_never_early
    and (seen.last_done == real.last_done
      or (seen.last_done is none and real.last_done is some(day) and day <= hidden_until))
}

proof fn unmoved_is_alike(
  one: Timetable,
  seen: Chore,
  other: Timetable,
  real: Chore,
  hidden_until: Int,
) {
  require one.days_off == other.days_off and one.spell.returns == other.spell.returns
  require other.spell.leaves <= one.spell.leaves <= hidden_until
  require hides_a_tick(seen, real, hidden_until) and is_unmoved(seen, one, hidden_until)

  claim one.is_alike(seen, other, real)
}

// Whether a home's ticks and checks can be read. The store panics if there are too many for memory.
pub spec fn can_read(db: State, user: User, home_id: Str) -> Bool {
  access.ticks(db, user, home_id) returns _
    and chores_at(db, home_id, access.ticks(db, user, home_id)) returns _
}

// The handyman's latest tick for a check is the family's, unless they can see none.
proof fn latest_is_seen(db: State, user: User, handyman: User, home_id: Str, check_id: Str) {
  require handyman.role == Role.handyman.rank() and hides_only_the_past(db, user, home_id)
  require can_read(db, user, home_id) and can_read(db, handyman, home_id)

  spec seen_ticks = access.ticks(db, user, home_id)
  spec real_ticks = access.ticks(db, handyman, home_id)
  spec seen = latest_tick(seen_ticks, check_id)
  spec real = latest_tick(real_ticks, check_id)
  claim seen?.day == real?.day
    or (seen is none
      and real is some(hidden)
      and access.hiding_handover(db, user, home_id) is some(handover)
      and hidden.day.day_number() <= handover.hidden_until())

  prove every entry in seen_ticks { real_ticks.has(entry) }
}

proof fn known_is_alike(db: State, user: User, handyman: User, home_id: Str, plan: Plan) {
  require handyman.role == Role.handyman.rank() and hides_only_the_past(db, user, home_id)
  require is_known(db, user, home_id, plan)
  require can_read(db, user, home_id) and can_read(db, handyman, home_id)

  spec theirs = as_seen_by(db, user, home_id, plan)
  spec his = as_seen_by(db, handyman, home_id, plan)
  spec one = theirs.timetable
  spec seen = theirs.chores
  spec other = his.timetable
  spec real = his.chores
  claim one.are_alike(seen, other, real)

  prove seen.size == real.size
  prove every at in 0..seen.size { seen[at].id == real[at].id }
  prove every at in 0..seen.size {
    seen[at] == real[at]
      or (access.hiding_handover(db, user, home_id) is some(handover)
        and hides_a_tick(seen[at], real[at], handover.hidden_until()))
  } by {
    latest_is_seen(db, user, handyman, home_id, seen[at].id)
  }

  if access.hiding_handover(db, user, home_id) is some(handover) {
    hidden_until = handover.hidden_until()
    prove every at in 0..seen.size { hides_a_tick(seen[at], real[at], hidden_until) }
    if plan.leaves > handover.day and one.spell.leaves >= hidden_until {
      prove one == other
    } else {
      prove every at in 0..seen.size { one.is_alike(seen[at], other, real[at]) } by {
        unmoved_is_alike(one, seen[at], other, real[at], hidden_until)
      }
    }
  } else {
    prove one == other
  }
}

pub proof fn are_the_handymans(
  db: State,
  user: User,
  handyman: User,
  home_id: Str,
  today: Date,
  day: Day,
) {
  require handyman.role == Role.handyman.rank() and hides_only_the_past(db, user, home_id)
  require at_home(db, user, home_id, today) returns some(_)
  require can_read(db, user, home_id) and can_read(db, handyman, home_id)

  spec first = today.day_number()
  claim planner.is_planned(db, user, home_id, first, day)
    == planner.is_planned(db, handyman, home_id, first, day)

  household = db.household_at(home_id) else return
  prove every absence in household.absences {
    if planner.touches_four_weeks(absence.plan, first) {
      is_known(db, user, home_id, absence.plan) returns _
        and is_known(db, user, home_id, absence.plan)
    }
  }

  prove every absence in household.absences {
    if is_known(db, user, home_id, absence.plan) returns true {
      theirs = as_seen_by(db, user, home_id, absence.plan)
      his = as_seen_by(db, handyman, home_id, absence.plan)
      theirs.timetable.has_visit(theirs.chores, first, day)
        == his.timetable.has_visit(his.chores, first, day)
    }
  } by {
    if is_known(db, user, home_id, absence.plan) returns true {
      known_is_alike(db, user, handyman, home_id, absence.plan)
      theirs = as_seen_by(db, user, home_id, absence.plan)
      his = as_seen_by(db, handyman, home_id, absence.plan)
      extras.same_visits(theirs.timetable, theirs.chores, his.timetable, his.chores, first, day)
    }
  }
}
