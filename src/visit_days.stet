// The days on which the handyman is coming to one home, for its own screen.
part proofs/visit_days

import time { Date }
import server/backend { User }
import ./access
import ./extras
import ./extras { Chore, Timetable }
import ./household { Plan }
import ./planner
import ./roles { Role }
import ./schedule
import ./schedule { Day }
import ./state { State, peek }
import ./upkeep { Upkeep, as_seen_by, chores_at, latest_tick }

// Whether these are just the days that are forecast from what `user` may see, soonest first and
// each once, and the home is empty on all of them.
pub spec fn are_planned(listed: [Date], db: State, user: User, home_id: Str, today: Date) -> Bool {
  household = db.household_at(home_id) else return false
  listed.strictly_sorted((a, b) => a < b)
    and (every day in listed { household.absence_on(day.day_number()) is not none })
    and every day: Date {
      listed.has(day) == planner.is_planned(db, user, home_id, today.day_number(), day.day_number())
    }
}

// Whether all that's hidden from `user` at a home comes before its handover: the day that the house
// emptied, and ticks that are no later than any they can see for the same check.
pub spec fn hides_only_the_past(db: State, user: User, home_id: Str) -> Bool {
  emptied_before = if db.handovers.row(home_id) is some(handover) {
    peek(handover.empty_since) is some(day) and day <= handover.day
  }

  emptied_before and every id: Text {
    if db.ticks.row((home_id, id)) is some(stored)
        and peek(stored) is some(hidden)
        and access.is_hidden(db, user, stored.owner) {
      db.handovers.row(home_id) is some(handover)
        and hidden.day.day_number() <= handover.hidden_until()
        and every other: Text {
          if access.readable_tick(db, user, (home_id, other)) is some(seen) {
            seen.check_id != hidden.check_id or hidden.day <= seen.day
          }
        }
    }
  }
}

// Whether each absence that's running or to come begins after any handover, and any hidden tick.
pub spec fn is_clear_of_handover(db: State, home_id: Str, today: Date) -> Bool {
  handover = db.handovers.row(home_id) else return true
  household = db.household_at(home_id) else return true
  every absence in household.absences {
    spell = absence.plan.spell()
    spell.is_over(today.day_number())
      or (absence.plan.leaves > handover.day and spell.leaves >= handover.hidden_until())
  }
}

// The days of the planner's visits, soonest first. The guard goes by them, so if `user` can't be
// given exactly those, this returns none.
pub fn at_home(db: State, user: User, home_id: Str, today: Date) -> List<Date>? {
  claim succeeds == (access.find_household(db, user, home_id) is not none)
  claim if succeeds and result is some(listed) { are_planned(listed, db, user, home_id, today) }
  claim if succeeds and is_clear_of_handover(db, home_id, today) { result is not none }

  household = access.household(db, user, home_id)
  in_view = household.absences.filter(it => planner.is_in_view(it.plan, today.day_number()))
  if not in_view.all(absence => is_known(db, user, home_id, absence.plan)) { return none }

  stretches = planner.stretches_at(db, user, home_id, today.day_number())
  days = today.through(Date.from_day_number(planner.last_day_from(today.day_number())))
    .filter(day => stretches.any(stretch => stretch.has_visit_on(day)))
  prove days.strictly_sorted((a, b) => a < b)
  prove every day in days {
    planner.is_planned(db, user, home_id, today.day_number(), day.day_number())
  }

  // If the time zone is moved west after a handover, his planner can start before the gap does.
  prove if is_clear_of_handover(db, home_id, today) {
    every absence in household.absences {
      absence.plan.spell().is_over(today.day_number())
        or access.spell(db, user, home_id, absence.plan) == absence.plan.spell()
    }
  }

  if days.any(day => household.absence_on(day.day_number()) is none) { return none }
  days
}

// Whether an absence's days are the same whatever a handover hides from `user`. This reads nothing
// that's hidden, or else the lack of a list would give it away.
fn is_known(db: State, user: User, home_id: Str, plan: Plan) -> Bool {
  handover = access.hiding_handover(db, user, home_id) else return true
  hidden_until = handover.hidden_until()
  if plan.leaves > handover.day and plan.spell().leaves >= hidden_until { return true }

  ticks = access.ticks(db, user, home_id)
  upkeep = Upkeep(db, user, home_id, plan, ticks)
  upkeep.chores.all(chore => is_unmoved(chore, upkeep.timetable, hidden_until))
}

// Whether a check falls due on the same days, however long the house had already stood empty, and
// whatever was ticked off through `hidden_until`.
fn is_unmoved(chore: Chore, timetable: Timetable, hidden_until: Int) -> Bool {
  Timetable { spell, days_off } = timetable
  is_ticked = chore.last_done is some(done) and done >= spell.leaves
  if chore.timing.wait is not none and not is_ticked { return false }
  (some(lead), some(back)) = (chore.timing.lead, spell.returns) else return true

  // If he has no working day before the return, the check may move back past the handover.
  if is_ticked {
    return schedule.first_working_day(spell.leaves + 1, back, days_off) is not none
  }

  back - lead > hidden_until
    and schedule.first_working_day(hidden_until + 1, back, days_off) is not none
}
