// The days on which the handyman is coming to one home, for its own screen.
import time { Date }
import server/backend { User }
import ./access
import ./planner
import ./state { State }

// The days of the planner's visits, soonest first. The guard goes by them, so if `user` can't be
// given exactly those, this returns none.
pub fn at_home(db: State, user: User, home_id: Str, today: Date) -> List<Date>? {
  last_day = planner.last_day_from(today)
  stretches = planner.stretches_at(db, user, home_id, today.day_number(), last_day)
  if access.hiding_handover(db, user, home_id) is some(handover) {
    if stretches.any(stretch => stretch.leaves <= handover.day) { return none }
  }

  today.through(Date.from_day_number(last_day))
    .filter(day => stretches.any(stretch => stretch.has_visit_on(day)))
}
