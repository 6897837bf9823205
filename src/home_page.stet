// How one home is doing, as its family and the handyman see it.
import time { Date }
import server/backend { Now, User }
import ./access
import ./homes
import ./household { Absence, Note }
import ./state { State }

pub data HomePage {
  id: Text,
  name: Text,
  address: Text,
  family: Text,
  is_own: Bool,
  today: Date,
  notes: Note,
  current: Absence?,
  upcoming: List<Absence>,  // soonest first
  past: List<Absence>,      // latest first
}

export query get(user: User, db: State, now: Now, home_id: Text) -> HomePage {
  household = access.household(db, user, home_id)
  (home, today) = (homes.find(db, home_id), db.calendar.today(now))
  absences = household.absences.sorted_by(absence => absence.plan.spell().leaves)
  HomePage {
    id: home_id,
    name: home.name,
    address: home.address,
    family: homes.family_of(db, home_id),
    is_own: db.residents.get(user.id) == home_id,
    today,
    notes: household.notes,
    current: household.absence_on(today.day_number()),
    upcoming: absences.filter(absence => absence.plan.leaves > today),
    past: absences.filter(absence => absence.plan.spell().is_over(today.day_number())).reversed(),
  }
}
