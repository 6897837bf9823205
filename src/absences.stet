// Recording when a home is empty. Its family does that, or the handyman does it for them.
import calls { Edit, Seen }
import server/backend { Now, User }
import ./access
import ./household { Absence, Note, Plan, are_apart }
import ./state { State }

export mutation record(user: User, edit db: State, now: Now, home_id: Text, plan: Plan) {
  claim if succeeds {
    db.household_at(home_id) is some(saved) and saved.absences.last()?.plan == plan
  }

  // A family's trip within the next year is accepted just when it keeps clear of their others.
  spec today = (old db).calendar.today(now).day_number()
  claim if (old db).residents.row(user.id) == home_id
      and (old db).households.row(home_id)?.owner == home_id
      and (old db).household_at(home_id) is some(was)
      and plan.spell().returns is some(back)
      and today <= plan.spell().leaves < back <= today + 365 {
    succeeds == every other in was.absences { are_apart(other.plan.spell(), plan.spell()) }
  }

  var household = access.household(db, user, home_id)
  household.record(plan, db.calendar.today(now).day_number())
  db.save_household(home_id, household)
}

export mutation change(
  user: User,
  edit db: State,
  now: Now,
  home_id: Text,
  id: Int,
  change: Edit<Plan>,
) -> Plan {
  var household = access.household(db, user, home_id)
  plan = change.over(household.absence(id).plan)
  household.change(id, plan, db.calendar.today(now).day_number())
  db.save_household(home_id, household)
  plan
}

export mutation cancel(user: User, edit db: State, home_id: Text, seen: Seen<Absence>) {
  var household = access.household(db, user, home_id)
  seen.check_unchanged(household.absence(seen.value.id))
  household.cancel(seen.value.id)
  db.save_household(home_id, household)
}

// If the home is occupied already, someone else has said so first, and there's nothing to refuse.
export mutation come_home(
  user: User,
  edit db: State,
  now: Now,
  home_id: Text,
  seen: Seen<Absence>,
) {
  // The home is then occupied, and so off the board.
  spec date = (old db).calendar.today(now)
  claim if succeeds {
    db.household_at(home_id) is some(saved) and saved.absence_on(date.day_number()) is none
  }

  claim if succeeds and (old db).household_at(home_id) is some(was) {
    every absence in was.absences {
      absence.plan.spell().covers(date.day_number())
        or (db.household_at(home_id) is some(saved) and saved.absences.has(absence))
    }
  }

  // Its family is never refused, unless the absence has changed since they saw it.
  claim if (old db).residents.row(user.id) == home_id
      and (old db).households.row(home_id)?.owner == home_id
      and (old db).household_at(home_id) is some(was)
      and was.absence_on(date.day_number()) == seen.value {
    succeeds
  }

  var household = access.household(db, user, home_id)
  today = db.calendar.today(now)
  seen.check_unchanged(household.absence_on(today.day_number()) else return)
  household.come_home(today)
  db.save_household(home_id, household)
}

export mutation set_notes(user: User, edit db: State, home_id: Text, change: Edit<Note>) -> Note {
  var household = access.household(db, user, home_id)
  notes = change.over(household.notes)
  household.notes = notes
  db.save_household(home_id, household)
  notes
}
