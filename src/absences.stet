// Recording when a home is empty. Its family does that, or the handyman does it for them.
import calls { Edit, Seen }
import server/backend { Now, User }
import ./access
import ./handover
import ./household { Absence, Household, Note, Plan, are_apart }
import ./state { SeenHome, State }

fn household_to_change(db: State, user: User, home: SeenHome) -> Household {
  household = access.household(db, user, home.id)
  handover.check_same_hands(db, home)
  household
}

export mutation record(user: User, edit db: State, now: Now, home: SeenHome, plan: Plan) {
  claim if succeeds { (old db).is_in_same_hands(home) }
  claim if succeeds {
    db.household_at(home.id) is some(saved) and saved.absences.last()?.plan == plan
  }

  // A family's trip within the next year is accepted just when it keeps clear of their others.
  spec today = (old db).calendar.today(now).day_number()
  claim if (old db).residents.row(user.id) == home.id
      and (old db).households.row(home.id)?.owner == home.id
      and (old db).is_in_same_hands(home)
      and (old db).household_at(home.id) is some(was)
      and plan.spell().returns is some(back)
      and today <= plan.spell().leaves < back <= today + 365 {
    succeeds == every other in was.absences { are_apart(other.plan.spell(), plan.spell()) }
  }

  var household = household_to_change(db, user, home)
  household.record(plan, db.calendar.today(now).day_number())
  db.save_household(home.id, household)
}

export mutation change(
  user: User,
  edit db: State,
  now: Now,
  home: SeenHome,
  id: Int,
  change: Edit<Plan>,
) -> Plan {
  claim if succeeds { (old db).is_in_same_hands(home) }

  var household = household_to_change(db, user, home)
  plan = change.over(household.absence(id).plan)
  household.change(id, plan, db.calendar.today(now).day_number())
  db.save_household(home.id, household)
  plan
}

export mutation cancel(user: User, edit db: State, home: SeenHome, seen: Seen<Absence>) {
  claim if succeeds { (old db).is_in_same_hands(home) }

  var household = household_to_change(db, user, home)
  seen.check_unchanged(household.absence(seen.value.id))
  household.cancel(seen.value.id)
  db.save_household(home.id, household)
}

// If the home is occupied already, someone else has said so first, and there's nothing to refuse.
export mutation come_home(
  user: User,
  edit db: State,
  now: Now,
  home: SeenHome,
  seen: Seen<Absence>,
) {
  claim if succeeds { (old db).is_in_same_hands(home) }

  // The home is then occupied, and so off the board.
  spec date = (old db).calendar.today(now)
  claim if succeeds {
    db.household_at(home.id) is some(saved) and saved.absence_on(date.day_number()) is none
  }

  claim if succeeds and (old db).household_at(home.id) is some(was) {
    every absence in was.absences {
      absence.plan.spell().covers(date.day_number())
        or (db.household_at(home.id) is some(saved) and saved.absences.has(absence))
    }
  }

  // Its family is never refused, unless the home or the absence has changed since they saw it.
  claim if (old db).residents.row(user.id) == home.id
      and (old db).households.row(home.id)?.owner == home.id
      and (old db).is_in_same_hands(home)
      and (old db).household_at(home.id) is some(was)
      and was.absence_on(date.day_number()) == seen.value {
    succeeds
  }

  var household = household_to_change(db, user, home)
  today = db.calendar.today(now)
  seen.check_unchanged(household.absence_on(today.day_number()) else return)
  household.come_home(today)
  db.save_household(home.id, household)
}

export mutation set_notes(user: User, edit db: State, home: SeenHome, change: Edit<Note>) -> Note {
  claim if succeeds { (old db).is_in_same_hands(home) }

  var household = household_to_change(db, user, home)
  notes = change.over(household.notes)
  household.notes = notes
  db.save_household(home.id, household)
  notes
}
