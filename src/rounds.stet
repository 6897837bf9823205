// Which houses need the handyman today.
part ticking

import calls { Seen }
import time { Date }
import server/backend { Now, Tx, User }
import server/private_rows { Private }
import ./access
import ./account
import ./checks
import ./entries
import ./entries { Entry }
import ./extras { Card }
import ./handover
import ./homes
import ./household { Note, Plan }
import ./jobs
import ./jobs { Job }
import ./roles { Role }
import ./schedule
import ./state { SeenHome, State, Tick, peek }
import ./upkeep { Upkeep, as_seen_by, latest_tick }

// The checks that are left on a home's card, extras included.
pub data ChecksLeft { home_id: Text, day: Date, check_ids: List<Text> }

// `extras` are those of `jobs` that are worth doing early, and don't count in `to_do`. `next_visit`
// is when he's needed again if he does them and all that's due.
pub data EmptyHome {
  key id: Text,
  as_seen: SeenHome,
  name: Text,
  address: Text,
  notes: Text,
  plan: Plan,
  jobs: List<Job>,
  to_do: Int,
  extras: List<Job>,
  next_visit: Date?,
  has_open_problem: Bool,
  left: ChecksLeft,
}

// A home stays in `visits` once its checks are done, so that the board holds still as he works.
pub data Rounds {
  today: Date,
  is_day_off: Bool,
  has_checks: Bool,
  visits: List<EmptyHome>,
  can_wait: List<EmptyHome>,
}

// The absence that's saved for a home on this day, or none if the home is occupied.
spec fn absence_at(db: State, home_id: Str, day: Date) -> Plan? {
  household = try db.household_at(home_id)
  household.absence_on(day.day_number())?.plan
}

// Whether this home is empty, and is shown with its own dates, the checks that are due there and
// whether a problem is open.
spec fn is_shown_truly(home: EmptyHome, db: State, user: User, day: Date) -> Bool {
  db.homes.row(home.id)?.name == home.name
    and absence_at(db, home.id, day) == home.plan
    and home.has_open_problem == (any (_, saved) in access.ticks(db, user, home.id) {
      saved.is_problem and saved.repair is none
    })
    and jobs.are_right(home.jobs, db, as_seen_by(db, user, home.id, home.plan), day)
    and has_its_card(home, as_seen_by(db, user, home.id, home.plan), day)
}

// Whether a home is shown with just its extras, and the day that he's next needed if he does them.
spec fn has_its_card(home: EmptyHome, upkeep: Upkeep, day: Date) -> Bool {
  opaque

  (timetable, chores, today) = (upkeep.timetable, upkeep.chores, day.day_number())
  (every job in home.extras { home.jobs.has(job) })
    and (every job in home.jobs {
      home.extras.has(job) == any chore in chores {
        chore.id == job.check_id and timetable.is_extra(chore, chores, today)
      }
    })
    and timetable.is_next_visit(home.next_visit.map(next => next.day_number()), chores, today)
}

export query today(user: User, db: State, now: Now) -> Rounds {
  spec date = db.calendar.today(now)

  // The handyman gets the board, and nobody else does.
  claim if succeeds { user.role == Role.handyman.rank() and result.today == date }
  claim if user.role == Role.handyman.rank() {
    succeeds or any id: Text {
      db.homes.row(id) is not none and db.households.row(id) is none
    }
  }

  // No occupied home is on it, and no empty one is missing.
  claim if succeeds {
    (every home in result.visits { is_shown_truly(home, db, user, date) })
      and (every home in result.can_wait { is_shown_truly(home, db, user, date) })
  }

  claim if succeeds {
    every id: Text {
      if db.homes.row(id) is not none and absence_at(db, id, date) is not none {
        (any home in result.visits { home.id == id })
          or (any home in result.can_wait { home.id == id })
      }
    }
  }

  // He's never told that a home can wait while a check is due there.
  claim if succeeds {
    every home in result.can_wait {
      every job in home.jobs { not job.is_to_do() }
    }
  }

  access.permit(user, :do_rounds)
  day = db.calendar.today(now)
  empty = empty_homes(db, user, day)
  Rounds {
    today: day,
    is_day_off: schedule.is_day_off(day.day_number(), db.calendar.days_off),
    has_checks: db.checks.size() > 0,
    visits: empty.filter(home => home.jobs.any(job => job.standing is not :waiting)),
    can_wait: empty.filter(home => home.jobs.all(job => job.standing is :waiting)),
  }
}

// Those whose families return soonest come first.
fn empty_homes(db: State, user: User, day: Date) -> List<EmptyHome> {
  claim if succeeds {
    every home in result { is_shown_truly(home, db, user, day) }
  }

  claim if succeeds {
    every id: Text {
      if db.homes.row(id) is not none and absence_at(db, id, day) is not none {
        any home in result { home.id == id }
      }
    }
  }

  claim if user.role == Role.handyman.rank() {
    succeeds or any id: Text {
      db.homes.row(id) is not none and db.households.row(id) is none
    }
  }

  var found = List<EmptyHome>()
  listed = homes.by_name(db)
  for at, (id, home) in listed {
    invariant every shown in found { is_shown_truly(shown, db, user, day) }
    invariant every (passed, _) in listed[..at] {
      absence_at(db, passed, day) is none or any shown in found { shown.id == passed }
    }

    household = access.household(db, user, id)
    plan = household.absence_on(day.day_number())?.plan else continue
    ticks = access.ticks(db, user, id)
    upkeep = Upkeep(db, user, id, plan, ticks)
    spec shown_from = upkeep
    (standings, card) = (jobs.at_home(db, user, upkeep, day), upkeep.card(day))
    listed_home = EmptyHome {
      id,
      as_seen: db.seen_home(id),
      name: home.name,
      address: home.address,
      notes: household.notes,
      plan,
      jobs: standings,
      to_do: standings.count(job => job.is_to_do()),
      extras: standings.filter(job => card.extras.any(extra => extra.id == job.check_id)),
      next_visit: card.next_visit.map(next => Date.from_day_number(next)),
      has_open_problem: ticks.any(((_, saved)) => saved.is_open_problem()),
      left: left_on(card, id, day),
    }

    prove has_its_card(listed_home, shown_from, day)
    prove is_shown_truly(listed_home, db, user, day)
    found.push(listed_home)
  }

  found.sorted_by(home => home.plan.spell().returns else Int.max_value())
}

// The ids are sorted, so that they're the same if an edit has made an extra due.
fn left_on(card: Card, home_id: Str, day: Date) -> ChecksLeft {
  claim result.home_id == home_id and result.day == day
  claim every id: Text {
    result.check_ids.has(id)
      == ((any chore in card.due { chore.id == id })
        or (any chore in card.extras { chore.id == id }))
  }

  ChecksLeft { home_id, day, check_ids: (card.due + card.extras).map(chore => chore.id).sorted() }
}
