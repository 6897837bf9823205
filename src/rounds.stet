// Which houses need the handyman today, and his ticks as he goes round them.
import calls { Seen }
import time { Date }
import server/backend { Now, Tx, User }
import server/private_rows { Private }
import ./access
import ./account
import ./checks
import ./entries
import ./entries { Entry }
import ./homes
import ./household { Note, Plan }
import ./jobs
import ./jobs { Job }
import ./schedule
import ./state { State, Tick }

pub data EmptyHome {
  key id: Text,
  name: Text,
  address: Text,
  notes: Text,
  plan: Plan,
  jobs: List<Job>,
  to_do: Int,
}

// A home stays in `visits` once its checks are done, so that the board holds still as he works.
pub data Rounds {
  today: Date,
  is_day_off: Bool,
  has_checks: Bool,
  visits: List<EmptyHome>,
  can_wait: List<EmptyHome>,
}

export query today(user: User, db: State, now: Now) -> Rounds {
  access.permit(user, :do_rounds)
  day = db.calendar.today(now)
  empty = empty_homes(db, user, day)
  Rounds {
    today: day,
    is_day_off: schedule.is_day_off(day.day_number(), db.calendar.days_off),
    has_checks: db.checks.size() > 0,
    visits: empty.filter(home => home.jobs.any(job => job.standing is not :waiting)),
    can_wait: empty.filter(home => home.jobs.all(job => job.standing is :waiting)),
  }
}

// Those whose families return soonest come first.
fn empty_homes(db: State, user: User, day: Date) -> List<EmptyHome> {
  var found = List<EmptyHome>()
  for (id, home) in homes.by_name(db) {
    household = access.household(db, user, id)
    plan = household.absence_on(day.day_number())?.plan else continue
    standings = jobs.at_home(db, id, plan.spell(), access.ticks(db, user, id), day)
    found.push(EmptyHome {
      id,
      name: home.name,
      address: home.address,
      notes: household.notes,
      plan,
      jobs: standings,
      to_do: standings.count(job => job.is_to_do()),
    })
  }

  found.sorted_by(home => home.plan.spell().returns else Int.max_value())
}

export mutation tick(
  user: User,
  edit db: State,
  edit tx: Tx,
  home_id: Text,
  check_id: Text,
  note: Note = "",
  is_problem: Bool = false,
) {
  access.permit(user, :do_rounds)
  day = db.calendar.today(tx.now)
  check_can_tick(db, user, home_id, check_id, day)
  if is_problem and note.is_blank() { fail calls.invalid("Say what's wrong.", field: "note") }

  check_name = checks.find(db, check_id).name
  done = Tick { check_id, check_name, day, by: user.id, note, is_problem }
  db.ticks.insert((home_id, tx.new_id()), Private(home_id, done))
}

fn check_can_tick(db: State, user: User, home_id: Str, check_id: Str, day: Date) {
  (home, check) = (homes.find(db, home_id), checks.find(db, check_id))
  if access.household(db, user, home_id).absence_on(day.day_number()) is none {
    fail calls.invalid("{home.name} is occupied, so it's off the rounds.")
  }

  if not check.applies_to(home_id) { fail calls.invalid("{home.name} doesn't need that check.") }

  if jobs.latest_tick(access.ticks(db, user, home_id), check_id) is some(last) and last.day >= day {
    fail calls.invalid("{account.name_of(db, last.by)} has already ticked that off today.")
  }
}

export mutation undo(user: User, edit db: State, edit tx: Tx, seen: Seen<Entry>) {
  access.permit(user, :do_rounds)
  (key, saved) = entries.find(db, user, seen)
  if saved.day < db.calendar.today(tx.now) {
    fail calls.invalid("A tick can only be undone on the day it was made.")
  }

  if saved.repair is not none {
    fail calls.invalid("That problem has been put right, so it stays in the logbook.")
  }

  db.ticks.remove(key)
}
