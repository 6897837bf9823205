// Which houses need the handyman today, and his ticks as he goes round them.
import calls { Seen }
import time { Date }
import server/backend { Now, Tx, User }
import server/private_rows { Private }
import ./access
import ./account
import ./checks
import ./entries
import ./entries { Entry }
import ./extras { Card, Chore, Timetable }
import ./homes
import ./household { Note, Plan }
import ./jobs
import ./jobs { Job }
import ./roles { Role }
import ./schedule
import ./schedule { Spell }
import ./state { SeenHome, State, Tick, peek }

// The checks that are left on a home's card, extras included.
pub data ChecksLeft { home_id: Text, day: Date, check_ids: List<Text> }

// `extras` are those of `jobs` that are worth doing early, and don't count in `to_do`. `next_visit`
// is when he's needed again if he does them and all that's due.
pub data EmptyHome {
  key id: Text,
  as_seen: SeenHome,
  name: Text,
  address: Text,
  notes: Text,
  plan: Plan,
  jobs: List<Job>,
  to_do: Int,
  extras: List<Job>,
  next_visit: Date?,
  has_open_problem: Bool,
  left: ChecksLeft,
}

// A home stays in `visits` once its checks are done, so that the board holds still as he works.
pub data Rounds {
  today: Date,
  is_day_off: Bool,
  has_checks: Bool,
  visits: List<EmptyHome>,
  can_wait: List<EmptyHome>,
}

// The absence that's saved for a home on this day, or none if the home is occupied.
spec fn absence_at(db: State, home_id: Str, day: Date) -> Plan? {
  household = try db.household_at(home_id)
  household.absence_on(day.day_number())?.plan
}

// Whether this home is empty, and is shown with its own dates, the checks that are due there and
// whether a problem is open.
spec fn is_shown_truly(home: EmptyHome, db: State, user: User, day: Date) -> Bool {
  db.homes.row(home.id)?.name == home.name
    and absence_at(db, home.id, day) == home.plan
    and home.has_open_problem == (any (_, saved) in access.ticks(db, user, home.id) {
      saved.is_problem and saved.repair is none
    })
    and jobs.are_right(
      home.jobs,
      db,
      home.id,
      access.spell(db, user, home.id, home.plan),
      access.ticks(db, user, home.id),
      day,
    )
    and has_its_card(
      home,
      db,
      access.spell(db, user, home.id, home.plan),
      access.ticks(db, user, home.id),
      day,
    )
}

// Whether a home is shown with just its extras, and the day that he's next needed if he does them.
spec fn has_its_card(
  home: EmptyHome,
  db: State,
  spell: Spell,
  ticks: [(Text, Tick)],
  day: Date,
) -> Bool {
  opaque

  (timetable, today) = (Timetable { spell, days_off: db.calendar.days_off }, day.day_number())
  if jobs.chores_at(db, home.id, ticks) returns chores {
    (every job in home.extras { home.jobs.has(job) })
      and (every job in home.jobs {
        home.extras.has(job) == any chore in chores {
          chore.id == job.check_id and timetable.is_extra(chore, chores, today)
        }
      })
      and timetable.is_next_visit(home.next_visit.map(next => next.day_number()), chores, today)
  }
}

export query today(user: User, db: State, now: Now) -> Rounds {
  spec date = db.calendar.today(now)

  // The handyman gets the board, and nobody else does.
  claim if succeeds { user.role == Role.handyman.rank() and result.today == date }
  claim if user.role == Role.handyman.rank() {
    succeeds or any id: Text {
      db.homes.row(id) is not none and db.households.row(id) is none
    }
  }

  // No occupied home is on it, and no empty one is missing.
  claim if succeeds {
    (every home in result.visits { is_shown_truly(home, db, user, date) })
      and (every home in result.can_wait { is_shown_truly(home, db, user, date) })
  }

  claim if succeeds {
    every id: Text {
      if db.homes.row(id) is not none and absence_at(db, id, date) is not none {
        (any home in result.visits { home.id == id })
          or (any home in result.can_wait { home.id == id })
      }
    }
  }

  // He's never told that a home can wait while a check is due there.
  claim if succeeds {
    every home in result.can_wait {
      every job in home.jobs { not job.is_to_do() }
    }
  }

  access.permit(user, :do_rounds)
  day = db.calendar.today(now)
  empty = empty_homes(db, user, day)
  Rounds {
    today: day,
    is_day_off: schedule.is_day_off(day.day_number(), db.calendar.days_off),
    has_checks: db.checks.size() > 0,
    visits: empty.filter(home => home.jobs.any(job => job.standing is not :waiting)),
    can_wait: empty.filter(home => home.jobs.all(job => job.standing is :waiting)),
  }
}

// Those whose families return soonest come first.
fn empty_homes(db: State, user: User, day: Date) -> List<EmptyHome> {
  claim if succeeds {
    every home in result { is_shown_truly(home, db, user, day) }
  }

  claim if succeeds {
    every id: Text {
      if db.homes.row(id) is not none and absence_at(db, id, day) is not none {
        any home in result { home.id == id }
      }
    }
  }

  claim if user.role == Role.handyman.rank() {
    succeeds or any id: Text {
      db.homes.row(id) is not none and db.households.row(id) is none
    }
  }

  var found = List<EmptyHome>()
  listed = homes.by_name(db)
  for at, (id, home) in listed {
    invariant every shown in found { is_shown_truly(shown, db, user, day) }
    invariant every (passed, _) in listed[..at] {
      absence_at(db, passed, day) is none or any shown in found { shown.id == passed }
    }

    household = access.household(db, user, id)
    plan = household.absence_on(day.day_number())?.plan else continue
    (spell, ticks) = (access.spell(db, user, id, plan), access.ticks(db, user, id))
    standings = jobs.at_home(db, user, id, spell, ticks, day)
    card = card_at(db, id, spell, ticks, day)
    listed_home = EmptyHome {
      id,
      as_seen: db.seen_home(id),
      name: home.name,
      address: home.address,
      notes: household.notes,
      plan,
      jobs: standings,
      to_do: standings.count(job => job.is_to_do()),
      extras: standings.filter(job => card.extras.any(extra => extra.id == job.check_id)),
      next_visit: card.next_visit.map(next => Date.from_day_number(next)),
      has_open_problem: ticks.any(((_, saved)) => saved.is_open_problem()),
      left: left_on(card, id, day),
    }

    prove has_its_card(listed_home, db, spell, ticks, day)
    prove is_shown_truly(listed_home, db, user, day)
    found.push(listed_home)
  }

  found.sorted_by(home => home.plan.spell().returns else Int.max_value())
}

spec fn is_card_for(card: Card, chores: [Chore], db: State, spell: Spell, day: Date) -> Bool {
  (timetable, today) = (Timetable { spell, days_off: db.calendar.days_off }, day.day_number())
  card.due == chores.filter(chore => timetable.needs(chore, today))
    and card.extras == chores.filter(chore => timetable.is_extra(chore, chores, today))
    and timetable.is_next_visit(card.next_visit, chores, today)
}

fn card_at(db: State, home_id: Str, spell: Spell, ticks: [(Text, Tick)], day: Date) -> Card {
  require not spell.is_over(day.day_number())
  claim is_card_for(result, jobs.chores_at(db, home_id, ticks), db, spell, day)

  timetable = Timetable { spell, days_off: db.calendar.days_off }
  timetable.card(jobs.chores_at(db, home_id, ticks), day.day_number())
}

// The ids are sorted, so that they're the same if an edit has made an extra due.
fn left_on(card: Card, home_id: Str, day: Date) -> ChecksLeft {
  claim result.home_id == home_id and result.day == day
  claim every id: Text {
    result.check_ids.has(id)
      == ((any chore in card.due { chore.id == id })
        or (any chore in card.extras { chore.id == id }))
  }

  ChecksLeft { home_id, day, check_ids: (card.due + card.extras).map(chore => chore.id).sorted() }
}

// Whether the home is empty, and this check hasn't been ticked off there since the day began.
spec fn may_tick(db: State, home_id: Str, check_id: Str, day: Date) -> Bool {
  absence_at(db, home_id, day) is not none and every key: (Text, Text) {
    if key.0 == home_id and db.ticks.row(key) is some(stored) and peek(stored) is some(earlier) {
      earlier.check_id != check_id or earlier.day < day
    }
  }
}

export mutation tick(
  user: User,
  edit db: State,
  edit tx: Tx,
  home: SeenHome,
  check_id: Text,
  note: Note = "",
  is_problem: Bool = false,
) {
  spec date = (old db).calendar.today(old tx.now)
  claim if succeeds {
    (old db).is_in_same_hands(home) and may_tick(old db, home.id, check_id, date)
  }

  // What's saved is what he entered, at the home that he named.
  claim if succeeds {
    any key: (Text, Text) {
      key.0 == home.id
        and (old db).ticks.row(key) is none
        and db.ticks.differs_only_at((old db).ticks, key)
        and db.ticks.row(key) is some(stored)
        and peek(stored) is some(saved)
        and (saved.check_id, saved.day) == (check_id, date)
        and (saved.note, saved.is_problem) == (note, is_problem)
        and (stored.owner, saved.by, saved.repair) == (home.id, user.id, none)
    }
  }

  // A check that the board says is due is never refused, unless it's a problem with no note or the
  // home has changed hands.
  claim if user.role == Role.handyman.rank() and not (is_problem and note.is_blank()) {
    if access.ticks(old db, user, home.id) returns ticks {
      if (old db).homes.row(home.id) is not none
          and (old db).is_in_same_hands(home)
          and (old db).checks.row(check_id) is some(check)
          and check.applies_to(home.id)
          and absence_at(old db, home.id, date) is some(plan)
          and jobs.is_due(
            old db,
            check_id,
            access.spell(old db, user, home.id, plan),
            ticks,
            date,
          ) {
        succeeds
      }
    }
  }

  access.permit(user, :do_rounds)
  homes.check_same_hands(db, home)
  day = db.calendar.today(tx.now)
  check_can_tick(db, user, home.id, check_id, day)
  if is_problem and note.is_blank() { fail calls.invalid("Say what's wrong.", field: "note") }

  check_name = checks.find(db, check_id).name
  done = Tick { check_id, check_name, day, by: user.id, note, is_problem }
  spec entered = done
  new_key = (copy home.id, tx.new_id())
  db.ticks.insert(new_key, Private(home.id, done))
  prove (old db).ticks.row(new_key) is none and db.ticks.differs_only_at((old db).ticks, new_key)
  prove db.ticks.row(new_key) is some(stored) and peek(stored) == entered
}

fn check_can_tick(db: State, user: User, home_id: Str, check_id: Str, day: Date) {
  proved require user.role == Role.handyman.rank()
  claim if succeeds { may_tick(db, home_id, check_id, day) }
  claim if access.ticks(db, user, home_id) returns ticks {
    if db.homes.row(home_id) is not none
        and db.checks.row(check_id) is some(check)
        and check.applies_to(home_id)
        and absence_at(db, home_id, day) is some(plan)
        and jobs.is_due(db, check_id, access.spell(db, user, home_id, plan), ticks, day) {
      succeeds
    }
  }

  (home, check) = (homes.find(db, home_id), checks.find(db, check_id))
  _ = running_plan(db, user, home_id, day)
  if not check.applies_to(home_id) { fail calls.invalid("{home.name} doesn't need that check.") }

  if jobs.latest_tick(access.ticks(db, user, home_id), check_id) is some(last) and last.day >= day {
    fail calls.invalid("{account.name_of(db, last.by)} has already ticked that off today.")
  }
}

fn running_plan(db: State, user: User, home_id: Str, day: Date) -> Plan {
  home = homes.find(db, home_id)
  access.household(db, user, home_id).absence_on(day.day_number())?.plan
    else fail calls.invalid("{home.name} is occupied, so it's off the rounds.")
}

// Whether these are just the checks that are due or extra.
spec fn are_left(left: ChecksLeft, db: State, spell: Spell, ticks: [(Text, Tick)]) -> Bool {
  (timetable, today) = (Timetable { spell, days_off: db.calendar.days_off }, left.day.day_number())
  if jobs.chores_at(db, left.home_id, ticks) returns chores {
    every id: Text {
      left.check_ids.has(id) == any chore in chores {
        chore.id == id
          and (timetable.needs(chore, today) or timetable.is_extra(chore, chores, today))
      }
    }
  }
}

// Whether `after` has a tick with no note for each of these checks, and no other tick is touched.
spec fn adds_just(
  before: State,
  after: State,
  user: User,
  home_id: Str,
  day: Date,
  check_ids: [Text],
) -> Bool {
  has_each = every check_id in check_ids {
    any key: (Text, Text) {
      before.ticks.row(key) is none
        and after.ticks.row(key) is some(stored)
        and peek(stored)?.check_id == check_id
    }
  }

  has_each and every key: (Text, Text) {
    if before.ticks.row(key) is none and after.ticks.row(key) is some(stored) {
      peek(stored) is some(saved)
        and (key.0, stored.owner) == (home_id, home_id)
        and check_ids.has(saved.check_id)
        and (saved.day, saved.by) == (day, user.id)
        and saved.note == ""
        and not saved.is_problem
        and saved.repair is none
    } else {
      identical(after.ticks.row(key), before.ticks.row(key))
    }
  }
}

// Whether each new tick is its check's only one at this home on its day.
spec fn adds_no_twin(before: State, after: State, home_id: Str) -> Bool {
  every key: (Text, Text) {
    if before.ticks.row(key) is none
        and after.ticks.row(key) is some(stored)
        and peek(stored) is some(saved) {
      every other: (Text, Text) {
        if other != key
            and other.0 == home_id
            and after.ticks.row(other) is some(row)
            and peek(row) is some(tick) {
          tick.check_id != saved.check_id or tick.day != saved.day
        }
      }
    }
  }
}

export mutation tick_all(user: User, edit db: State, edit tx: Tx, seen: Seen<ChecksLeft>) {
  // The handyman ticks off each of the checks that he saw, once, on the day that he saw them.
  claim if succeeds {
    user.role == Role.handyman.rank()
      and db.homes.row(seen.value.home_id) is not none
      and seen.value.day == (old db).calendar.today(old tx.now)
      and adds_just(old db, db, user, seen.value.home_id, seen.value.day, seen.value.check_ids)
      and adds_no_twin(old db, db, seen.value.home_id)
  }

  // They're the checks that are left there now, and not just when he looked.
  claim if succeeds {
    absence_at(old db, seen.value.home_id, seen.value.day) is some(plan)
      and are_left(
        seen.value,
        old db,
        access.spell(old db, user, seen.value.home_id, plan),
        access.ticks(old db, user, seen.value.home_id),
      )
  }

  access.permit(user, :do_rounds)
  (home_id, day) = (seen.value.home_id, db.calendar.today(tx.now))
  if seen.value.day != day {
    fail calls.invalid("The day has changed since you saw this card, so nothing was ticked off.")
  }

  spell = access.spell(db, user, home_id, running_plan(db, user, home_id, day))
  ticks = access.ticks(db, user, home_id)
  left = left_on(card_at(db, home_id, spell, ticks, day), home_id, day)
  prove are_left(left, db, spell, ticks)
  seen.check_unchanged(
    left,
    "The checks that are left have changed since you saw them, so nothing was ticked off.",
  )

  for at, check_id in left.check_ids {
    invariant adds_just(old db, db, user, home_id, day, left.check_ids[..at])
    invariant adds_no_twin(old db, db, home_id)

    tick(user, edit db, edit tx, db.seen_home(home_id), check_id)
  }
}

export mutation undo(user: User, edit db: State, edit tx: Tx, seen: Seen<Entry>) {
  access.permit(user, :do_rounds)
  (key, saved) = entries.find(db, user, seen)
  if saved.day < db.calendar.today(tx.now) {
    fail calls.invalid("A tick can only be undone on the day it was made.")
  }

  if saved.repair is not none {
    fail calls.invalid("That problem has been put right, so it stays in the logbook.")
  }

  db.ticks.remove(key)
}
