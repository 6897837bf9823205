// Ticking a check off, or a whole card, and undoing a tick. It's a part so that the addresses of
// its calls stay under /_calls/rounds/, where a board that's been left open sends them.
part of rounds

// Whether the home is empty, and this check hasn't been ticked off there since the day began.
spec fn may_tick(db: State, home_id: Str, check_id: Str, day: Date) -> Bool {
  absence_at(db, home_id, day) is not none and every key: (Text, Text) {
    if key.0 == home_id and db.ticks.row(key) is some(stored) and peek(stored) is some(earlier) {
      earlier.check_id != check_id or earlier.day < day
    }
  }
}

export mutation tick(
  user: User,
  edit db: State,
  edit tx: Tx,
  home: SeenHome,
  check_id: Text,
  note: Note = "",
  is_problem: Bool = false,
) {
  spec date = (old db).calendar.today(old tx.now)
  claim if succeeds {
    (old db).is_in_same_hands(home) and may_tick(old db, home.id, check_id, date)
  }

  // What's saved is what he entered, at the home that he named.
  claim if succeeds {
    any key: (Text, Text) {
      key.0 == home.id
        and (old db).ticks.row(key) is none
        and db.ticks.differs_only_at((old db).ticks, key)
        and db.ticks.row(key) is some(stored)
        and peek(stored) is some(saved)
        and (saved.check_id, saved.day) == (check_id, date)
        and (saved.note, saved.is_problem) == (note, is_problem)
        and (stored.owner, saved.by, saved.repair) == (home.id, user.id, none)
    }
  }

  // A check that the board says is due is never refused, unless it's a problem with no note or the
  // home has changed hands.
  claim if user.role == Role.handyman.rank() and not (is_problem and note.is_blank()) {
    if access.ticks(old db, user, home.id) returns _ {
      if (old db).homes.row(home.id) is not none
          and (old db).is_in_same_hands(home)
          and (old db).checks.row(check_id) is some(check)
          and check.applies_to(home.id)
          and absence_at(old db, home.id, date) is some(plan)
          and jobs.is_due(old db, as_seen_by(old db, user, home.id, plan), check_id, date) {
        succeeds
      }
    }
  }

  access.permit(user, :do_rounds)
  handover.check_same_hands(db, home)
  day = db.calendar.today(tx.now)
  check_can_tick(db, user, home.id, check_id, day)
  if is_problem and note.is_blank() { fail calls.invalid("Say what's wrong.", field: "note") }

  check_name = checks.find(db, check_id).name
  done = Tick { check_id, check_name, day, by: user.id, note, is_problem }
  spec entered = done
  new_key = (copy home.id, tx.new_id())
  db.ticks.insert(new_key, Private(home.id, done))
  prove (old db).ticks.row(new_key) is none and db.ticks.differs_only_at((old db).ticks, new_key)
  prove db.ticks.row(new_key) is some(stored) and peek(stored) == entered
}

fn check_can_tick(db: State, user: User, home_id: Str, check_id: Str, day: Date) {
  proved require user.role == Role.handyman.rank()
  claim if succeeds { may_tick(db, home_id, check_id, day) }
  claim if access.ticks(db, user, home_id) returns _ {
    if db.homes.row(home_id) is not none
        and db.checks.row(check_id) is some(check)
        and check.applies_to(home_id)
        and absence_at(db, home_id, day) is some(plan)
        and jobs.is_due(db, as_seen_by(db, user, home_id, plan), check_id, day) {
      succeeds
    }
  }

  (home, check) = (homes.find(db, home_id), checks.find(db, check_id))
  _ = running_plan(db, user, home_id, day)
  if not check.applies_to(home_id) { fail calls.invalid("{home.name} doesn't need that check.") }

  if latest_tick(access.ticks(db, user, home_id), check_id) is some(last) and last.day >= day {
    fail calls.invalid("{account.name_of(db, last.by)} has already ticked that off today.")
  }
}

fn running_plan(db: State, user: User, home_id: Str, day: Date) -> Plan {
  home = homes.find(db, home_id)
  access.household(db, user, home_id).absence_on(day.day_number())?.plan
    else fail calls.invalid("{home.name} is occupied, so it's off the rounds.")
}

// Whether these are just the checks that are due or extra.
spec fn are_left(left: ChecksLeft, upkeep: Upkeep) -> Bool {
  (timetable, chores, today) = (upkeep.timetable, upkeep.chores, left.day.day_number())
  every id: Text {
    left.check_ids.has(id) == any chore in chores {
      chore.id == id and (timetable.needs(chore, today) or timetable.is_extra(chore, chores, today))
    }
  }
}

// Whether `after` has a tick with no note for each of these checks, and no other tick is touched.
spec fn adds_just(
  before: State,
  after: State,
  user: User,
  home_id: Str,
  day: Date,
  check_ids: [Text],
) -> Bool {
  has_each = every check_id in check_ids {
    any key: (Text, Text) {
      before.ticks.row(key) is none
        and after.ticks.row(key) is some(stored)
        and peek(stored)?.check_id == check_id
    }
  }

  has_each and every key: (Text, Text) {
    if before.ticks.row(key) is none and after.ticks.row(key) is some(stored) {
      peek(stored) is some(saved)
        and (key.0, stored.owner) == (home_id, home_id)
        and check_ids.has(saved.check_id)
        and (saved.day, saved.by) == (day, user.id)
        and saved.note == ""
        and not saved.is_problem
        and saved.repair is none
    } else {
      identical(after.ticks.row(key), before.ticks.row(key))
    }
  }
}

// Whether each new tick is its check's only one at this home on its day.
spec fn adds_no_twin(before: State, after: State, home_id: Str) -> Bool {
  every key: (Text, Text) {
    if before.ticks.row(key) is none
        and after.ticks.row(key) is some(stored)
        and peek(stored) is some(saved) {
      every other: (Text, Text) {
        if other != key
            and other.0 == home_id
            and after.ticks.row(other) is some(row)
            and peek(row) is some(tick) {
          tick.check_id != saved.check_id or tick.day != saved.day
        }
      }
    }
  }
}

export mutation tick_all(user: User, edit db: State, edit tx: Tx, seen: Seen<ChecksLeft>) {
  // The handyman ticks off each of the checks that he saw, once, on the day that he saw them.
  claim if succeeds {
    user.role == Role.handyman.rank()
      and db.homes.row(seen.value.home_id) is not none
      and seen.value.day == (old db).calendar.today(old tx.now)
      and adds_just(old db, db, user, seen.value.home_id, seen.value.day, seen.value.check_ids)
      and adds_no_twin(old db, db, seen.value.home_id)
  }

  // They're the checks that are left there now, and not just when he looked.
  claim if succeeds {
    absence_at(old db, seen.value.home_id, seen.value.day) is some(plan)
      and are_left(seen.value, as_seen_by(old db, user, seen.value.home_id, plan))
  }

  access.permit(user, :do_rounds)
  (home_id, day) = (seen.value.home_id, db.calendar.today(tx.now))
  if seen.value.day != day {
    fail calls.invalid("The day has changed since you saw this card, so nothing was ticked off.")
  }

  (plan, ticks) = (running_plan(db, user, home_id, day), access.ticks(db, user, home_id))
  upkeep = Upkeep(db, user, home_id, plan, ticks)
  left = left_on(upkeep.card(day), home_id, day)
  prove are_left(left, upkeep)
  seen.check_unchanged(
    left,
    "The checks that are left have changed since you saw them, so nothing was ticked off.",
  )

  for at, check_id in left.check_ids {
    invariant adds_just(old db, db, user, home_id, day, left.check_ids[..at])
    invariant adds_no_twin(old db, db, home_id)

    tick(user, edit db, edit tx, db.seen_home(home_id), check_id)
  }
}

export mutation undo(user: User, edit db: State, edit tx: Tx, seen: Seen<Entry>) {
  access.permit(user, :do_rounds)
  (key, saved) = entries.find(db, user, seen)
  if saved.day < db.calendar.today(tx.now) {
    fail calls.invalid("A tick can only be undone on the day it was made.")
  }

  if saved.repair is not none {
    fail calls.invalid("That problem has been put right, so it stays in the logbook.")
  }

  db.ticks.remove(key)
}
