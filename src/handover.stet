// What the office does when a posting ends, or a lease does.
import calls { Seen }
import time { Date }
import server/backend { Now, User }
import server/private_rows { Private }
import ./access
import ./homes
import ./household
import ./household { Absence, Household, Plan }
import ./requests
import ./roles { Role }
import ./state { Handover, State, earlier_families, peek }

// Who was listed at a home when the office decided to hand it over.
pub data Tenancy { home_id: Text, resident_ids: List<Text> }

// Whether a household says only that the home is empty from today, and when the next family comes,
// or nothing if they have. Not even its count of absences is the last family's.
spec fn is_all_that_stays(left: Household, running: Plan?, arrives: Date?, today: Date) -> Bool {
  if arrives == today { return left == Household {} }

  recorded = if running is some(plan) and plan.kind is :between_postings {
    plan.returns
  } else {
    none
  }

  gap = Plan {
    kind: :between_postings,
    leaves: today,
    returns: if arrives is none { recorded } else { arrives },
  }

  left.notes == "" and left.last_id == 1 and left.absences == [Absence { id: 1, plan: gap }]
}

// Clears a home of its last family, listed or not. It stands empty until the next one `arrives`.
export mutation hand_over(
  user: User,
  edit db: State,
  now: Now,
  seen: Seen<Tenancy>,
  arrives: Date?,
) {
  spec date = (old db).calendar.today(now)
  claim if succeeds {
    db.lists_nobody_at(seen.value.home_id)
      and db.has_nobody_waiting_at(seen.value.home_id)
      and db.household_at(seen.value.home_id) is some(left)
      and (old db).household_at(seen.value.home_id) is some(was)
      and is_all_that_stays(left, was.absence_on(date.day_number())?.plan, arrives, date)
  }

  // From the day that the next family arrives, the home is occupied, so nothing can fall due.
  claim if succeeds and arrives is some(first_day) {
    db.household_at(seen.value.home_id) is some(left)
      and every day: Date { day < first_day or left.absence_on(day.day_number()) is none }
  }

  // No home has the id that's let off here.
  claim if succeeds and seen.value.home_id != earlier_families {
    every key: (Text, Text) { key.0 != seen.value.home_id or not is_shown(db, key) }
  }

  // Only a night at home starts the idle days again, however often a home is handed over.
  claim if succeeds and (old db).household_at(seen.value.home_id) is some(was) {
    peek(db.empty_since(seen.value.home_id, date))
      == peek((old db).empty_since(seen.value.home_id, was.away_since(date) else date))
  }

  // It loses no idle day: neither those of the absence that it ends, nor, unless the family has
  // been home since the last handover, those from before that.
  claim if succeeds and (old db).household_at(seen.value.home_id) is some(was) {
    away_since = was.away_since(date) else date
    db.handovers.row(seen.value.home_id) is some(handover)
      and handover.day == date
      and peek(handover.empty_since) is some(emptied)
      and emptied <= away_since
      and if (old db).handovers.row(seen.value.home_id) is some(last) and away_since <= last.day {
        peek(last.empty_since) is some(earlier) and emptied <= earlier
      }
  }

  // It puts every form that's open at this home out of date.
  claim if succeeds {
    db.handover_count(seen.value.home_id) > (old db).handover_count(seen.value.home_id)
  }

  // Nothing that the family has saved can make it fail.
  claim if (old db).households.row(seen.value.home_id)?.owner == seen.value.home_id {
    succeeds == (check_handover(old db, user, seen, arrives, date) returns _)
  }

  (home_id, today) = (seen.value.home_id, db.calendar.today(now))
  check_handover(db, user, seen, arrives, today)

  // With nobody listed, the office may open the household, so this comes first.
  take_everyone_off(edit db, home_id)
  requests.end_all_at(edit db, home_id)
  leaving = access.household(db, user, home_id)
  running = leaving.absence_on(today.day_number())?.plan
  empty_since = db.empty_since(home_id, leaving.away_since(today) else today)
  db.handovers.put(home_id, Handover {
    day: today,
    empty_since,
    zone_lag: db.calendar.zone_lag(now),
    number: db.handover_count(home_id) + 1,
  })

  hide_ticks(edit db, user, home_id)
  db.save_household(home_id, household.handed_over(today, arrival(arrives, running)))
}

fn check_handover(db: State, user: User, seen: Seen<Tenancy>, arrives: Date?, today: Date) {
  // The office can hand over any home, as long as its screen is up to date.
  claim succeeds
    == (user.role == Role.office.rank()
      and db.homes.row(seen.value.home_id) is not none
      and seen.value.resident_ids == homes.resident_ids(db, seen.value.home_id)
      and (household.check_arrival(arrives, today) returns _))

  access.permit(user, :manage_homes)
  home_id = seen.value.home_id
  _ = homes.find(db, home_id)
  seen.check_unchanged(Tenancy { home_id, resident_ids: homes.resident_ids(db, home_id) })
  household.check_arrival(arrives, today)
}

// The office can't see a date that's already recorded, so leaving theirs blank doesn't erase one.
// The end of a leave isn't kept, since that was the old family's own return.
fn arrival(entered: Date?, running: Plan?) -> Date? {
  if entered is none and running?.kind == :between_postings { running?.returns } else { entered }
}

fn take_everyone_off(edit db: State, home_id: Str) {
  claim db.lists_nobody_at(home_id)
  claim every id: Text {
    db.residents.row(id) == (old db).residents.row(id)
      or ((old db).residents.row(id) == home_id and db.residents.row(id) is none)
  }

  for id in homes.resident_ids(db, home_id) {
    if db.residents.get(id) == home_id { db.residents.remove(id) }
  }

  if db.resident_count(home_id) > 0 { panic("everyone has just been taken off") }
}

// Whether a tick is as it was, or is one of this home's and has only been hidden.
spec fn is_kept_or_hidden(before: State, after: State, home_id: Str, key: (Text, Text)) -> Bool {
  match (before.ticks.row(key), after.ticks.row(key)) {
    (some(was), some(now)) => peek(now) == peek(was)
      and (now.owner == was.owner or (key.0 == home_id and now.owner == earlier_families))
    (none, none) => true
    else => false
  }
}

// Whether the family at a tick's home could read it.
spec fn is_shown(db: State, key: (Text, Text)) -> Bool { db.ticks.row(key)?.owner == key.0 }

// A tick says that the house was empty that day, so the next family sees none of them.
fn hide_ticks(edit db: State, user: User, home_id: Str) {
  proved require not access.is_hidden(db, user, home_id)
  claim every key: (Text, Text) { is_kept_or_hidden(old db, db, home_id, key) }
  claim every key: (Text, Text) {
    key.0 != home_id or home_id == earlier_families or not is_shown(db, key)
  }

  keys = db.ticks.keys_in(:under(home_id))
  for done, key in keys {
    invariant every other: (Text, Text) { is_kept_or_hidden(old db, db, home_id, other) }
    invariant every i in 0..done { home_id == earlier_families or not is_shown(db, keys[i]) }

    tick = access.tick(db, user, key) else continue
    db.ticks.put(key, Private(earlier_families, tick))
  }
}

export mutation remove_home(user: User, edit db: State, home_id: Text) {
  access.permit(user, :manage_homes)
  if db.resident_count(home_id) > 0 {
    fail calls.invalid("Someone is listed at this home. Hand it over first.")
  }

  remove_ticks(edit db, home_id)
  db.households.remove(home_id)
  db.handovers.remove(home_id)
  db.homes.remove(home_id)
}

fn remove_ticks(edit db: State, home_id: Str) {
  claim every key: (Text, Text) {
    identical(db.ticks.row(key), if key.0 == home_id { none } else { (old db).ticks.row(key) })
  }

  keys = db.ticks.keys_in(:under(home_id))
  for key in keys {
    invariant every other: (Text, Text) {
      identical(db.ticks.row(other), (old db).ticks.row(other))
        or (other.0 == home_id and db.ticks.row(other) is none)
    }

    db.ticks.remove(key)
  }
}
