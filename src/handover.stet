// What the office does when a posting ends, or a lease does.
import calls { Seen }
import time { Date }
import server/backend { Now, User }
import server/private_rows { Private }
import ./access
import ./homes
import ./household
import ./state { State, earlier_families, peek }

// Who was listed at a home when the office decided to hand it over.
pub data Tenancy { home_id: Text, resident_ids: List<Text> }

// Takes the family off their home, which then stands empty until the next one `arrives`.
export mutation hand_over(
  user: User,
  edit db: State,
  now: Now,
  seen: Seen<Tenancy>,
  arrives: Date?,
) {
  access.permit(user, :manage_homes)
  home_id = seen.value.home_id
  _ = homes.find(db, home_id)
  resident_ids = homes.resident_ids(db, home_id)
  seen.check_unchanged(Tenancy { home_id, resident_ids })
  if resident_ids.is_empty() { fail calls.invalid("Nobody is listed at this home.") }

  // With nobody listed, the office may open the household, so this comes first.
  take_everyone_off(edit db, home_id)
  today = db.calendar.today(now)
  leaving = access.household(db, user, home_id)
  running = leaving.absence_on(today.day_number())?.plan
  empty_since = running?.leaves else today
  db.save_household(home_id, household.vacant(empty_since, arrival(arrives, running), today))
  hide_ticks_before(edit db, user, home_id, empty_since)
}

// The office can't see a date that's already recorded, so leaving theirs blank doesn't erase one.
// The end of a leave isn't kept, since that was the old family's own return.
fn arrival(entered: Date?, running: household.Plan?) -> Date? {
  if entered is none and running?.kind == :between_postings { running?.returns } else { entered }
}

fn take_everyone_off(edit db: State, home_id: Str) {
  spec before = db.residents
  for id in homes.resident_ids(db, home_id) {
    invariant every other: Text {
      db.residents.row(other) == before.row(other)
        or (before.row(other) == home_id and db.residents.row(other) is none)
    }

    if db.residents.get(id) == home_id { db.residents.remove(id) }
  }

  if db.resident_count(home_id) > 0 { panic("everyone has just been taken off") }
}

// Whether a tick is as it was, or is one of this home's and has only been hidden.
spec fn is_kept_or_hidden(before: State, after: State, home_id: Str, key: (Text, Text)) -> Bool {
  match (before.ticks.row(key), after.ticks.row(key)) {
    (some(was), some(now)) => peek(now) == peek(was)
      and (now.owner == was.owner or (key.0 == home_id and now.owner == earlier_families))
    (none, none) => true
    else => false
  }
}

fn hide_ticks_before(edit db: State, user: User, home_id: Str, day: Date) {
  claim every key: (Text, Text) { is_kept_or_hidden(old db, db, home_id, key) }

  for key in db.ticks.keys_in(:under(home_id)) {
    invariant every other: (Text, Text) { is_kept_or_hidden(old db, db, home_id, other) }

    tick = access.tick(db, user, key) else continue
    if tick.day < day { db.ticks.put(key, Private(earlier_families, tick)) }
  }
}

export mutation remove_home(user: User, edit db: State, home_id: Text) {
  access.permit(user, :manage_homes)
  if db.resident_count(home_id) > 0 {
    fail calls.invalid("Someone is listed at this home. Hand it over first.")
  }

  for key in db.ticks.keys_in(:under(home_id)) { db.ticks.remove(key) }
  db.households.remove(home_id)
  db.homes.remove(home_id)
}
