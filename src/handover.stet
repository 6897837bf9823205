// Handing a home over from one family to the next.
//
// The next family, and the office, must learn nothing of the last one's leave. Yet the house may
// have stood empty for weeks, and the handyman's idle days have to run on. So `hand_over` erases
// the household, starts a gap between postings today, and saves a `Handover`, which is in
// handover_record.stet. Four things follow from that:
//
// 1. The handyman keeps the past. The ticks, and the day that the house had emptied, get the owner
//    `earlier_families`, which `access.open` lets only him read. So `access.ticks` gives him more
//    than anyone else, and `access.spell` starts his absence sooner, at `State.idle_days_start`.
// 2. Everyone else may therefore work out other days for his visits than he does. visit_days.stet
//    gives them a list only if nothing that's hidden could move it. It can't look at what's hidden,
//    or the lack of a list would give that away, so it needs a last day for the hidden ticks.
// 3. That day is `Handover.hidden_until`. It can be after the handover, since a tick has the date
//    of the time zone that was then set, which may have been moved west since. No zone's date is
//    more than `zone_lag` days ahead of the handover's, so it's that many days later.
// 4. A form can stay open through a handover, and what was typed for one family mustn't reach the
//    next. So a screen is sent a `SeenHome`, which has the home's count of handovers. A form keeps
//    that as its `opened_for` and sends it back, and `check_same_hands` refuses it if the count has
//    gone up.
//
// Under "Handovers" in rules.stet, every change is held to what a handover may leave behind.
part home_removal

import calls { Seen }
import time
import time { Date }
import server/backend { Now, User }
import server/private_rows { Private }
import ./access
import ./homes
import ./household
import ./household { Absence, Household, Plan }
import ./requests
import ./roles { Role }
import ./state { Handover, SeenHome, State, earlier_families, peek }

// Who was listed at a home when the office decided to hand it over.
pub data Tenancy { home_id: Text, resident_ids: List<Text> }

// Whether a household says only that the home is empty from today, and when the next family comes,
// or nothing if they have. Not even its count of absences is the last family's.
spec fn is_all_that_stays(left: Household, running: Plan?, arrives: Date?, today: Date) -> Bool {
  if arrives == today { return left == Household {} }

  recorded = if running is some(plan) and plan.kind is :between_postings {
    plan.returns
  } else {
    none
  }

  gap = Plan {
    kind: :between_postings,
    leaves: today,
    returns: if arrives is none { recorded } else { arrives },
  }

  left.notes == "" and left.last_id == 1 and left.absences == [Absence { id: 1, plan: gap }]
}

// Clears a home of its last family, listed or not. It stands empty until the next one `arrives`.
export mutation hand_over(
  user: User,
  edit db: State,
  now: Now,
  seen: Seen<Tenancy>,
  arrives: Date?,
) {
  spec date = (old db).calendar.today(now)
  claim if succeeds {
    db.lists_nobody_at(seen.value.home_id)
      and db.has_nobody_waiting_at(seen.value.home_id)
      and db.household_at(seen.value.home_id) is some(left)
      and (old db).household_at(seen.value.home_id) is some(was)
      and is_all_that_stays(left, was.absence_on(date.day_number())?.plan, arrives, date)
  }

  // From the day that the next family arrives, the home is occupied, so nothing can fall due.
  claim if succeeds and arrives is some(first_day) {
    db.household_at(seen.value.home_id) is some(left)
      and every day: Date { day < first_day or left.absence_on(day.day_number()) is none }
  }

  // No home has the id that's let off here.
  claim if succeeds and seen.value.home_id != earlier_families {
    every key: (Text, Text) { key.0 != seen.value.home_id or not is_shown(db, key) }
  }

  // Only a night at home starts the idle days again, however often a home is handed over.
  claim if succeeds and (old db).household_at(seen.value.home_id) is some(was) {
    peek(db.idle_days_start(seen.value.home_id, date))
      == peek((old db).idle_days_start(seen.value.home_id, was.away_since(date) else date))
  }

  // It loses no idle day: neither those of the absence that it ends, nor, unless the family has
  // been home since the last handover, those from before that.
  claim if succeeds and (old db).household_at(seen.value.home_id) is some(was) {
    away_since = was.away_since(date) else date
    db.handovers.row(seen.value.home_id) is some(handover)
      and handover.day == date
      and peek(handover.empty_since) is some(emptied)
      and emptied <= away_since
      and if (old db).handovers.row(seen.value.home_id) is some(last) and away_since <= last.day {
        peek(last.empty_since) is some(earlier) and emptied <= earlier
      }
  }

  // It puts every form that's open at this home out of date.
  claim if succeeds {
    db.handover_count(seen.value.home_id) > (old db).handover_count(seen.value.home_id)
  }

  // Nothing that the family has saved can make it fail.
  claim if (old db).households.row(seen.value.home_id)?.owner == seen.value.home_id {
    succeeds == (check_handover(old db, user, seen, arrives, date) returns _)
  }

  (home_id, today) = (seen.value.home_id, db.calendar.today(now))
  check_handover(db, user, seen, arrives, today)

  // With nobody listed, the office may open the household, so this comes first.
  take_everyone_off(edit db, home_id)
  requests.end_all_at(edit db, home_id)
  leaving = access.household(db, user, home_id)
  running = leaving.absence_on(today.day_number())?.plan
  empty_since = db.idle_days_start(home_id, leaving.away_since(today) else today)
  db.handovers.put(home_id, Handover {
    day: today,
    empty_since,
    zone_lag: db.calendar.zone_lag(now),
    number: db.handover_count(home_id) + 1,
  })

  hide_ticks(edit db, user, home_id)
  db.save_household(home_id, fresh_household(today, arrival(arrives, running)))
}

fn check_handover(db: State, user: User, seen: Seen<Tenancy>, arrives: Date?, today: Date) {
  // The office can hand over any home, as long as its screen is up to date.
  claim succeeds
    == (user.role == Role.office.rank()
      and db.homes.row(seen.value.home_id) is not none
      and seen.value.resident_ids == homes.resident_ids(db, seen.value.home_id)
      and (check_arrival(arrives, today) returns _))

  access.permit(user, :manage_homes)
  home_id = seen.value.home_id
  _ = homes.find(db, home_id)
  seen.check_unchanged(Tenancy { home_id, resident_ids: homes.resident_ids(db, home_id) })
  check_arrival(arrives, today)
}

fn check_arrival(arrives: Date?, today: Date) {
  // Any day from today on is accepted, for three years of 366 days, and no other.
  claim succeeds
    == if arrives is some(day) {
      today <= day and day.day_number() <= today.day_number() + 3 * 366
    }

  if arrives is some(day) and not (0 <= time.days_between(today, day) <= household.max_days_away) {
    fail calls.invalid("Enter today or a later day, within three years.", field: "arrives")
  }
}

// The office can't see a date that's already recorded, so leaving theirs blank doesn't erase one.
// The end of a leave isn't kept, since that was the old family's own return.
fn arrival(entered: Date?, running: Plan?) -> Date? {
  if entered is none and running?.kind == :between_postings { running?.returns } else { entered }
}

// What a handover leaves. The home is empty from today, unless the next family is already in.
fn fresh_household(today: Date, arrives: Date?) -> Household {
  claim result.is_bare(today)

  if arrives == today { return Household {} }
  gap = Plan { kind: :between_postings, leaves: today, returns: arrives }
  Household { absences: [Absence { id: 1, plan: gap }], last_id: 1 }
}

fn take_everyone_off(edit db: State, home_id: Str) {
  claim db.lists_nobody_at(home_id)
  claim every id: Text {
    db.residents.row(id) == (old db).residents.row(id)
      or ((old db).residents.row(id) == home_id and db.residents.row(id) is none)
  }

  for id in homes.resident_ids(db, home_id) {
    if db.residents.get(id) == home_id { db.residents.remove(id) }
  }

  if db.resident_count(home_id) > 0 { panic("everyone has just been taken off") }
}

// Whether a tick is as it was, or is one of this home's and has only been hidden.
spec fn is_kept_or_hidden(before: State, after: State, home_id: Str, key: (Text, Text)) -> Bool {
  match (before.ticks.row(key), after.ticks.row(key)) {
    (some(was), some(now)) => peek(now) == peek(was)
      and (now.owner == was.owner or (key.0 == home_id and now.owner == earlier_families))
    (none, none) => true
    else => false
  }
}

// Whether the family at a tick's home could read it.
spec fn is_shown(db: State, key: (Text, Text)) -> Bool { db.ticks.row(key)?.owner == key.0 }

// A tick says that the house was empty that day, so the next family sees none of them.
fn hide_ticks(edit db: State, user: User, home_id: Str) {
  proved require not access.is_hidden(db, user, home_id)
  claim every key: (Text, Text) { is_kept_or_hidden(old db, db, home_id, key) }
  claim every key: (Text, Text) {
    key.0 != home_id or home_id == earlier_families or not is_shown(db, key)
  }

  keys = db.ticks.keys_in(:under(home_id))
  for done, key in keys {
    invariant every other: (Text, Text) { is_kept_or_hidden(old db, db, home_id, other) }
    invariant every i in 0..done { home_id == earlier_families or not is_shown(db, keys[i]) }

    tick = access.tick(db, user, key) else continue
    db.ticks.put(key, Private(earlier_families, tick))
  }
}

// ## Forms that were opened before it

// Only call this for someone who may see the home, since a handover hints that it's empty.
pub fn check_same_hands(db: State, home: SeenHome) {
  claim succeeds == db.is_in_same_hands(home)

  if home.handovers == db.handover_count(home.id) { return }
  name = homes.find(db, home.id).name
  fail calls.invalid("{name} has changed hands since you opened this, so nothing was saved.")
}
