// Who may see and do what. Queries and mutations ask these functions, and don't test the user
// themselves.
import calls
import server/backend { User }
import server/private_rows { Private }
import ./household { Household, Plan }
import ./roles
import ./roles { Role }
import ./schedule { Spell }
import ./state { Check, Handover, State, Tick, peek }

// ## Duties

pub type Duty = list_homes | set_calendar | manage_homes | do_rounds

table has_duty(role: Role, duty: Duty) -> Bool {
  :handyman or :office | :list_homes or :set_calendar => true
  :office              | :manage_homes                => true
  :handyman            | :do_rounds                   => true
  _                    | _                            => false
}

table refusal(duty: Duty) -> Str {
  :list_homes or :set_calendar => "Only the handyman and the office can do that."
  :manage_homes                => "Only the office can do that."
  :do_rounds                   => "Only the handyman can do that."
}

pub fn may(user: User, duty: Duty) -> Bool { has_duty(roles.with_rank(user.role), duty) }

// The page asks this too, so that it offers only what the server would allow.
pub fn duties(user: User) -> List<Duty> { Duty.all.filter(duty => may(user, duty)) }

pub fn permit(user: User, duty: Duty) {
  if not may(user, duty) { fail calls.forbidden(refusal(duty)) }
}

// One check serves many homes, so what the handyman writes about one mustn't reach the others.
pub fn instructions(user: User, check: Check) -> Text {
  if may(user, :do_rounds) { check.instructions } else { "" }
}

// ## Homes

// The first row of the table in NOTES.md. The privacy proofs go by this, and not by the code below.
pub spec fn is_hidden(db: State, user: User, home_id: Str) -> Bool {
  is_vacant = db.homes.row(home_id) is not none and db.lists_nobody_at(home_id)
  user.role != Role.handyman.rank()
    and db.residents.row(user.id) != home_id
    and not (user.role == Role.office.rank() and is_vacant)
}

// Whether `user` may see when this home is empty. Whoever may see that may also change it.
pub fn may_see(db: State, user: User, home_id: Str) -> Bool {
  claim result == not is_hidden(db, user, home_id)

  if db.residents.get(user.id) == home_id { return true }
  match roles.with_rank(user.role) {
    :handyman => true
    :office => db.homes.has(home_id) and db.resident_count(home_id) == 0
    :resident => false
  }
}

// The only way to learn what's in a private row. It returns none if `user` may not.
pub fn open<T: Copy>(db: State, user: User, stored: Private<T>) -> read T? {
  from stored

  claim identical(result, if is_hidden(db, user, stored.owner) { none } else { peek(stored) })

  // Only the handyman gets into a home where other people live.
  claim if result is not none and user.role != Role.handyman.rank() {
    db.residents.get(user.id) == stored.owner
      or (user.role == Role.office.rank()
        and db.homes.has(stored.owner)
        and db.resident_count(stored.owner) == 0)
  }

  // A family always gets into their own, and the handyman into all.
  claim if db.residents.get(user.id) == stored.owner or user.role == Role.handyman.rank() {
    result is not none
  }

  if may_see(db, user, stored.owner) {
    stored.read(private_rows.read_as(stored.owner))
  } else {
    none
  }
}

pub fn find_household(db: State, user: User, home_id: Str) -> Household? {
  spec stored = db.households.row(home_id)
  claim identical(
    result,
    if stored is some(row)
        and not is_hidden(db, user, home_id)
        and not is_hidden(db, user, row.owner) {
      peek(row)
    } else {
      none
    },
  )

  if not may_see(db, user, home_id) { return none }
  saved = try db.households.get(home_id)
  open(db, user, saved)
}

// A stranger gets the same answer whether or not the home exists, and so does its last family.
pub fn household(db: State, user: User, home_id: Str) -> Household {
  claim if succeeds {
    not is_hidden(db, user, home_id) and identical(db.household_at(home_id), some(result))
  }

  claim if user.role == Role.handyman.rank() and db.households.has(home_id) { succeeds }

  find_household(db, user, home_id) else fail calls.not_found(
    "That home isn't yours to see, has changed hands or has been removed."
  )
}

pub fn tick(db: State, user: User, key: (Text, Text)) -> Tick? {
  stored = try db.ticks.get(key)
  open(db, user, stored)
}

pub spec fn readable_tick(db: State, user: User, key: (Text, Text)) -> Tick? {
  stored = try db.ticks.row(key)
  if is_hidden(db, user, stored.owner) { none } else { peek(stored) }
}

// The ticks at a home that `user` may see, with their ids, oldest first.
pub fn ticks(db: State, user: User, home_id: Str) -> List<(Text, Tick)> {
  claim every (id, saved) in result { readable_tick(db, user, (home_id, id)) == saved }
  claim every id: Text {
    if readable_tick(db, user, (home_id, id)) is some(saved) { result.has((id, saved)) }
  }

  claim result.strictly_sorted((a, b) => a.0 < b.0)

  rows = db.ticks.all().under(home_id).to_list()
  prove every (key, _) in rows { key.0 == home_id }
  prove every id: Text {
    if db.ticks.row((home_id, id)) is not none {
      any (key, _) in rows { key == (home_id, id) }
    }
  }

  var found = List<(Text, Tick)>()
  for at, ((_, id), stored) in rows {
    invariant every (seen, _) in found {
      every (key, _) in rows[at..] { seen < key.1 }
    }

    if open(db, user, stored) is some(saved) { found.push((id, saved)) }
  }

  found
}

// ## What a handover hides
//
// The top of handover.stet explains this.

// The spell in which an absence's idle days count. Only the handyman's goes back past a handover,
// since that would tell anyone else when the last family left.
pub fn spell(db: State, user: User, home_id: Str, plan: Plan) -> Spell {
  claim result.returns == plan.spell().returns
  claim if user.role == Role.handyman.rank() {
    peek(db.idle_days_start(home_id, plan.leaves)) is some(day)
      and result.leaves == day.day_number()
  } else {
    result == plan.spell()
  }

  // For him, an absence that takes in the day of a handover counts from its own start or the day
  // the house had emptied, whichever is earlier. One that begins after it counts from its own.
  claim if user.role == Role.handyman.rank()
      and db.handovers.row(home_id) is some(handover)
      and plan.spell().covers(handover.day.day_number()) {
    peek(handover.empty_since) is some(emptied)
      and result.leaves == min(plan.spell().leaves, emptied.day_number())
  }

  claim if not (db.handovers.row(home_id) is some(handover) and plan.leaves <= handover.day) {
    result == plan.spell()
  }

  if not may(user, :do_rounds) { return plan.spell() }
  stored = db.idle_days_start(home_id, plan.leaves)
  since = open(db, user, stored) else panic("the handyman may read every row")
  Spell { ..plan.spell(), leaves: since.day_number() }
}

// The handover that hides a home's past from `user`, if there's one.
pub fn hiding_handover(db: State, user: User, home_id: Str) -> Handover? {
  if may(user, :do_rounds) { none } else { db.handovers.get(home_id) }
}

// ## Listing people

pub fn check_may_move_in(db: State, user: User, person_id: Str, home_id: Str) {
  permit(user, :manage_homes)
  if person_id == user.id and db.resident_count(home_id) > 0 {
    fail calls.forbidden("You can't add yourself to a home where others live. Ask a colleague.")
  }
}

// Only those who are listed at a home say who else may be, whatever anyone's role.
pub fn may_answer(db: State, user: User, home_id: Str) -> Bool {
  db.residents.get(user.id) == home_id
}

pub fn check_may_answer(db: State, user: User, home_id: Str) {
  if not may_answer(db, user, home_id) {
    fail calls.forbidden("Only someone who is listed at that home can answer.")
  }
}
