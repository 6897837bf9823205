// The handyman's list of what an empty house needs.
import calls { Edit, Seen }
import server/backend { User }
import ./access
import ./household { Note }
import ./schedule { IdleDays, LeadDays, Timing }
import ./state { Check, Name, State }
import ./unique_names

// `only_at` has the ids of the homes that need it, or is empty if they all do.
pub data CheckDetails {
  name: Name,
  instructions: Note = "",
  wait: IdleDays? = none,
  lead: LeadDays? = none,
  only_at: List<Text> = [],
  is_never_early: Bool = false,
}

pub data ListedCheck { key id: Text, details: CheckDetails }

export query list(user: User, db: State) -> List<ListedCheck> {
  access.permit(user, :do_rounds)
  db.checks.all().map(row => ListedCheck { id: row.key(), details: shown(row.value()) })
}

export mutation add(user: User, edit db: State, details: CheckDetails) -> Text {
  access.permit(user, :do_rounds)
  id = db.new_public_id("check")
  save(edit db, id, details)
  id
}

export mutation update(
  user: User,
  edit db: State,
  id: Text,
  change: Edit<CheckDetails>,
) -> CheckDetails {
  access.permit(user, :do_rounds)
  details = change.over(shown(find(db, id)))
  save(edit db, id, details)
  details
}

export mutation remove(user: User, edit db: State, seen: Seen<ListedCheck>) {
  access.permit(user, :do_rounds)
  id = seen.value.id
  seen.check_unchanged(ListedCheck { id, details: shown(db.checks.get(id) else return) })
  db.checks.remove(id)
}

const usual_checks: List<CheckDetails> = [
  CheckDetails {
    name: "Run the taps",
    instructions: "Run each tap and shower for two minutes, and flush the toilets.",
    wait: 7,
    lead: 2,
  },
  CheckDetails {
    name: "Start the generator",
    instructions: "Run it under load for 15 minutes. Look at the fuel and the oil.",
    wait: 14,
  },
  CheckDetails {
    name: "Walk the house",
    instructions: "Look for leaks, damp and pests, and try the doors and windows.",
    wait: 4,
  },
  CheckDetails {
    name: "Air the rooms",
    instructions: "Open the windows for an hour, and lock them again.",
    wait: 10,
    lead: 3,
  },
  CheckDetails { name: "Switch on the fridge and water heater", lead: 1 },
]

export mutation add_usual(user: User, edit db: State) {
  access.permit(user, :do_rounds)
  if db.checks.size() > 0 { fail calls.invalid("Someone has started the list already.") }
  for details in usual_checks {
    id = db.new_public_id("check")
    save(edit db, id, details)
  }
}

pub fn find(db: State, id: Str) -> Check {
  db.checks.get(id) else fail calls.not_found("That check has been removed from the list.")
}

fn save(edit db: State, id: Str, details: CheckDetails) {
  CheckDetails { name, instructions, wait, lead, only_at, is_never_early } = details
  if wait is none and lead is none {
    fail calls.invalid("Give it idle days, or days before a return, or both.", field: "wait")
  }

  saved = db.checks.all().map(row => (row.key(), row.value().name))
  unique_names.check_is_free("check", id, name, saved)
  timing = Timing { wait, lead }
  db.checks.put(id, Check { name, instructions, timing, only_at, is_never_early })
}

fn shown(saved: Check) -> CheckDetails {
  Check { name, instructions, timing, only_at, is_never_early } = saved
  CheckDetails { name, instructions, wait: timing.wait, lead: timing.lead, only_at, is_never_early }
}
