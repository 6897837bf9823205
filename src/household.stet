// One family's absences, and the ways in which they can change.
import calls
import time
import time { Date }
import ./schedule { Day, Spell }

pub type Note = Text where it.char_count() <= 1_000, "Keep the note to 1,000 characters."

pub type AbsenceKind = leave | between_postings

// What someone enters for an absence. `returns` is none until that day is known.
pub data Plan { kind: AbsenceKind = :leave, leaves: Date, returns: Date? = none, note: Note = "" }

pub fn Plan.spell(self) -> Spell {
  claim every day: Date {
    result.covers(day.day_number())
      == (@leaves <= day and not (@returns is some(back) and back <= day))
  }

  Spell { leaves: @leaves.day_number(), returns: @returns.map(back => back.day_number()) }
}

pub data Absence { key id: Int, plan: Plan }

// `notes` is what the handyman should always know, such as where the stopcock is.
pub data Household { notes: Note = "", absences: List<Absence> = [], last_id: Int = 0 }
  where are_all_apart(@absences)

fn are_all_apart(absences: [Absence]) -> Bool {
  absences.all(a => absences.all(b => a == b or are_apart(a.plan.spell(), b.plan.spell())))
}

// Whether the family has at least a night at home between the two.
pub fn are_apart(a: Spell, b: Spell) -> Bool {
  claim if result {
    every day: Int { not (a.covers(day) and b.covers(day)) }
  }

  claim if result {
    every day: Day {
      not (a.covers(day) and (b.covers(day - 1) or b.covers(day + 1)))
    }
  }

  // A night at home is enough.
  claim if a.returns is some(back) and back < b.leaves { result }
  claim if b.returns is some(back) and back < a.leaves { result }

  a.is_over(b.leaves - 1) or b.is_over(a.leaves - 1)
}

// The absence that leaves the home empty on this day.
pub fn Household.absence_on(self, day: Day) -> Absence? {
  claim (result is none) == every absence in @absences { not absence.plan.spell().covers(day) }

  // No other absence covers that day.
  claim every absence in @absences {
    if absence.plan.spell().covers(day) { result == absence }
  }

  @absences.first_where(absence => absence.plan.spell().covers(day))
}

// Whether it has begun, and the family hasn't spent a night at home since.
fn Plan.is_unbroken(self, today: Date) -> Bool {
  @leaves <= today and not (@returns is some(back) and back < today)
}

// The first day of the absence that's running, or that ends today.
pub fn Household.away_since(self, today: Date) -> Date? {
  claim (result is none) == every absence in @absences { not absence.plan.is_unbroken(today) }

  // It's the one that has the house empty today, or had it empty last night.
  claim every absence in @absences {
    spell = absence.plan.spell()
    if spell.covers(today.day_number()) or spell.covers(today.day_number() - 1) {
      result == absence.plan.leaves
    }
  }

  @absences.first_where(absence => absence.plan.is_unbroken(today))?.plan.leaves
}

pub fn Household.absence(self, id: Int) -> Absence {
  @absences.first_where(absence => absence.id == id)
    else fail calls.not_found("That absence has been canceled.")
}

pub fn Household.record(edit self, plan: Plan, today: Day) {
  // A trip within the next year is accepted, if it keeps clear of the others.
  claim if plan.spell().returns is some(back)
      and today <= plan.spell().leaves < back <= today + 365 {
    succeeds == every other in old @absences { are_apart(other.plan.spell(), plan.spell()) }
  }

  claim if succeeds {
    @absences == old @absences + [Absence { id: @last_id, plan }]
  }

  check_start(plan, today)
  check_return(plan, today)
  if plan.spell().is_over(today) {
    fail calls.invalid("Those dates have already passed.", field: "returns")
  }

  check_fits(@absences, plan)
  @last_id += 1
  @set_absences(@absences + [Absence { id: @last_id, plan }])
}

// An absence that has ended can be changed too, since a delayed family may not say so in time.
pub fn Household.change(edit self, id: Int, plan: Plan, today: Day) {
  claim if succeeds { @absences.has(Absence { id, plan }) }
  claim every absence in old @absences { absence.id == id or @absences.has(absence) }

  saved = @absence(id)
  if plan.leaves != saved.plan.leaves { check_start(plan, today) }
  check_return(plan, today)
  others = @absences.filter(absence => absence != saved)
  check_fits(others, plan)
  @set_absences(others + [Absence { id, plan }])
}

pub fn Household.cancel(edit self, id: Int) {
  @set_absences(@absences.filter(absence => absence.id != id))
}

// Ends the absence that's running, if there is one.
pub fn Household.come_home(edit self, today: Date) {
  // The home is occupied today, and no other absence is touched.
  claim every absence in @absences { not absence.plan.spell().covers(today.day_number()) }
  claim every absence in old @absences {
    absence.plan.spell().covers(today.day_number()) or @absences.has(absence)
  }

  running = @absence_on(today.day_number()) else return
  var kept = @absences.filter(absence => absence != running)

  // If they turned back on the day they left, the house never stood empty.
  if running.plan.spell().leaves < today.day_number() {
    kept.push(Absence { id: running.id, plan: Plan { ..running.plan, returns: today } })
  }

  @set_absences(kept)
}

// Whether it says no more than that the home is empty from today, and when the next family comes.
pub fn Household.is_bare(self, today: Date) -> Bool {
  @notes == "" and @absences.size <= 1 and @absences.all(absence => {
    Plan { kind, leaves, note, returns: _ } = absence.plan
    kind is :between_postings and leaves == today and note == ""
  })
}

// allow(slow-guard): It takes about 10 ms with three years full of absences.
fn Household.set_absences(edit self, take absences: List<Absence>) {
  proved require are_all_apart(absences)

  @absences = absences
}

// A date that's further off than this is taken for a slip in the year. Each year counts as a leap
// year, so that three whole years always fit.
pub const max_days_away = 3 * 366
const too_far = "Enter a date within three years of today."

fn check_start(plan: Plan, today: Day) {
  if (plan.spell().leaves - today).abs() > max_days_away {
    fail calls.invalid(too_far, field: "leaves")
  }
}

fn check_return(plan: Plan, today: Day) {
  Spell { leaves, returns } = plan.spell()
  back = returns else return
  if back <= leaves {
    fail calls.invalid("The return has to be after the day the house empties.", field: "returns")
  }

  if back - today > max_days_away { fail calls.invalid(too_far, field: "returns") }
}

fn check_fits(others: [Absence], plan: Plan) {
  claim succeeds == every other in others { are_apart(other.plan.spell(), plan.spell()) }

  clash = others.first_where(other => not are_apart(other.plan.spell(), plan.spell())) else return
  start = clash.plan.leaves
  fail calls.invalid(
    "That runs into the absence from {time.month_names[start.month - 1]} {start.day}, {start.year}."
      + " Change that one's dates instead, or leave a night at home between them."
  )
}
