// What else to do at a visit, so as to save a trip. These are pure functions, which leave it to
// schedule.stet to say when a check falls due.
import ./schedule
import ./schedule { Day, Spell, Timing, Weekday }

// One check at one home.
pub data Chore { id: Text, name: Text, timing: Timing, is_never_early: Bool, last_done: Day? }

// A tick can have a later date than today's, if the time zone has been moved west since.
fn Chore.is_done(self, today: Day) -> Bool { @last_done is some(day) and day >= today }

fn Chore.last_done_if_ticked(self, today: Day) -> Day { max(@last_done else today, today) }

// What all of a home's checks go by during one absence.
pub data Timetable { spell: Spell, days_off: List<Weekday> }

fn Timetable.falls_due(self, timing: Timing, last_done: Day?) -> Int? {
  schedule.next_due(timing, @spell, last_done, @days_off)?.day
}

fn Timetable.is_due(self, chore: Chore, today: Day) -> Bool {
  schedule.due_today(chore.timing, @spell, chore.last_done, @days_off, today) is not none
}

// Whether `day` comes first. None stands for a day that never comes.
fn is_before(day: Int?, other: Int?) -> Bool {
  day is some(first) and not (other is some(second) and second <= first)
}

// The first day on which anything would fall due, if he did today the checks that `does` picks.
fn Timetable.visit_after(self, chores: [Chore], today: Day, does: fn(Chore) -> Bool) -> Int? {
  var first: Int? = none
  for chore in chores {
    last_done = if does(chore) { some(chore.last_done_if_ticked(today)) } else { chore.last_done }
    day = @falls_due(chore.timing, last_done)
    if is_before(day, first) { first = day }
  }

  first
}

// The visit that he can't avoid however much he does today, or none if he needn't come again.
fn Timetable.unavoidable_visit(self, chores: [Chore], today: Day) -> Int? {
  @visit_after(chores, today, chore => not chore.is_never_early or @is_due(chore, today))
}

fn Timetable.saves_a_trip(self, chore: Chore, today: Day, unavoidable: Int?) -> Bool {
  not chore.is_never_early
    and not @is_due(chore, today)
    and not chore.is_done(today)
    and is_before(@falls_due(chore.timing, chore.last_done), unavoidable)
}

// What's left to do at a home today. `next_visit` is when he's needed again if he does it all.
pub data Card { due: List<Chore>, extras: List<Chore>, next_visit: Int? }

pub fn Timetable.card(self, chores: [Chore], today: Day) -> Card {
  has_visit = chores.any(chore => @is_due(chore, today) or chore.is_done(today))
  unavoidable = @unavoidable_visit(chores, today)
  Card {
    due: chores.filter(chore => @is_due(chore, today)),
    extras: chores.filter(chore => has_visit and @saves_a_trip(chore, today, unavoidable)),
    next_visit: if has_visit { unavoidable } else { @visit_after(chores, today, _ => false) },
  }
}

// ## Looking ahead

// The names of the checks that he does on a day.
pub data PlannedVisit { day: Day, due: List<Text>, extras: List<Text> }

// The visits from `today` through `last_day`, if he does all that's listed on each day that
// something is due. A check that's already due is put down for today.
pub fn Timetable.forecast(self, chores: [Chore], today: Day, last_day: Day) -> List<PlannedVisit> {
  var planned = List<PlannedVisit>(), standing: List<Chore> = chores
  for day in today..last_day + 1 {
    if standing.any(chore => @is_due(chore, day)) { planned.push(@visit(edit standing, day)) }
  }

  planned
}

// Does all that's listed on a day that something is due.
fn Timetable.visit(self, edit chores: List<Chore>, day: Day) -> PlannedVisit {
  unavoidable = @unavoidable_visit(chores, day)
  made = PlannedVisit {
    day,
    due: chores.filter(chore => @is_due(chore, day)).map(chore => chore.name),
    extras: chores.filter(chore => @saves_a_trip(chore, day, unavoidable)).map(chore => chore.name),
  }

  for edit chore in chores {
    if @is_due(chore, day) or @saves_a_trip(chore, day, unavoidable) { chore.last_done = day }
  }

  made
}
