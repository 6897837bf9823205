// Day 4 was a Monday. These tests number the days as March 2027 does, whose Monday is the 1st.
fn march(date: Int) -> Day { date + 3 }

fn away(leaves: Int, returns: Int?, days_off: [Weekday] = []) -> Timetable {
  Timetable { spell: Spell { leaves: march(leaves), returns: returns.map(march) }, days_off }
}

fn chore(name: Str, wait: schedule.IdleDays?, lead: schedule.LeadDays? = none) -> Chore {
  Chore { id: name, name, timing: Timing { wait, lead }, is_never_early: false, last_done: none }
}

const lodge: List<Chore> = [
  chore("Walk", 4), chore("Taps", 6), chore("Generator", 14), chore("Fridge", none, 1),
]

fn with_done(chores: [Chore], name: Str, date: Int) -> List<Chore> {
  chores.map(it => if it.name == name { Chore { ..it, last_done: march(date) } } else { it })
}

fn with_marked(chores: [Chore], name: Str) -> List<Chore> {
  chores.map(it => if it.name == name { Chore { ..it, is_never_early: true } } else { it })
}

// As in "Walk, +Taps, next 9".
fn card_on(date: Int, timetable: Timetable, chores: [Chore]) -> Text {
  card = timetable.card(chores, march(date))
  next: Text = if card.next_visit is some(day) { "next {day - march(0)}" } else { "no more" }
  (card.due.map(it => it.name) + card.extras.map(it => "+{it.name}") + [next]).join(", ")
}

test "an extra is a check that would fall due before the visit that he can't avoid" {
  expect card_on(5, away(1, 20), lodge) == "Walk, +Taps, next 9"
  expect card_on(5, away(1, none), lodge) == "Walk, +Taps, next 9"

  // One that falls due on that very day isn't.
  expect card_on(5, away(1, 20), [chore("Walk", 4), chore("Air", 7)]) == "Walk, +Air, next 9"
  expect card_on(5, away(1, 20), [chore("Walk", 4), chore("Air", 8)]) == "Walk, next 9"
}

test "a home has extras only on a day when a check is due, late or done" {
  expect card_on(4, away(1, 20), lodge) == "next 5"
  expect card_on(4, away(1, 20), with_done(lodge, "Generator", 4)) == "+Walk, +Taps, next 8"
  expect card_on(6, away(1, 20), lodge) == "Walk, +Taps, next 10"
  expect card_on(6, away(1, 20), with_done(lodge, "Walk", 5)) == "next 7"
  expect card_on(5, away(1, 20), []) == "no more"
}

test "a marked check is never an extra, and holds the next visit to its day until it's done" {
  marked = with_marked(lodge, "Taps")
  expect card_on(5, away(1, 20), marked) == "Walk, next 7"
  expect card_on(5, away(1, 20), with_done(marked, "Taps", 5)) == "Walk, next 9"
  expect card_on(7, away(1, 20), with_done(marked, "Walk", 5)) == "Taps, +Walk, next 11"
}

test "if no visit would be left, every check that would still fall due is an extra" {
  expect card_on(5, away(1, 8), lodge) == "Walk, next 7"
  expect card_on(5, away(1, 8), lodge[..3]) == "Walk, +Taps, no more"
}

test "a check for the return is only an extra once its days have begun" {
  chores = [chore("Walk", 5), chore("Fridge", none, 3)]
  expect card_on(6, away(1, 10), chores) == "Walk, next 7"

  // He's there late, on a Saturday off. The fridge would otherwise wait for Monday.
  expect card_on(6, away(1, 9, [:saturday, :sunday]), chores) == "Walk, +Fridge, no more"
}

test "a tick that a new time zone has put in the future is a visit, and keeps its own day" {
  expect card_on(4, away(1, 20), with_done(lodge, "Walk", 5)) == "+Taps, next 9"
}

// ## Beside a model

// The model is written from NOTES.md. It only asks the schedule whether a check is due on a day,
// and finds any other day by trying each in turn.
type ShortWait = Int where 1 <= it <= 9
type ShortLead = Int where 1 <= it <= 4
type SmallDate = Int where 1 <= it <= 24
data DrawnCheck { wait: ShortWait?, lead: ShortLead?, is_marked: Bool, done: SmallDate? }
type DrawnChecks = List<DrawnCheck> where it.size <= 5
data Model { timetable: Timetable, chores: List<Chore> }

fn model_of(checks: [DrawnCheck], timetable: Timetable, today: Day) -> Model {
  chores = List.filled_by(checks.size, at => Chore {
    ..chore("{at}", checks[at].wait.map(it => it), checks[at].lead.map(it => it)),
    is_never_early: checks[at].is_marked,
    last_done: checks[at].done.map(date => min(march(date), today + 1)),
  })

  Model { timetable, chores }
}

fn Model.due(self, day: Day) -> List<Text> {
  Timetable { spell, days_off } = @timetable
  @chores
    .filter(it => schedule.due_today(it.timing, spell, it.last_done, days_off, day) is not none)
    .map(it => it.name)
}

fn Model.after_doing(self, names: [Text], day: Day) -> Model {
  Model {
    ..self,
    chores: @chores.map(it => if names.has(it.name) and (it.last_done else 0) < day {
      Chore { ..it, last_done: day }
    } else {
      it
    }),
  }
}

fn Model.next_visit(self, today: Day) -> Day? {
  for day in today..today + 50 {
    if not @due(day).is_empty() { return day }
  }

  none
}

fn Model.extras(self, today: Day) -> List<Text> {
  due = @due(today)
  done = @chores.filter(it => (it.last_done else 0) >= today).map(it => it.name)
  if due.is_empty() and done.is_empty() { return [] }
  unmarked = @chores.filter(it => not it.is_never_early).map(it => it.name)
  unavoidable = @after_doing(unmarked + due, today).next_visit(today) else (today + 50)
  by_then = @due(min(unavoidable, @timetable.spell.returns else unavoidable) - 1)
  unmarked.filter(name => by_then.has(name) and not due.has(name) and not done.has(name))
}

fn Model.visits(self, today: Day, last_day: Day, does_extras: Bool) -> List<PlannedVisit> {
  day = @next_visit(today) else return []
  if day > last_day { return [] }
  visit = PlannedVisit { day, due: @due(day), extras: if does_extras { @extras(day) } else { [] } }
  [visit] + @after_doing(visit.due + visit.extras, day).visits(day + 1, last_day, does_extras)
}

test "a card agrees with the model, and holds still as he ticks off what it lists" (
  checks: DrawnChecks,
  leaves: ShortWait,
  returns: SmallDate?,
  days_off: List<Weekday>,
) {
  timetable = away(leaves, returns.map(date => leaves + date), days_off)
  for date in leaves..leaves + (returns else 24) {
    today = march(date)
    var model = model_of(checks, timetable, today)
    card = timetable.card(model.chores, today)
    expect card.due.map(it => it.name) == model.due(today)
    expect card.extras.map(it => it.name) == model.extras(today)

    var left = card.due + card.extras
    while left.pop() is some(ticked) {
      model = model.after_doing([ticked.name], today)
      now = timetable.card(model.chores, today)
      expect now.due + now.extras == left and now.next_visit == card.next_visit
    }

    expect card.next_visit == model.next_visit(today).map(day => day)
  }
}

test "a forecast agrees with the model, and never has more visits than it would without extras" (
  checks: DrawnChecks,
  leaves: ShortWait,
  returns: SmallDate?,
  days_off: List<Weekday>,
  date: SmallDate,
) {
  (timetable, today) = (away(leaves, returns.map(it => leaves + it), days_off), march(date))
  model = model_of(checks, timetable, today)
  for last_day in [today, today + 6, today + 27] {
    planned = timetable.forecast(model.chores, today, last_day)
    expect planned == model.visits(today, last_day, does_extras: true)
    expect planned.size <= model.visits(today, last_day, does_extras: false).size
  }
}

test "with the usual checks and weekends off, 60 nights cost 18 visits on average, and not 24" {
  usual = [
    chore("Taps", 7, 2), chore("Generator", 14), chore("Walk", 4), chore("Air", 10, 3),
    chore("Fridge", none, 1),
  ]

  var with_extras = 0, without = 0
  for leaves in 1..=7 {
    timetable = away(leaves, leaves + 60, [:saturday, :sunday])
    with_extras += timetable.forecast(usual, march(1), march(70)).size
    without += Model { timetable, chores: usual }.visits(
      march(1),
      march(70),
      does_extras: false,
    ).size
  }

  expect ((with_extras + 3) / 7, (without + 3) / 7) == (18, 24)
}
