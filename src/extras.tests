// Day 4 was a Monday. These tests number the days as March 2027 does, whose Monday is the 1st.
fn march(date: Int) -> Day { date + 3 }

fn away(leaves: Int, returns: Int?, days_off: [Weekday] = []) -> Timetable {
  Timetable { spell: Spell { leaves: march(leaves), returns: returns.map(march) }, days_off }
}

fn chore(name: Str, wait: schedule.IdleDays?, lead: schedule.LeadDays? = none) -> Chore {
  Chore { id: name, name, timing: Timing { wait, lead }, is_never_early: false, last_done: none }
}

const lodge: List<Chore> = [
  chore("Walk", 4), chore("Taps", 6), chore("Generator", 14), chore("Fridge", none, 1),
]

fn with_done(chores: [Chore], name: Str, date: Int) -> List<Chore> {
  chores.map(it => if it.name == name { Chore { ..it, last_done: march(date) } } else { it })
}

fn with_marked(chores: [Chore], name: Str) -> List<Chore> {
  chores.map(it => if it.name == name { Chore { ..it, is_never_early: true } } else { it })
}

// As in "Walk, +Taps, next 9".
fn card_on(date: Int, timetable: Timetable, chores: [Chore]) -> Text {
  card = timetable.card(chores, march(date))
  next: Text = if card.next_visit is some(day) { "next {day - march(0)}" } else { "no more" }
  (card.due.map(it => it.name) + card.extras.map(it => "+{it.name}") + [next]).join(", ")
}

test "an extra is a check that would fall due before the visit that he can't avoid" {
  expect card_on(5, away(1, 20), lodge) == "Walk, +Taps, next 9"
  expect card_on(5, away(1, none), lodge) == "Walk, +Taps, next 9"

  // One that falls due on that very day isn't.
  expect card_on(5, away(1, 20), [chore("Walk", 4), chore("Air", 7)]) == "Walk, +Air, next 9"
  expect card_on(5, away(1, 20), [chore("Walk", 4), chore("Air", 8)]) == "Walk, next 9"
}

test "a home has extras only on a day when a check is due, late or done" {
  expect card_on(4, away(1, 20), lodge) == "next 5"
  expect card_on(4, away(1, 20), with_done(lodge, "Generator", 4)) == "+Walk, +Taps, next 8"
  expect card_on(6, away(1, 20), lodge) == "Walk, +Taps, next 10"
  expect card_on(6, away(1, 20), with_done(lodge, "Walk", 5)) == "next 7"
  expect card_on(5, away(1, 20), []) == "no more"
}

test "a marked check is never an extra, and holds the next visit to its day until it's done" {
  marked = with_marked(lodge, "Taps")
  expect card_on(5, away(1, 20), marked) == "Walk, next 7"
  expect card_on(5, away(1, 20), with_done(marked, "Taps", 5)) == "Walk, next 9"
  expect card_on(7, away(1, 20), with_done(marked, "Walk", 5)) == "Taps, +Walk, next 11"
}

test "if no visit would be left, every check that would still fall due is an extra" {
  expect card_on(5, away(1, 8), lodge) == "Walk, next 7"
  expect card_on(5, away(1, 8), lodge[..3]) == "Walk, +Taps, no more"
}

test "a check for the return is only an extra once its days have begun" {
  chores = [chore("Walk", 5), chore("Fridge", none, 3)]
  expect card_on(6, away(1, 10), chores) == "Walk, next 7"

  // He's there late, on a Saturday off. The fridge would otherwise wait for Monday.
  expect card_on(6, away(1, 9, [:saturday, :sunday]), chores) == "Walk, +Fridge, no more"
}

test "a tick that a new time zone has put in the future is a visit, and keeps its own day" {
  expect card_on(4, away(1, 20), with_done(lodge, "Walk", 5)) == "+Taps, next 9"
}
