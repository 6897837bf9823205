import ./extras { Chore, Timetable }

// Day 4 was a Monday, so days 9 and 10 are a weekend, and so are 16 and 17.
const weekend: List<Weekday> = [:saturday, :sunday]

const weekly = Timing { wait: 7, lead: none }
const two_days_before = Timing { wait: none, lead: 2 }

// A check that's alone at its home is never an extra, so its forecast has just its own days.
fn forecast(timing: Timing, timetable: Timetable, today: Day, last_day: Day) -> List<Int> {
  alone = Chore { id: "taps", name: "Taps", timing, is_never_early: false, last_done: none }
  timetable.forecast([alone], today, last_day).map(visit => visit.day)
}

fn days_needed(timing: Timing, leaves: Day, returns: Day?, days_off: [Weekday] = []) -> List<Int> {
  forecast(timing, Timetable { spell: Spell { leaves, returns }, days_off }, leaves, 30)
}

test "the days off fall on the calendar's weekdays" (day: Day) {
  weekday = Weekday.all[time.Date.from_day_number(day).weekday() - 1]
  expect is_day_off(day, [weekday]) and not is_day_off(day + 1, [weekday])
}

test "idle days count from the later of the last check and the day the house emptied" {
  spell = Spell { leaves: 10, returns: none }
  expect next_due(weekly, spell, none, [])?.day == 17
  expect next_due(weekly, spell, 2, [])?.day == 17
  expect next_due(weekly, spell, 13, [])?.day == 20
}

test "nothing is due before the family leaves, or once they're back" {
  spell = Spell { leaves: 10, returns: 20 }
  for day in 0..30 {
    expect (due_today(weekly, spell, none, [], day) is not none) == (day is 17 | 18 | 19)
  }
}

test "a check that would run out on the day of the return comes forward a day" {
  expect days_needed(weekly, 0, 13) == [7]
  expect days_needed(weekly, 0, 14) == [7, 13]
  expect days_needed(weekly, 0, 15) == [7, 14]
  expect days_needed(weekly, 0, none) == [7, 14, 21, 28]
  expect days_needed(Timing { wait: 1, lead: none }, 0, 3) == [1, 2]
}

test "a check for the return is wanted once, and not after a short trip or with no date" {
  expect days_needed(two_days_before, 0, 20) == [18]
  expect days_needed(two_days_before, 0, 3) == [1]
  expect days_needed(two_days_before, 0, each(0, 1, 2)) == []
  expect days_needed(two_days_before, 0, none) == []
}

test "a routine check in the last days counts for the return too" {
  both = Timing { wait: 7, lead: 2 }
  expect days_needed(both, 0, 12) == [7, 10]
  expect days_needed(both, 0, 9) == [7]
  expect next_due(both, Spell { leaves: 0, returns: 9 }, none, [])?.reason == :homecoming
}

test "a check that falls on a day off moves back to the last working day" {
  expect days_needed(weekly, 3, 20, weekend) == [8, 15]
  expect days_needed(two_days_before, 0, 18, weekend) == [15]
}

test "a check for the return waits for a working day, if there's one before the return" {
  expect days_needed(two_days_before, 8, 12, weekend) == [11]
  expect days_needed(two_days_before, 0, 19, weekend) == [18]
}

test "nothing is wanted for a return if he has no working day after they leave" {
  expect days_needed(two_days_before, 8, 11, weekend) == []
  expect days_needed(two_days_before, 7, 11, weekend) == [8]
}

test "a check stays on a day off if there has been no working day since it was done" {
  expect days_needed(Timing { wait: 2, lead: none }, 8, 12, weekend) == [10, 11]
}

test "a late check is put down for today, and the next counts from then" {
  away = Timetable { spell: Spell { leaves: 0, returns: none }, days_off: [] }
  expect forecast(weekly, away, 10, 25) == [10, 17, 24]
  back = Timetable { ..away, spell: Spell { leaves: 0, returns: 10 } }
  expect forecast(weekly, back, 10, 25).is_empty()
}

type Nights = Int where 0 <= it <= 30
type ShortWait = Int where 1 <= it <= 12

// The model lives through the absence a day at a time, with a counter of idle days.
test "the forecast agrees with a handyman who counts the days" (
  nights: Nights,
  wait: ShortWait?,
  lead: LeadDays?,
) {
  var expected = List<Int>(), idle = 0
  for day in 1..nights {
    idle += 1
    runs_out = wait == idle or (day == nights - 1 and wait == idle + 1)
    if runs_out or lead == nights - day {
      expected.push(day)
      idle = 0
    }
  }

  expect days_needed(Timing { wait: wait.map(days => days), lead }, 0, nights) == expected
}

test "whatever his days off, no check waits too long, and the last is before the return" (
  nights: Nights,
  wait: ShortWait,
  lead: LeadDays?,
  days_off: List<Weekday>,
) {
  var previous = 0
  for day in days_needed(Timing { wait, lead }, 0, nights, days_off) + [nights] {
    expect day - previous <= wait and day <= nights
    previous = day
  }
}
