import ./scenes { march, trip }

const first_of_march = march(1).day_number()

fn with_trips(plans: [Plan]) -> Household {
  var household = Household {}
  for plan in plans { household.record(plan, first_of_march) }
  household
}

fn empty_days(household: Household) -> List<Int> {
  days = march(1).through(march(31))
  days.filter(day => household.absence_on(day.day_number()) is not none).map(day => day.day)
}

test "a home is empty from the day they leave until the day before they return" {
  expect empty_days(with_trips([])) == []
  expect empty_days(with_trips([trip(29, none), trip(3, 6)])) == [3, 4, 5, 29, 30, 31]
}

test "two absences need a night at home between them" {
  clashing = each(trip(5, 10), trip(12, 14), trip(1, 31), trip(20, 25), trip(2, none))
  expect with_trips([trip(10, 20), clashing]) fails e
    and e.message.starts_with("That runs into the absence from March 10, 2027.")
  expect with_trips([trip(10, 20), trip(5, 9), trip(21, none)]).absences.size == 3
}

test "dates that are backward, over or years away are refused at their field" {
  var household = Household {}
  today = march(15).day_number()
  expect household.record(trip(20, each(19, 20)), today) fails e and e.field == "returns"
  expect household.record(trip(5, 15), today) fails e
    and e.message == "Those dates have already passed."

  for year in [27, 2031, 9999] {
    slip = Date.of(year, 3, 20) else panic("that's a date")
    expect household.record(Plan { leaves: slip }, today) fails e and e.field == "leaves"
    expect household.record(Plan { leaves: march(20), returns: slip }, today) fails e
      and e.field == "returns"
  }

  household.record(trip(5, 16), today)  // Someone who forgot can say so after they've left.
}

test "a change can't run into another absence, but can overlap its own old dates" {
  var household = with_trips([trip(2, 4), trip(10, 12)])
  expect household.change(1, trip(2, 10), first_of_march) fails _
  household.change(1, trip(3, 6), first_of_march)
  expect empty_days(household) == [3, 4, 5, 10, 11]
}

test "an early return ends only the absence that's running" {
  var household = with_trips([trip(2, 20), trip(25, 27)])
  household.come_home(march(5))
  expect empty_days(household) == [2, 3, 4, 25, 26]
}

test "coming home on the day they left takes the absence away" {
  var household = with_trips([trip(2, each(20, none))])
  household.come_home(march(2))
  expect household.absences.is_empty()
}

test "a family is still away on the day of their return, until they've spent a night" {
  household = with_trips([trip(2, 4), trip(6, none)])
  expect [1, 2, 4, 5, 6, 31].map(day => household.away_since(march(day))?.day else 0)
    == [0, 2, 2, 0, 6, 6]
}

test "a canceled absence's id isn't used again" {
  var household = with_trips([trip(2, 4)])
  household.cancel(1)
  household.record(trip(2, 4), first_of_march)
  expect household.absence(1) fails e and e.message == "That absence has been canceled."
}
