// The whole server beside a model that's written from NOTES.md. The model lives a day at a time,
// with a counter of idle days for each check, and shares no code with the schedule.
import calls { Seen }
import random
import server/scenarios { TestClient, day, move_clock }
import ./absences
import ./home_page
import ./household { Plan }
import ./rounds
import ./scenes {
  added_check, added_home, as_seen, handyman, march, mark_never_early, office_adds,
  office_hands_over, play, resident_of, running_absence,
}
import ./state { SeenHome }

data ModelCheck { id: Text, wait: Int, lead: Int, is_marked: Bool }

// Days are counted from March 1. `trip` is the absence that's running or to come, and `seen_ticks`
// has the day of each tick that the family can see. Their own count of idle days, `seen_idle`,
// starts again at a handover, and `is_seen_done` says which checks have been done since.
data ModelHome {
  id: Text,
  name: Text,
  family: TestClient,
  trip: (Int, Int)? = none,
  last_return: Int = -1,
  idle: List<Int> = [0, 0],
  seen_idle: List<Int> = [0, 0],
  is_done: List<Bool> = [false, false],
  seen_ticks: List<Int> = [],
  handovers: Int = 0,
  handed_over_on: Int? = none,
  is_seen_done: List<Bool> = [false, false],
}

fn date(days_in: Int) -> Date { march(1).plus_days(days_in) else panic("that's a date") }

// The model counts the handovers itself, so the server refuses its calls if the counts differ.
fn ModelHome.as_seen(self) -> SeenHome { SeenHome { id: @id, handovers: @handovers } }

fn ModelHome.is_empty(self, today: Int) -> Bool { @trip is some(trip) and trip.0 <= today }

fn ModelHome.standing(self, at: Int, check: ModelCheck, today: Int) -> Standing {
  (idle, nights_left) = (@idle[at], (@trip?.1 else panic("it's occupied")) - today)
  if @is_done[at] { return :done }
  if idle > check.wait { return :late }

  // How many days ago each ground arose. The older one is named, or the return if they tie.
  idle_for = idle - check.wait
  on_eve = nights_left == 1 and idle > 0 and idle + 1 == check.wait
  wanted_for = if idle + nights_left > check.lead { check.lead - nights_left } else { -1 }
  if on_eve or wanted_for >= max(0, idle_for) { return :due_for_return }
  if idle_for == 0 { :due } else { :waiting }
}

fn ModelHome.pass_a_night(edit self, today: Int) {
  @idle = if @is_empty(today) { @idle.map(days => days + 1) } else { [0, 0] }
  @seen_idle = if @is_empty(today) { @seen_idle.map(days => days + 1) } else { [0, 0] }
  @is_done = [false, false]
  if @trip?.1 == today + 1 { (@trip, @last_return) = (none, today + 1) }
}

fn ModelHome.due(self, needed: [ModelCheck], today: Int) -> List<Bool> {
  List.filled_by(2, at => @standing(at, needed[at], today) is :late | :due | :due_for_return)
}

// The day on which each check would fall due, if he did today those that `does` says.
fn ModelHome.days_due(self, needed: [ModelCheck], today: Int, does: [Bool]) -> List<Int?> {
  var home = copy self, found: List<Int?> = [none, none], now = today
  for at in 0..2 {
    if does[at] { home.idle[at] = 0 }
  }

  loop {
    home.pass_a_night(now)
    now += 1
    if not home.is_empty(now) { return found }
    for at, is_due in home.due(needed, now) {
      if is_due and found[at] is none { found[at] = now }
    }
  }
}

// Whether each check is due or an extra.
fn ModelHome.left(self, needed: [ModelCheck], today: Int) -> List<Bool> {
  due = @due(needed, today)
  if not due.has(true) and not @is_done.has(true) { return due }
  own_days = @days_due(needed, today, [false, false])
  all_he_may = List.filled_by(2, at => due[at] or not needed[at].is_marked)
  unavoidable = @days_due(needed, today, all_he_may).filter_map(it => it).min() else 1_000
  List.filled_by(2, at => {
    is_sooner = own_days[at] is some(own) and own < unavoidable
    due[at] or (not needed[at].is_marked and not @is_done[at] and is_sooner)
  })
}

// The days of the next four weeks on which he'd come, if he did all that's left on each.
fn ModelHome.visit_days(self, needed: [ModelCheck], today: Int) -> List<Date> {
  var home = copy self, found = List<Date>()
  for now in today..today + 28 {
    if home.is_empty(now) and home.due(needed, now).has(true) {
      found.push(date(now))
      left = home.left(needed, now)
      for at in 0..2 {
        if left[at] { home.idle[at] = 0 }
      }
    }

    home.pass_a_night(now)
  }

  found
}

// Both checks have idle days, and one is wanted for the return.
fn ModelHome.keeps_days_from_family(self) -> Bool {
  (leaves, returns) = @trip else return false
  @handed_over_on == leaves and (@is_seen_done.has(false) or returns == leaves + 1)
}

fn ModelHome.go_away(edit self, today: Int, leaves: Int, returns: Int) {
  if @trip is not none { return }
  recording =
    Server.absences.record(@as_seen(), Plan { leaves: date(leaves), returns: date(returns) })

  if leaves == @last_return {
    expect @family.send(recording) fails e and e.message.contains("a night at home")
    return
  }

  @family.send(recording)
  @trip = (leaves, returns)
}

fn ModelHome.come_home(edit self, today: Int) {
  if not @is_empty(today) { return }
  @family.send(Server.absences.come_home(@as_seen(), Seen.of(running_absence(@family, @id))))
  if @trip?.0 != today { @last_return = today }
  @trip = none
}

fn ModelHome.tick(edit self, hal: TestClient, at: Int, check: ModelCheck, today: Int) {
  ticking = Server.rounds.tick(@as_seen(), check.id)
  if @is_done[at] or not @is_empty(today) {
    expect hal.send(ticking) fails e and e.kind is :invalid
    return
  }

  hal.send(ticking)
  @note_tick(at, today)
}

fn ModelHome.tick_all(edit self, hal: TestClient, needed: [ModelCheck], today: Int) {
  if not @is_empty(today) { return }
  places = [0, 1].filter(at => @left(needed, today)[at])
  check_ids = places.map(at => needed[at].id)
  seen = rounds.ChecksLeft { home_id: @id, day: date(today), check_ids }
  hal.send(Server.rounds.tick_all(Seen.of(seen)))
  for at in places { @note_tick(at, today) }
}

fn ModelHome.note_tick(edit self, at: Int, today: Int) {
  @idle[at] = 0
  @seen_idle[at] = 0
  @is_done[at] = true
  @is_seen_done[at] = true
  @seen_ticks.push(today)
}

// The same account comes back as the next family, which spares an invitation.
fn ModelHome.hand_over(edit self, today: Int, arrives: Int) {
  office_hands_over(@id, arrives: date(arrives))
  office_adds(@id, @name)
  @trip = if arrives == today { none } else { (today, arrives) }
  (@last_return, @seen_idle, @seen_ticks) = (-1, [0, 0], [])
  (@handed_over_on, @is_seen_done) = (today, [false, false])
  @handovers += 1
}

fn ModelHome.compare(self, board: rounds.Rounds, needed: [ModelCheck], today: Int) {
  page = @family.send(Server.home_page.get(@id, 1_000))
  expect page.history.map(entry => entry.day) == @seen_ticks.reversed().map(ticked => date(ticked))
  expect page.visit_days
    == if @keeps_days_from_family() { none } else { some(@visit_days(needed, today)) }

  listed = (board.visits + board.can_wait).filter(home => home.id == @id)
  if not @is_empty(today) {
    expect listed.is_empty() and page.jobs.is_empty()
    return
  }

  standings = List.filled_by(2, at => @standing(at, needed[at], today))
  expect listed.size == 1 and listed[0].jobs.map(job => job.standing) == standings
  expect listed[0].to_do == standings.count(it => it is not :done and it is not :waiting)
  expect board.can_wait.has(listed[0]) == standings.all(it => it is :waiting)
  expect listed[0].jobs.map(job => job.idle_days) == @idle
  expect page.jobs.map(job => job.idle_days) == @seen_idle

  (due, left) = (@due(needed, today), @left(needed, today))
  extras = [0, 1].filter(at => left[at] and not due[at])
  own_days = @days_due(needed, today, [false, false])
  expect listed[0].extras.map(job => (job.check_id, job.next))
    == extras.map(at => (needed[at].id, own_days[at].map(date)))
  expect listed[0].next_visit == @days_due(needed, today, left).filter_map(it => it).min().map(date)
}

test "the board and each family's screen agree with a model that counts the days" (seed: u8)
    with scenarios {
  set_time_limit(2m)
  play(() => {
    var rng = random.new(seed), today = 0
    hal = handyman()
    needed = [("Taps", 1 + rng.below(3), 0), ("Air", 2 + rng.below(4), 1 + rng.below(3))].map(
      ((name, wait, lead)) => ModelCheck {
        id: added_check(hal, name, wait, schedule.LeadDays.of(lead)),
        wait,
        lead,
        is_marked: rng.below(4) == 0,
      }
    )

    for at, name in ["Taps", "Air"] {
      if needed[at].is_marked { mark_never_early(hal, name) }
    }

    var model = ["ann", "bo"].map(name => {
      id = added_home(name)
      ModelHome { id, name, family: resident_of(id, name) }
    })

    while today < 28 {  // A session lasts 30 days.
      (which, at, leaves) = (rng.below(2), rng.below(2), today + rng.below(2))
      match rng.below(17) {
        0..=3 => model[which].go_away(today, leaves, leaves + 1 + rng.below(9))
        4..=8 => model[which].tick(hal, at, needed[at], today)
        9 => model[which].come_home(today)
        10 => model[which].hand_over(today, today + rng.below(7))
        11 => model[which].tick_all(hal, needed, today)
        else => {
          move_clock(day)
          for edit home in model { home.pass_a_night(today) }
          today += 1
        }
      }

      board = hal.send(Server.rounds.today())
      for home in model { home.compare(board, needed, today) }
    }
  })
}
