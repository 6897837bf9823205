// The rules that every change to the saved data has to follow.
part of state

pub State is saved_state.Stored {
  keeps_members = true
  keeps_jobs = true
  staff_role = Role.office.rank()  // An export that takes `Staff` is only for the office.

  // This runs after every change, whichever mutation, job or sign-up made it. A `proved require`
  // has its rule proved for all of them too, and only does that here, so this lists the rules. What
  // each asks is further down, under the same heading. state.tests breaks each on purpose.
  fn rules(before: State, after: State, edit tx: saved_state.Tx) {
    // A new table won't compile until it's listed here, as a reminder to give it a rule.
    State {
      names: _,
      homes: _,
      checks: _,
      residents: _,
      requests: _,
      households: _,
      ticks: _,
      handovers: _,
      calendar: _,
      ids_made: _,
    } = after

    // ## Homes and people

    kept_names =
      tx.keeps_rule("only the office can set someone else's name", sets_own_name(before, after, tx))
    proved require kept_names

    kept_homes = tx.keeps_rule(
      "only the office changes the homes, or takes someone off one",
      leaves_homes_to_office(before, after, tx),
    )
    proved require kept_homes

    kept_welcome = tx.keeps_rule(
      "the office lists someone, but with a family only if one of them agrees",
      lists_with_consent(before, after, tx),
    )
    proved require kept_welcome

    kept_asking = tx.keeps_rule(
      "only the office makes a request, and not for themselves",
      asks_as_office(before, after, tx),
    )
    proved require kept_asking

    kept_requests = tx.keeps_rule(
      "only the office or that family ends a request",
      may_end_requests(before, after, tx),
    )
    proved require kept_requests

    // ## The checks and the calendar

    kept_checks = tx.keeps_rule(
      "only the handyman changes the checks",
      leaves_checks_to_handyman(before, after, tx),
    )
    proved require kept_checks

    kept_calendar = tx.keeps_rule(
      "a resident can't change the time zone or the days off",
      may_set_calendar(before, after, tx),
    )
    proved require kept_calendar

    // ## Absences

    kept_absences = tx.keeps_rule(
      "a family's absences are changed by them or the handyman",
      may_change_households(before, after, tx),
    )
    proved require kept_absences

    kept_owners =
      tx.keeps_rule("a household belongs to its own home", files_households_right(before, after))
    proved require kept_owners

    kept_traceless = tx.keeps_rule(
      "an absence or a tick leaves no trace in what others see",
      leaves_no_trace(before, after, tx),
    )
    proved require kept_traceless

    // ## Handovers

    kept_bare = tx.keeps_rule(
      "a family's dates and notes go when the last of them does",
      leaves_homes_bare(before, after, tx),
    )
    proved require kept_bare

    kept_quiet = tx.keeps_rule("a handover hides every tick", hides_ticks(before, after))
    proved require kept_quiet

    kept_handovers = tx.keeps_rule(
      "only the office records a handover, and leaves nobody listed",
      hands_over_as_office(before, after, tx),
    )
    proved require kept_handovers

    kept_count =
      tx.keeps_rule("each handover of a home has the next number", counts_handovers(before, after))
    proved require kept_count

    // ## Ticks

    kept_honest = tx.keeps_rule(
      "a tick has the day it was made and the handyman who made it",
      ticks_honestly(before, after, tx),
    )
    proved require kept_honest

    kept_empty =
      tx.keeps_rule("nothing is ticked off in an occupied home", ticks_while_empty(before, after))
    proved require kept_empty

    kept_once = tx.keeps_rule(
      "a check is ticked off once a day at each home",
      ticks_once_a_day(before, after),
    )
    proved require kept_once

    kept_words = tx.keeps_rule(
      "a tick is never rewritten, except to add its repair",
      rewrites_no_tick(before, after, tx),
    )
    proved require kept_words

    kept_tick_owners = tx.keeps_rule(
      "a tick stays its home's, until a handover hides it",
      gives_no_tick_away(before, after, tx),
    )
    proved require kept_tick_owners

    kept_ticks = tx.keeps_rule(
      "a tick is only undone on its own day, or with its home",
      undoes_in_time(before, after, tx),
    )
    proved require kept_ticks
  }

  // These are true of all the rows, so a release tests them on the data that it starts with.
  fn invariants(before: State, after: State, edit checks: saved_state.Checks) {
    State { names, homes, residents, requests, households, ticks, handovers, .. } = after

    // Each line asks only what this change did, so the proof needs no facts about the other rows.
    comes_and_goes_whole = homes.all_changes(before.homes, (id, old_row, new_row) => {
      (old_row is not none and new_row is not none) or after.is_whole_or_gone(id)
    })

    keeps_household = households.all_changes(before.households, (id, old_row, new_row) => {
      if new_row is none { not homes.has(id) } else { old_row is not none or homes.has(id) }
    })

    residents_fit = residents.all_new_values(before.residents, id => id, id => homes.has(id))
    ticks_fit =
      ticks.all_changes(before.ticks, ((id, _), was, _) => was is not none or homes.has(id))
    handovers_fit =
      handovers.all_changes(before.handovers, (id, was, _) => was is not none or homes.has(id))
    kept_whole = checks.keeps_rule(
      "every home has a household, and a removed one leaves nothing",
      comes_and_goes_whole and keeps_household and residents_fit and ticks_fit and handovers_fit,
    )
    proved require kept_whole

    // Otherwise a request could outlast its family, and be put to the next one.
    asks_a_family = requests.all_new_values(
      before.requests,
      request => request.home_id,
      id => { after.resident_count(id) > 0 },
    )

    goes_with_family = residents.all_old_rows(before.residents, id => {
      after.resident_count(id) > 0 or after.has_no_request_at(id)
    })

    kept_family = checks.keeps_rule(
      "nobody waits at a home where nobody is listed",
      asks_a_family and goes_with_family,
    )
    proved require kept_family

    was_free = requests.all_changes(before.requests, (id, _, request) => {
      request is none or (names.has(id) and not residents.has(id))
    })

    stays_unlisted =
      residents.all_changes(before.residents, (id, _, home) => home is none or not requests.has(id))
    stays_invited =
      names.all_changes(before.names, (id, _, name) => name is not none or not requests.has(id))
    kept_free = checks.keeps_rule(
      "whoever is waiting has an invitation, and no home",
      was_free and stays_unlisted and stays_invited,
    )
    proved require kept_free
  }
}

fn is_office(tx: saved_state.Tx) -> Bool { tx.role >= Role.office.rank() }
fn is_handyman(tx: saved_state.Tx) -> Bool { tx.role == Role.handyman.rank() }

// This reads anyone's row, so a claim in main.stet lets only the rules and `idle_days_start` call
// it.
fn inside<T: Copy>(stored: Private<T>) -> T {
  stored.read(private_rows.read_as(stored.owner)) else panic("its owner may read it")
}

// ## Homes and people

fn sets_own_name(before: State, after: State, tx: saved_state.Tx) -> Bool {
  is_office(tx) or after.names.all_changes(before.names, (user_id, _, _) => user_id == tx.user_id)
}

fn leaves_homes_to_office(before: State, after: State, tx: saved_state.Tx) -> Bool {
  same_homes = after.homes.all_changes(before.homes, (_, _, _) => false)
  all_stay = after.residents.all_old_rows(before.residents, _ => false)
  (same_homes and all_stay) or is_office(tx)
}

fn lists_with_consent(before: State, after: State, tx: saved_state.Tx) -> Bool {
  after.residents.all_changes(before.residents, (user_id, _, new_home) => {
    may_list(before, tx, user_id, new_home else return true)
  })
}

fn asks_as_office(before: State, after: State, tx: saved_state.Tx) -> Bool {
  after.requests.all_changes(before.requests, (user_id, _, new_row) => {
    new_row is none or (is_office(tx) and user_id != tx.user_id)
  })
}

fn may_end_requests(before: State, after: State, tx: saved_state.Tx) -> Bool {
  after.requests.all_old_rows(before.requests, request => {
    is_office(tx) or before.residents.get(tx.user_id) == request.home_id
  })
}

// Whoever is listed at a home sees all of its absences.
fn may_list(before: State, tx: saved_state.Tx, user_id: Str, home_id: Str) -> Bool {
  // So nobody adds themselves to another family's home.
  claim if result and user_id == tx.user_id {
    before.lists_nobody_at(home_id) or before.residents.row(user_id) == home_id
  }

  if before.resident_count(home_id) == 0 { return is_office(tx) }
  before.requests.get(user_id)?.home_id == home_id and before.residents.get(tx.user_id) == home_id
}

// ## The checks and the calendar

fn leaves_checks_to_handyman(before: State, after: State, tx: saved_state.Tx) -> Bool {
  after.checks.all_changes(before.checks, (_, _, _) => false) or is_handyman(tx)
}

fn may_set_calendar(before: State, after: State, tx: saved_state.Tx) -> Bool {
  after.calendar == before.calendar or is_office(tx) or is_handyman(tx)
}

// ## Absences

fn may_change_households(before: State, after: State, tx: saved_state.Tx) -> Bool {
  after.households.all_changes(before.households, (home_id, old_row, _) => {
    is_handyman(tx)
      or before.residents.get(tx.user_id) == home_id
      or (is_office(tx) and (old_row is none or after.resident_count(home_id) == 0))
  })
}

fn files_households_right(before: State, after: State) -> Bool {
  after.households.all_changes(before.households, (home_id, _, stored) => {
    stored is none or stored?.owner == home_id
  })
}

// Everyone can see some of what isn't private, so a count or a copy there would tell of an absence.
// Only adding, removing or handing over a home changes both.
fn leaves_no_trace(before: State, after: State, tx: saved_state.Tx) -> Bool {
  same_secrets = after.households.all_changes(before.households, (_, _, _) => false)
    and after.ticks.all_changes(before.ticks, (_, _, _) => false)
    and after.handovers.all_changes(before.handovers, (_, _, _) => false)
  same_rest = after.names.all_changes(before.names, (_, _, _) => false)
    and after.checks.all_changes(before.checks, (_, _, _) => false)
    and after.calendar == before.calendar
    and after.ids_made == before.ids_made
  same_lists = after.homes.all_changes(before.homes, (_, _, _) => false)
    and after.residents.all_changes(before.residents, (_, _, _) => false)
    and after.requests.all_changes(before.requests, (_, _, _) => false)
  same_secrets or (if same_lists { same_rest } else { is_office(tx) })
}

// ## Handovers

// The office and the next family can see a home that has changed hands, so no secrets may be left
// in it.
fn leaves_homes_bare(before: State, after: State, tx: saved_state.Tx) -> Bool {
  all_vacated(before, after, home_id => {
    inside(after.households.get(home_id) else return true).is_bare(after.calendar.today(tx.now))
  })
}

// A tick tells of an absence too. No home has the id that's let off here.
fn hides_ticks(before: State, after: State) -> Bool {
  all_vacated(before, after, home_id => home_id == earlier_families or after.shows_no_tick(home_id))
}

fn hands_over_as_office(before: State, after: State, tx: saved_state.Tx) -> Bool {
  after.handovers.all_changes(before.handovers, (home_id, _, _) => {
    is_office(tx) and after.resident_count(home_id) == 0
  })
}

// If a count came round again, a form that was opened before a handover would pass after it.
fn counts_handovers(before: State, after: State) -> Bool {
  after.handovers.all_changes(before.handovers, (home_id, _, new_row) => {
    handover = new_row else return not after.homes.has(home_id)
    handover.number == before.handover_count(home_id) + 1
  })
}

// Tests each home that has lost its last resident, or has been handed over with nobody listed.
fn all_vacated(before: State, after: State, is_clear: fn(Str) -> Bool) -> Bool {
  after.residents.all_old_rows(before.residents, id => after.resident_count(id) > 0 or is_clear(id))
    and after.handovers.all_changes(before.handovers, (id, _, row) => row is none or is_clear(id))
}

fn State.shows_no_tick(self, home_id: Str) -> Bool {
  claim result == every key: (Text, Text) { key.0 != home_id or @ticks.row(key)?.owner != home_id }

  @ticks.all().under(home_id).to_list().all(((_, stored)) => stored.owner != home_id)
}

// ## Ticks

fn ticks_honestly(before: State, after: State, tx: saved_state.Tx) -> Bool {
  after.ticks.all_changes(before.ticks, ((home_id, _), old_row, new_row) => {
    if old_row is not none { return true }
    stored = new_row else return true
    stored.owner == home_id and is_made_now(inside(stored), after.calendar, tx)
  })
}

fn ticks_while_empty(before: State, after: State) -> Bool {
  after.ticks.all_changes(before.ticks, ((home_id, _), old_row, new_row) => {
    if old_row is not none { return true }
    tick = inside(new_row else return true)
    inside(after.households.get(home_id) else return false).absence_on(tick.day.day_number())
      is not none
  })
}

fn ticks_once_a_day(before: State, after: State) -> Bool {
  after.ticks.all_changes(before.ticks, (key, old_row, new_row) => {
    if old_row is not none { return true }
    not after.has_twin(key, inside(new_row else return true))
  })
}

fn rewrites_no_tick(before: State, after: State, tx: saved_state.Tx) -> Bool {
  after.ticks.all_changes(before.ticks, (_, old_row, new_row) => {
    (some(was), some(now)) = (old_row, new_row) else return true
    inside(now) == inside(was) or is_repaired_now(inside(was), inside(now), after.calendar, tx)
  })
}

// The owner says who may read a tick, so a new one would show it to another family.
fn gives_no_tick_away(before: State, after: State, tx: saved_state.Tx) -> Bool {
  after.ticks.all_changes(before.ticks, ((home_id, _), old_row, new_row) => {
    (some(was), some(now)) = (old_row, new_row) else return true
    now.owner == was.owner
      or (now.owner == earlier_families and is_office(tx) and after.resident_count(home_id) == 0)
  })
}

fn undoes_in_time(before: State, after: State, tx: saved_state.Tx) -> Bool {
  after.ticks.all_changes(before.ticks, ((home_id, _), old_row, new_row) => {
    if new_row is not none { return true }
    may_undo(inside(old_row else return true), after.calendar, tx)
      or (is_office(tx) and not after.homes.has(home_id))
  })
}

fn is_made_now(tick: Tick, calendar: Calendar, tx: saved_state.Tx) -> Bool {
  is_handyman(tx)
    and tick.by == tx.user_id
    and tick.day == calendar.today(tx.now)
    and tick.repair is none
}

// Whether the same home has another tick for this check and day, even one that's been hidden.
fn State.has_twin(self, key: (Text, Text), tick: Tick) -> Bool {
  claim result == any other: (Text, Text) {
    other.0 == key.0
      and other != key
      and @ticks.row(other) is some(stored)
      and are_twins(inside(stored), tick)
  }

  at_home = @ticks.all().under(key.0).to_list()
  at_home.any(((other, stored)) => other != key and are_twins(inside(stored), tick))
}

fn are_twins(a: Tick, b: Tick) -> Bool { a.check_id == b.check_id and a.day == b.day }

// Whether `now` is the open problem `was`, with a repair that this handyman has made today.
fn is_repaired_now(was: Tick, now: Tick, calendar: Calendar, tx: saved_state.Tx) -> Bool {
  repair = now.repair else return false
  was.is_problem
    and Tick { ..now, repair: none } == was
    and is_handyman(tx)
    and repair.by == tx.user_id
    and repair.day == calendar.today(tx.now)
}

fn may_undo(tick: Tick, calendar: Calendar, tx: saved_state.Tx) -> Bool {
  is_handyman(tx) and tick.repair is none and tick.day >= calendar.today(tx.now)
}

// ## For the invariants

fn State.has_no_request_at(self, home_id: Str) -> Bool {
  claim result == @has_nobody_waiting_at(home_id)

  (id, _) =
    @requests.all().to_list().first_where(((_, it)) => it.home_id == home_id) else return true
  prove @requests.row(id)?.home_id == home_id
  false
}

fn State.is_whole_or_gone(self, home_id: Str) -> Bool {
  if @homes.has(home_id) { return @households.has(home_id) }
  not @households.has(home_id)
    and not @handovers.has(home_id)
    and @resident_count(home_id) == 0
    and @ticks.count_under(home_id) == 0
}
