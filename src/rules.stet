// The rules that every change to the saved data has to follow.
part of state

pub State is saved_state.Stored {
  keeps_members = true
  keeps_jobs = true
  staff_role = Role.office.rank()  // An export that takes `Staff` is only for the office.

  // This runs after every change, whichever mutation, job or sign-up made it. A rule that
  // has a `proved require` is also proved for all of them. state.tests breaks each on purpose.
  fn rules(before: State, after: State, edit tx: saved_state.Tx) {
    // A new table won't compile until it's listed here, as a reminder to give it a rule.
    State {
      names,
      homes,
      checks,
      residents,
      requests,
      households,
      ticks,
      handovers,
      calendar,
      ids_made,
    } = after

    own_name = names.all_changes(before.names, (user_id, _, _) => user_id == tx.user_id)
    kept_names =
      tx.keeps_rule("only the office can set someone else's name", own_name or is_office(tx))
    proved require kept_names

    same_homes = homes.all_changes(before.homes, (_, _, _) => false)
    all_stay = residents.all_old_rows(before.residents, _ => false)
    kept_homes = tx.keeps_rule(
      "only the office changes the homes, or takes someone off one",
      (same_homes and all_stay) or is_office(tx),
    )
    proved require kept_homes

    // Whoever is listed at a home sees all of its absences.
    welcome = residents.all_changes(before.residents, (user_id, _, new_home) => {
      home_id = new_home else return true
      if before.resident_count(home_id) == 0 { return is_office(tx) }
      before.requests.get(user_id)?.home_id == home_id
        and before.residents.get(tx.user_id) == home_id
    })

    kept_welcome = tx.keeps_rule(
      "the office lists someone, but with a family only if one of them agrees",
      welcome,
    )
    proved require kept_welcome

    asked_by_office = requests.all_changes(before.requests, (user_id, _, new_row) => {
      new_row is none or (is_office(tx) and user_id != tx.user_id)
    })

    kept_asking =
      tx.keeps_rule("only the office makes a request, and not for themselves", asked_by_office)
    proved require kept_asking

    ended_by_either = requests.all_old_rows(before.requests, request => {
      is_office(tx) or before.residents.get(tx.user_id) == request.home_id
    })

    kept_requests = tx.keeps_rule("only the office or that family ends a request", ended_by_either)
    proved require kept_requests

    same_checks = checks.all_changes(before.checks, (_, _, _) => false)
    kept_checks =
      tx.keeps_rule("only the handyman changes the checks", same_checks or is_handyman(tx))
    proved require kept_checks

    may_set_calendar = calendar == before.calendar or is_office(tx) or is_handyman(tx)
    kept_calendar =
      tx.keeps_rule("a resident can't change the time zone or the days off", may_set_calendar)
    proved require kept_calendar

    no_intruder = residents.all_changes(before.residents, (user_id, _, new_home) => {
      home_id = new_home else return true
      user_id != tx.user_id or before.resident_count(home_id) == 0
    })

    kept_out = tx.keeps_rule("nobody adds themselves to another family's home", no_intruder)
    proved require kept_out

    own_household = households.all_changes(before.households, (home_id, old_row, _) => {
      is_handyman(tx)
        or before.residents.get(tx.user_id) == home_id
        or (is_office(tx) and (old_row is none or after.resident_count(home_id) == 0))
    })

    kept_absences =
      tx.keeps_rule("a family's absences are changed by them or the handyman", own_household)
    proved require kept_absences

    filed_right = households.all_changes(before.households, (home_id, _, stored) => {
      stored is none or stored?.owner == home_id
    })

    kept_owners = tx.keeps_rule("a household belongs to its own home", filed_right)
    proved require kept_owners

    // Everyone can see some of the rest, so a count or a copy there would tell of an absence. Only
    // adding, removing or handing over a home changes both.
    same_secrets = households.all_changes(before.households, (_, _, _) => false)
      and ticks.all_changes(before.ticks, (_, _, _) => false)
      and handovers.all_changes(before.handovers, (_, _, _) => false)
    same_rest = names.all_changes(before.names, (_, _, _) => false)
      and same_checks
      and calendar == before.calendar
      and ids_made == before.ids_made
    same_lists = same_homes
      and residents.all_changes(before.residents, (_, _, _) => false)
      and requests.all_changes(before.requests, (_, _, _) => false)
    kept_traceless = tx.keeps_rule(
      "an absence or a tick leaves no trace in what others see",
      same_secrets or (if same_lists { same_rest } else { is_office(tx) }),
    )
    proved require kept_traceless

    // The office and the next family can see a home that has changed hands, so no secrets may be
    // left in it.
    left_bare = all_vacated(before, after, home_id => {
      inside(households.get(home_id) else return true).is_bare(calendar.today(tx.now))
    })

    kept_bare = tx.keeps_rule("a family's dates and notes go when the last of them does", left_bare)
    proved require kept_bare

    // A tick tells of an absence too. No home has the id that's let off here.
    left_quiet = all_vacated(
      before,
      after,
      home_id => home_id == earlier_families or after.shows_no_tick(home_id),
    )

    kept_quiet = tx.keeps_rule("a handover hides every tick", left_quiet)
    proved require kept_quiet

    by_handover = handovers.all_changes(before.handovers, (home_id, _, _) => {
      is_office(tx) and after.resident_count(home_id) == 0
    })

    kept_handovers =
      tx.keeps_rule("only the office records a handover, and leaves nobody listed", by_handover)
    proved require kept_handovers

    // If a count came round again, a form that was opened before a handover would pass after it.
    counted = handovers.all_changes(before.handovers, (home_id, _, new_row) => {
      handover = new_row else return not homes.has(home_id)
      handover.number == before.handover_count(home_id) + 1
    })

    kept_count = tx.keeps_rule("each handover of a home has the next number", counted)
    proved require kept_count

    honest = ticks.all_changes(before.ticks, ((home_id, _), old_row, new_row) => {
      if old_row is not none { return true }
      stored = new_row else return true
      stored.owner == home_id and is_made_now(inside(stored), calendar, tx)
    })

    kept_honest =
      tx.keeps_rule("a tick has the day it was made and the handyman who made it", honest)
    proved require kept_honest

    while_empty = ticks.all_changes(before.ticks, ((home_id, _), old_row, new_row) => {
      if old_row is not none { return true }
      tick = inside(new_row else return true)
      inside(households.get(home_id) else return false).absence_on(tick.day.day_number())
        is not none
    })

    kept_empty = tx.keeps_rule("nothing is ticked off in an occupied home", while_empty)
    proved require kept_empty

    once_a_day = ticks.all_changes(before.ticks, (key, old_row, new_row) => {
      if old_row is not none { return true }
      not after.has_twin(key, inside(new_row else return true))
    })

    kept_once = tx.keeps_rule("a check is ticked off once a day at each home", once_a_day)
    proved require kept_once

    not_rewritten = ticks.all_changes(before.ticks, (_, old_row, new_row) => {
      (some(was), some(now)) = (old_row, new_row) else return true
      inside(now) == inside(was) or is_repaired_now(inside(was), inside(now), calendar, tx)
    })

    kept_words = tx.keeps_rule("a tick is never rewritten, except to add its repair", not_rewritten)
    proved require kept_words

    // The owner says who may read it, so a new one would show it to another family.
    not_given_away = ticks.all_changes(before.ticks, ((home_id, _), old_row, new_row) => {
      (some(was), some(now)) = (old_row, new_row) else return true
      now.owner == was.owner
        or (now.owner == earlier_families and is_office(tx) and after.resident_count(home_id) == 0)
    })

    kept_tick_owners =
      tx.keeps_rule("a tick stays its home's, until a handover hides it", not_given_away)
    proved require kept_tick_owners

    undone_in_time = ticks.all_changes(before.ticks, ((home_id, _), old_row, new_row) => {
      if new_row is not none { return true }
      may_undo(inside(old_row else return true), calendar, tx)
        or (is_office(tx) and not homes.has(home_id))
    })

    kept_ticks =
      tx.keeps_rule("a tick is only undone on its own day, or with its home", undone_in_time)
    proved require kept_ticks
  }

  // These are true of all the rows, so a release tests them on the data that it starts with.
  fn invariants(before: State, after: State, edit checks: saved_state.Checks) {
    State { names, homes, residents, requests, households, ticks, handovers, .. } = after

    // Each line asks only what this change did, so the proof needs no facts about the other rows.
    comes_and_goes_whole = homes.all_changes(before.homes, (id, old_row, new_row) => {
      (old_row is not none and new_row is not none) or after.is_whole_or_gone(id)
    })

    keeps_household = households.all_changes(before.households, (id, old_row, new_row) => {
      if new_row is none { not homes.has(id) } else { old_row is not none or homes.has(id) }
    })

    residents_fit = residents.all_new_values(before.residents, id => id, id => homes.has(id))
    ticks_fit =
      ticks.all_changes(before.ticks, ((id, _), was, _) => was is not none or homes.has(id))
    handovers_fit =
      handovers.all_changes(before.handovers, (id, was, _) => was is not none or homes.has(id))
    kept_whole = checks.keeps_rule(
      "every home has a household, and a removed one leaves nothing",
      comes_and_goes_whole and keeps_household and residents_fit and ticks_fit and handovers_fit,
    )
    proved require kept_whole

    // Otherwise a request could outlast its family, and be put to the next one.
    asks_a_family = requests.all_new_values(
      before.requests,
      request => request.home_id,
      id => { after.resident_count(id) > 0 },
    )

    goes_with_family = residents.all_old_rows(before.residents, id => {
      after.resident_count(id) > 0 or after.has_no_request_at(id)
    })

    kept_family = checks.keeps_rule(
      "nobody waits at a home where nobody is listed",
      asks_a_family and goes_with_family,
    )
    proved require kept_family

    was_free = requests.all_changes(before.requests, (id, _, request) => {
      request is none or (names.has(id) and not residents.has(id))
    })

    stays_unlisted =
      residents.all_changes(before.residents, (id, _, home) => home is none or not requests.has(id))
    stays_invited =
      names.all_changes(before.names, (id, _, name) => name is not none or not requests.has(id))
    kept_free = checks.keeps_rule(
      "whoever is waiting has an invitation, and no home",
      was_free and stays_unlisted and stays_invited,
    )
    proved require kept_free
  }
}

fn is_office(tx: saved_state.Tx) -> Bool { tx.role >= Role.office.rank() }
fn is_handyman(tx: saved_state.Tx) -> Bool { tx.role == Role.handyman.rank() }

// Tests each home that has lost its last resident, or has been handed over with nobody listed.
fn all_vacated(before: State, after: State, is_clear: fn(Str) -> Bool) -> Bool {
  after.residents.all_old_rows(before.residents, id => after.resident_count(id) > 0 or is_clear(id))
    and after.handovers.all_changes(before.handovers, (id, _, row) => row is none or is_clear(id))
}

fn is_made_now(tick: Tick, calendar: Calendar, tx: saved_state.Tx) -> Bool {
  is_handyman(tx)
    and tick.by == tx.user_id
    and tick.day == calendar.today(tx.now)
    and tick.repair is none
}

// Whether `now` is the open problem `was`, with a repair that this handyman has made today.
fn is_repaired_now(was: Tick, now: Tick, calendar: Calendar, tx: saved_state.Tx) -> Bool {
  repair = now.repair else return false
  was.is_problem
    and Tick { ..now, repair: none } == was
    and is_handyman(tx)
    and repair.by == tx.user_id
    and repair.day == calendar.today(tx.now)
}

fn State.shows_no_tick(self, home_id: Str) -> Bool {
  claim result == every key: (Text, Text) { key.0 != home_id or @ticks.row(key)?.owner != home_id }

  @ticks.all().under(home_id).to_list().all(((_, stored)) => stored.owner != home_id)
}

// Whether the same home has another tick for this check and day, even one that's been hidden.
fn State.has_twin(self, key: (Text, Text), tick: Tick) -> Bool {
  claim result == any other: (Text, Text) {
    other.0 == key.0
      and other != key
      and @ticks.row(other) is some(stored)
      and are_twins(inside(stored), tick)
  }

  at_home = @ticks.all().under(key.0).to_list()
  at_home.any(((other, stored)) => other != key and are_twins(inside(stored), tick))
}

fn are_twins(a: Tick, b: Tick) -> Bool { a.check_id == b.check_id and a.day == b.day }

fn may_undo(tick: Tick, calendar: Calendar, tx: saved_state.Tx) -> Bool {
  is_handyman(tx) and tick.repair is none and tick.day >= calendar.today(tx.now)
}

fn State.has_no_request_at(self, home_id: Str) -> Bool {
  claim result == @has_nobody_waiting_at(home_id)

  (id, _) =
    @requests.all().to_list().first_where(((_, it)) => it.home_id == home_id) else return true
  prove @requests.row(id)?.home_id == home_id
  false
}

fn State.is_whole_or_gone(self, home_id: Str) -> Bool {
  if @homes.has(home_id) { return @households.has(home_id) }
  not @households.has(home_id)
    and not @handovers.has(home_id)
    and @resident_count(home_id) == 0
    and @ticks.count_under(home_id) == 0
}

// This reads anyone's row, so a claim in main.stet lets only the rules and `idle_days_start` call
// it.
fn inside<T: Copy>(stored: Private<T>) -> T {
  stored.read(private_rows.read_as(stored.owner)) else panic("its owner may read it")
}
