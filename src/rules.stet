// The rules that every change to the saved data has to follow.
part of state

pub State is saved_state.Stored {
  keeps_members = true
  keeps_jobs = true
  staff_role = Role.office.rank()  // An export that takes `Staff` is only for the office.

  // This runs after every change, whichever mutation, job or sign-up made it. A rule that
  // has a `proved require` is also proved for all of them. state.tests breaks each on purpose.
  fn rules(before: State, after: State, edit tx: saved_state.Tx) {
    // A new table won't compile until it's listed here, as a reminder to give it a rule.
    State { names, homes, checks, residents, households, ticks, calendar, ids_made: _ } = after

    own_name = names.all_changes(before.names, (user_id, _, _) => user_id == tx.user_id)
    kept_names =
      tx.keeps_rule("only the office can set someone else's name", own_name or is_office(tx))
    proved require kept_names

    same_homes = homes.all_changes(before.homes, (_, _, _) => false)
      and residents.all_changes(before.residents, (_, _, _) => false)
    kept_homes = tx.keeps_rule(
      "only the office changes the homes, or who lives where",
      same_homes or is_office(tx),
    )
    proved require kept_homes

    same_checks = checks.all_changes(before.checks, (_, _, _) => false)
    kept_checks =
      tx.keeps_rule("only the handyman changes the checks", same_checks or is_handyman(tx))
    proved require kept_checks

    may_set_calendar = calendar == before.calendar or is_office(tx) or is_handyman(tx)
    kept_calendar =
      tx.keeps_rule("a resident can't change the time zone or the days off", may_set_calendar)
    proved require kept_calendar

    no_intruder = residents.all_changes(before.residents, (user_id, _, new_home) => {
      home_id = new_home else return true
      user_id != tx.user_id or before.resident_count(home_id) == 0
    })

    kept_out = tx.keeps_rule("nobody adds themselves to another family's home", no_intruder)
    proved require kept_out

    own_household = households.all_changes(before.households, (home_id, old_row, _) => {
      is_handyman(tx)
        or before.residents.get(tx.user_id) == home_id
        or (is_office(tx) and (old_row is none or after.resident_count(home_id) == 0))
    })

    kept_absences =
      tx.keeps_rule("a family's absences are changed by them or the handyman", own_household)
    proved require kept_absences

    filed_right = households.all_changes(before.households, (home_id, _, stored) => {
      stored is none or stored?.owner == home_id
    })

    kept_owners = tx.keeps_rule("a household belongs to its own home", filed_right)
    proved require kept_owners

    // The office can see a home where nobody is listed, so no secrets may be left in it.
    left_bare = residents.all_old_rows(before.residents, home_id => {
      household = inside(households.get(home_id) else return true)
      after.resident_count(home_id) > 0 or household.is_bare()
    })

    kept_bare = tx.keeps_rule("a family's dates and notes go when the last of them does", left_bare)
    proved require kept_bare

    honest = ticks.all_changes(before.ticks, ((home_id, _), old_row, new_row) => {
      if old_row is not none { return true }
      stored = new_row else return true
      stored.owner == home_id and is_made_now(inside(stored), calendar, tx)
    })

    kept_honest =
      tx.keeps_rule("a tick has the day it was made and the handyman who made it", honest)
    proved require kept_honest

    while_empty = ticks.all_changes(before.ticks, ((home_id, _), old_row, new_row) => {
      if old_row is not none { return true }
      tick = inside(new_row else return true)
      inside(households.get(home_id) else return false).absence_on(tick.day.day_number())
        is not none
    })

    kept_empty = tx.keeps_rule("nothing is ticked off in an occupied home", while_empty)
    proved require kept_empty

    not_rewritten = ticks.all_changes(before.ticks, ((home_id, _), old_row, new_row) => {
      tick = inside(old_row else return true)
      if new_row is some(stored) { return is_same_or_repaired(tick, inside(stored), tx) }
      may_undo(tick, calendar, tx) or not homes.has(home_id)
    })

    tx.guard_rule("a tick is never rewritten, and is only undone on its own day", not_rewritten)
  }

  // These are true of all the rows, so a release tests them on the data that it starts with.
  fn invariants(before: State, after: State, edit checks: saved_state.Checks) {
    State { homes, residents, households, ticks, .. } = after

    is_whole = homes.all_changes(before.homes, (id, _, _) => after.is_whole_or_gone(id))
      and households.all_changes(before.households, (id, _, _) => after.is_whole_or_gone(id))
      and residents.all_new_values(before.residents, id => id, id => homes.has(id))
      and ticks.all_changes(before.ticks, ((id, _), _, _) => after.is_whole_or_gone(id))
    checks.guard_rule("every home has a household, and a removed one leaves nothing", is_whole)
  }
}

fn is_office(tx: saved_state.Tx) -> Bool { tx.role >= Role.office.rank() }
fn is_handyman(tx: saved_state.Tx) -> Bool { tx.role == Role.handyman.rank() }

fn is_made_now(tick: Tick, calendar: Calendar, tx: saved_state.Tx) -> Bool {
  is_handyman(tx) and tick.by == tx.user_id and tick.day == calendar.today(tx.now)
}

fn is_same_or_repaired(was: Tick, now: Tick, tx: saved_state.Tx) -> Bool {
  now == was or (is_handyman(tx) and was.is_problem and Tick { ..now, repair: none } == was)
}

fn may_undo(tick: Tick, calendar: Calendar, tx: saved_state.Tx) -> Bool {
  is_handyman(tx) and tick.repair is none and tick.day >= calendar.today(tx.now)
}

fn State.is_whole_or_gone(self, home_id: Str) -> Bool {
  if @homes.has(home_id) { return @households.has(home_id) }
  not @households.has(home_id)
    and @resident_count(home_id) == 0
    and @ticks.count_under(home_id) == 0
}

// This reads anyone's row, so a claim in main.stet lets only the rules call it.
fn inside<T: Copy>(stored: Private<T>) -> T {
  stored.read(private_rows.read_as(stored.owner)) else panic("its owner may read it")
}
