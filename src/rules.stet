// The rules that every change to the saved data has to follow.
part of state

pub State is saved_state.Stored {
  keeps_members = true
  keeps_jobs = true
  staff_role = Role.office.rank()  // An export that takes `Staff` is only for the office.

  // This runs after every change, whichever mutation, job or sign-up made it. If a rule is broken,
  // nothing is saved. state.tests breaks each one on purpose.
  fn rules(before: State, after: State, edit tx: saved_state.Tx) {
    State { names, homes, checks, residents, households, ticks, calendar, ids_made: _ } = after
    is_office = tx.role == Role.office.rank()
    is_handyman = tx.role == Role.handyman.rank()

    only_own_name = names.all_changes(before.names, (member_id, _, _) => member_id == tx.user_id)
    tx.guard_rule("only the office can set someone else's name", only_own_name or is_office)

    same_homes = homes.all_changes(before.homes, (_, _, _) => false)
      and residents.all_changes(before.residents, (_, _, _) => false)
    tx.guard_rule("only the office changes the homes, or who lives where", same_homes or is_office)

    same_checks = checks.all_changes(before.checks, (_, _, _) => false)
    tx.guard_rule("only the handyman changes the checks", same_checks or is_handyman)

    may_set_calendar = calendar == before.calendar or is_office or is_handyman
    tx.guard_rule("a resident can't change the time zone or the days off", may_set_calendar)

    is_no_intruder = residents.all_changes(before.residents, (user_id, _, new_home) => {
      home_id = new_home else return true
      user_id != tx.user_id or before.resident_count(home_id) == 0
    })

    tx.guard_rule("nobody adds themselves to another family's home", is_no_intruder)

    only_own_household = households.all_changes(before.households, (home_id, _, _) => {
      is_handyman
        or before.residents.get(tx.user_id) == home_id
        or (is_office and after.resident_count(home_id) == 0)
    })

    tx.guard_rule("a family's absences are changed by them or the handyman", only_own_household)

    is_filed_right = households.all_changes(before.households, (home_id, _, stored) => {
      stored is none or stored?.owner == home_id
    })

    tx.guard_rule("a household belongs to its own home", is_filed_right)

    // The office can see a home where nobody is listed, so it mustn't still have a family's
    // secrets.
    is_handed_over = residents.all_old_rows(before.residents, home_id => {
      household = inside(households.get(home_id) else return true)
      after.resident_count(home_id) > 0 or household.is_bare()
    })

    tx.guard_rule("a family's dates and notes go when the last of them does", is_handed_over)

    is_tick_true = ticks.all_changes(before.ticks, (_, old_tick, new_tick) => {
      if old_tick is not none { return true }
      tick = inside(new_tick else return true)
      is_handyman and tick.by == tx.user_id and tick.day == calendar.today(tx.now)
    })

    tx.guard_rule("a tick has the day it was made and the handyman who made it", is_tick_true)

    was_empty = ticks.all_changes(before.ticks, ((home_id, _), old_tick, new_tick) => {
      if old_tick is not none { return true }
      tick = inside(new_tick else return true)
      household = inside(households.get(home_id) else return false)
      household.absence_on(tick.day.day_number()) is not none
    })

    tx.guard_rule("nothing is ticked off in an occupied home", was_empty)

    is_log_kept = ticks.all_changes(before.ticks, ((home_id, _), old_tick, new_tick) => {
      tick = inside(old_tick else return true)
      if new_tick is some(stored) {
        // All that can be added to it is how its problem was put right.
        is_repair = is_handyman and tick.is_problem and tick.repair is none
        return inside(stored) == tick
          or (is_repair and Tick { ..inside(stored), repair: none } == tick)
      }

      is_undone = is_handyman and tick.day >= calendar.today(tx.now) and tick.repair is none
      is_undone or not homes.has(home_id)
    })

    tx.guard_rule("a tick is never rewritten, and is only undone on its own day", is_log_kept)
  }

  // These are true of all the rows, so a release tests them on the data that it starts with.
  fn invariants(before: State, after: State, edit checks: saved_state.Checks) {
    State { homes, residents, households, ticks, .. } = after

    is_whole = homes.all_changes(before.homes, (id, _, _) => after.is_whole_or_gone(id))
      and households.all_changes(before.households, (id, _, _) => after.is_whole_or_gone(id))
      and residents.all_new_values(before.residents, id => id, id => homes.has(id))
      and ticks.all_changes(before.ticks, ((id, _), _, _) => after.is_whole_or_gone(id))
    checks.guard_rule("every home has a household, and a removed one leaves nothing", is_whole)
  }
}

fn State.is_whole_or_gone(self, home_id: Str) -> Bool {
  if @homes.has(home_id) { return @households.has(home_id) }
  not @households.has(home_id)
    and @resident_count(home_id) == 0
    and @ticks.count_under(home_id) == 0
}

// This reads anyone's row, so a claim in main.stet lets only the rules call it.
fn inside<T: Copy>(stored: Private<T>) -> T {
  stored.read(private_rows.read_as(stored.owner)) else panic("its owner may read it")
}
