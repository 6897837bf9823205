// What's saved of a home's latest handover. The top of handover.stet says how the pieces fit.
part of state

// `day` is when the gap that the next family sees begins, and `empty_since` is when the house had
// really emptied. `number` counts this home's handovers. An earlier release didn't save `zone_lag`,
// so its rows assume the most.
pub data Handover { day: Date, empty_since: Private<Date>, zone_lag: ZoneLag = 2, number: Int = 1 }
  where empty_since.owner == earlier_families

// ## The last family's past

// The owner of what's kept of it. This is no home's id, so only the handyman can read that.
pub const earlier_families = "earlier families"

// The day that idle days first count from, in an absence that's recorded from `leaves`. That's
// `leaves` itself, unless the absence starts by the day of a handover whose `empty_since` is
// sooner.
pub fn State.idle_days_start(self, home_id: Str, leaves: Date) -> Private<Date> {
  // This looks inside a handover for any caller, so only the handyman may read its answer.
  claim result.owner == earlier_families
  claim peek(result) is some(day) and day <= leaves
  claim peek(result) == leaves or (@handovers.row(home_id) is some(it) and leaves <= it.day)

  if @handovers.get(home_id) is some(handover)
      and leaves <= handover.day
      and inside(handover.empty_since) < leaves {
    return handover.empty_since
  }

  Private(earlier_families, leaves)
}

// ## How late a hidden tick can be dated

// How many days the embassy's date is behind that of the zone furthest east.
pub type ZoneLag = Int where 0 <= it <= 2

pub fn Calendar.zone_lag(self, now: Moment) -> ZoneLag {
  time.days_between(@today(now), time.date(now + 14h))
}

// The latest day that a tick from before it can have, since the time zone may have been moved west.
pub fn Handover.hidden_until(self) -> Int { @day.day_number() + @zone_lag }

// ## Which family a call is meant for

// A home as a screen showed it. A call that's meant for one family takes this in place of the
// home's id, so that it can't reach the next.
pub data SeenHome { id: Text, handovers: Int }

pub fn State.handover_count(self, home_id: Str) -> Int { @handovers.get(home_id)?.number else 0 }

pub fn State.seen_home(self, id: Str) -> SeenHome {
  SeenHome { id, handovers: @handover_count(id) }
}

// Whether the home hasn't been handed over since it was seen.
pub spec fn State.is_in_same_hands(self, home: SeenHome) -> Bool {
  home.handovers == @handover_count(home.id)
}
