// How the screens put dates and the like into words.
import locale
import time
import time { Date }
import ../../src/household { AbsenceKind, Plan }
import ../../src/schedule { Timing }

// As in "Mon, Mar 8". The year is only given if it isn't this one.
pub fn date(day: Date, today: Date) -> Text {
  rest = if day.year == today.year { locale.date(day, :month_and_day) } else { locale.date(day) }
  "{locale.date(day, :short_weekday)}, {rest}"
}

// As in "tomorrow" or "3 days ago". It keeps to days, since those are what the checks count.
pub fn distance(day: Date, today: Date) -> Text {
  match time.days_between(today, day) {
    -1 => "yesterday"
    0 => "today"
    1 => "tomorrow"
    ahead if ahead > 0 => "in {ahead} days"
    behind => "{-behind} days ago"
  }
}

pub fn date_and_distance(day: Date, today: Date) -> Text {
  "{date(day, today)} ({distance(day, today)})"
}

pub fn return_day(plan: Plan, today: Date) -> Text {
  if plan.returns is some(back) {
    "Back {date_and_distance(back, today)}"
  } else {
    "No return date"
  }
}

pub fn timing(when: Timing) -> Text {
  every_so_often = when.wait.map(wait => if wait == 1 { "Every day" } else { "Every {wait} days" })
  for_return = when.lead.map(lead => "Within {days(lead)} before a return")
  dotted([every_so_often else "", for_return else ""])
}

// Joins the parts that aren't blank.
pub fn dotted(parts: [Text]) -> Text { parts.filter(part => not part.is_blank()).join(" · ") }

pub fn days(count: Int) -> Text { count.with_noun("day", "days") }

pub table absence_kind(kind: AbsenceKind) -> Str {
  :leave            => "Leave"
  :between_postings => "Between postings"
}
