// The embassy's time zone, which says what day it is, and the handyman's days off.
import calls { Edit }
import time { Date }
import tzdata
import server/backend { Now, User }
import ./access
import ./schedule { Weekday }
import ./state { Calendar, State }

pub data Settings { zone: Text?, days_off: List<Weekday> }

pub data CalendarPage { settings: Settings, today: Date }

export query get(user: User, db: State, now: Now) -> CalendarPage {
  access.permit(user, :set_calendar)
  CalendarPage { settings: shown(db.calendar), today: db.calendar.today(now) }
}

export query zone_names(user: User) -> List<Text> {
  access.permit(user, :set_calendar)
  tzdata.names()
}

export mutation update(user: User, edit db: State, change: Edit<Settings>) -> Settings {
  access.permit(user, :set_calendar)
  Settings { zone, days_off } = change.over(shown(db.calendar))
  if zone is some(name) and tzdata.load(name) is none {
    fail calls.invalid("Choose a time zone from the list.", field: "zone")
  }

  if Weekday.all.all(day => days_off.has(day)) {
    fail calls.invalid("Leave at least one working day.")
  }

  db.calendar = Calendar { zone, days_off: Weekday.all.filter(day => days_off.has(day)) }
  shown(db.calendar)
}

fn shown(saved: Calendar) -> Settings { Settings { zone: saved.zone, days_off: saved.days_off } }
