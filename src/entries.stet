// Ticks as the page shows them. A tick's own id counts the server's changes, so it's never sent.
// The home, the check and the day pick one out just as well.
import calls { Seen }
import time { Date }
import server/backend { User }
import ./access
import ./account
import ./state { State, Tick }

pub data Repair { day: Date, by: Text, note: Text }

// How the page marks an entry. The server asks `Tick.is_open_problem`.
pub type Outcome = fine | problem | put_right

pub data Entry {
  home_id: Text,
  check_id: Text,
  check_name: Text,
  day: Date,
  by: Text,
  note: Text,
  outcome: Outcome,
  repair: Repair?,
}

pub fn shown(db: State, home_id: Str, tick: Tick) -> Entry {
  Tick { check_id, check_name, day, by, note, is_problem: _, repair } = tick
  Entry {
    home_id,
    check_id,
    check_name,
    day,
    by: account.name_of(db, by),
    note,
    outcome: outcome(tick),
    repair: repair.map(it => Repair { day: it.day, by: account.name_of(db, it.by), note: it.note }),
  }
}

fn outcome(tick: Tick) -> Outcome {
  if tick.is_open_problem() { :problem } else if tick.is_problem { :put_right } else { :fine }
}

// Those of a home's ticks that are open problems, in the same order.
pub fn open_problems(db: State, home_id: Str, ticks: [(Text, Tick)]) -> List<Entry> {
  ticks.filter(((_, tick)) => tick.is_open_problem()).map(((_, tick)) => shown(db, home_id, tick))
}

// The saved tick that someone was looking at, with its key. It fails if that has gone or changed.
pub fn find(db: State, user: User, seen: Seen<Entry>) -> ((Text, Text), Tick) {
  Entry { home_id, check_id, day, .. } = seen.value
  ticks = access.ticks(db, user, home_id)
  (id, saved) = ticks.first_where(((_, tick)) => tick.check_id == check_id and tick.day == day)
    else fail calls.not_found("That tick has been undone.")
  seen.check_unchanged(shown(db, home_id, saved))
  ((home_id, id), saved)
}
