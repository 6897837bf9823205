// Ticks as the page shows them. A tick's own id counts the server's changes, so it's never sent.
// The home, the check and the day pick one out just as well.
import calls { Seen }
import time { Date }
import server/backend { User }
import ./access
import ./account
import ./state { State, Tick }

pub data Repair { day: Date, by: Text, note: Text }

pub type Outcome = fine | problem | put_right

pub data Entry {
  home_id: Text,
  check_id: Text,
  check_name: Text,
  day: Date,
  by: Text,
  note: Text,
  outcome: Outcome,
  repair: Repair?,
}

pub fn shown(db: State, home_id: Str, tick: Tick) -> Entry {
  Tick { check_id, check_name, day, by, note, is_problem, repair } = tick
  Entry {
    home_id,
    check_id,
    check_name,
    day,
    by: account.name_of(db, by),
    note,
    outcome: outcome(is_problem, is_repaired: repair is not none),
    repair: repair.map(it => Repair { day: it.day, by: account.name_of(db, it.by), note: it.note }),
  }
}

table outcome(is_problem: Bool, is_repaired: Bool) -> Outcome {
  false | _     => :fine
  true  | false => :problem
  true  | true  => :put_right
}

// The saved tick that someone was looking at, with its key. It fails if that has gone or changed.
pub fn find(db: State, user: User, seen: Seen<Entry>) -> ((Text, Text), Tick) {
  Entry { home_id, check_id, day, .. } = seen.value
  key = (copy home_id, id_of(access.ticks(db, user, home_id), check_id, day) else "")
  saved = access.tick(db, user, key) else fail calls.not_found("That tick has been undone.")
  seen.check_unchanged(shown(db, home_id, saved))
  (key, saved)
}

fn id_of(ticks: [(Text, Tick)], check_id: Str, day: Date) -> Text? {
  for (id, tick) in ticks {
    if tick.check_id == check_id and tick.day == day { return id }
  }

  none
}
