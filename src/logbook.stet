// Everything that has been ticked off, and the problems that are still to put right.
import calls { Seen }
import fields
import text_search
import extra/data_table { Query, ServerPage }
import extra/text_order
import server/backend { Tx, User }
import ./access
import ./entries
import ./entries { Entry }
import ./homes
import ./household { Note }
import ./state { Repair, State, Tick }

pub data Line { key id: Text, home: Text, entry: Entry }

pub Line is fields.Fields

export query page(user: User, db: State, query: Query) -> ServerPage<Line> {
  access.permit(user, :do_rounds)
  (words, outcomes) = (query.search_words(), query.filter_values("outcome"))
  var found = lines_where(db, user, _ => true)
  found.retain(line => outcomes.is_empty() or outcomes.has(line.entry.outcome.name))
  found.retain(line => words.all(word => text_search.contains(searched_text(line), word)))

  order = query.order("-day")
  match order.field {
    "home" => text_order.sort_by(edit found, line => line.home)
    "check" => text_order.sort_by(edit found, line => line.entry.check_name)
    else => found.sort_by(line => line.entry.day)
  }

  if order.is_descending { found.reverse() }
  query.page_of(found)
}

fn searched_text(line: Line) -> Text {
  Entry { check_name, by, note, repair, .. } = line.entry
  "{line.home} {check_name} {by} {note} {repair?.note else ""}"
}

// The oldest comes first.
export query open_problems(user: User, db: State) -> List<Line> {
  access.permit(user, :do_rounds)
  lines_where(db, user, tick => tick.is_open_problem())
}

// In the order that they were ticked off. Only the handyman gets these, so they can have their ids.
fn lines_where(db: State, user: User, is_wanted: fn(Tick) -> Bool) -> List<Line> {
  var lines = List<Line>()
  for (home_id, home) in homes.by_name(db) {
    for (id, tick) in access.ticks(db, user, home_id) {
      if not is_wanted(tick) { continue }
      lines.push(Line { id, home: home.name, entry: entries.shown(db, home_id, tick) })
    }
  }

  lines.sort_by(line => line.id[..])
  lines
}

export mutation put_right(user: User, edit db: State, edit tx: Tx, seen: Seen<Entry>, note: Note) {
  access.permit(user, :do_rounds)
  (key, saved) = entries.find(db, user, seen)
  if not saved.is_open_problem() {
    fail calls.invalid("There's nothing left to put right there.")
  }

  if note.is_blank() { fail calls.invalid("Say what was done.", field: "note") }

  repair = Repair { day: db.calendar.today(tx.now), by: user.id, note }
  db.rewrite_tick(key, Tick { ..saved, repair })
}
