// Taking a home off the list when its lease ends. It's a part so that the call keeps its address,
// /_calls/handover/remove_home, where a screen that's been left open sends it.
part of handover

export mutation remove_home(user: User, edit db: State, home_id: Text) {
  access.permit(user, :manage_homes)
  if db.resident_count(home_id) > 0 {
    fail calls.invalid("Someone is listed at this home. Hand it over first.")
  }

  remove_ticks(edit db, home_id)
  db.households.remove(home_id)
  db.handovers.remove(home_id)
  db.homes.remove(home_id)
}

fn remove_ticks(edit db: State, home_id: Str) {
  claim every key: (Text, Text) {
    identical(db.ticks.row(key), if key.0 == home_id { none } else { (old db).ticks.row(key) })
  }

  keys = db.ticks.keys_in(:under(home_id))
  for key in keys {
    invariant every other: (Text, Text) {
      identical(db.ticks.row(other), (old db).ticks.row(other))
        or (other.0 == home_id and db.ticks.row(other) is none)
    }

    db.ticks.remove(key)
  }
}
