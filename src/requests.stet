// Requests to list someone with a family. They would see all of its absences, so one of that family
// has to agree. `homes.move_in` makes them.
import calls { Seen }
import server/backend { User }
import ./access
import ./account
import ./homes
import ./state { Request, State }

// A request as the page shows it. The address tells the person from a namesake.
pub data Newcomer { key request_id: Text, home_id: Text, name: Text, email: Text }

fn shown(db: State, person_id: Str, request: Request) -> Newcomer {
  Request { id, home_id, email } = request
  Newcomer { request_id: id, home_id, name: account.name_of(db, person_id), email }
}

pub fn made_for(db: State, person_id: Str) -> Newcomer? {
  shown(db, person_id, try db.requests.get(person_id))
}

// Those whom `user` may agree to have at this home, in the order that the office asked.
pub fn to_answer(db: State, user: User, home_id: Str) -> List<Newcomer> {
  if not access.may_answer(db, user, home_id) { return [] }
  here = db.requests.all().to_list().filter(((_, request)) => request.home_id == home_id)
  here.map(((id, request)) => shown(db, id, request)).sorted_by(it => it.request_id[..])
}

export mutation agree(user: User, edit db: State, seen: Seen<Newcomer>) {
  access.check_may_answer(db, user, seen.value.home_id)
  person_id = end_request(edit db, seen)
  homes.check_can_be_listed(db, seen.value.home_id, person_id)
  db.residents.put(person_id, seen.value.home_id)
}

export mutation decline(user: User, edit db: State, seen: Seen<Newcomer>) {
  access.check_may_answer(db, user, seen.value.home_id)
  _ = end_request(edit db, seen)
}

export mutation withdraw(user: User, edit db: State, seen: Seen<Newcomer>) {
  access.permit(user, :manage_homes)
  _ = end_request(edit db, seen)
}

// Removes the request that someone was looking at, and returns the id of whoever was waiting.
fn end_request(edit db: State, seen: Seen<Newcomer>) -> Text {
  Newcomer { request_id, home_id, .. } = seen.value
  saved = db.requests.all().to_list()
  (person_id, request) = saved.first_where(
    ((_, it)) => it.id == request_id and it.home_id == home_id
  ) else fail calls.not_found("That request has already been answered or withdrawn.")
  seen.check_unchanged(shown(db, person_id, request))
  db.requests.remove(person_id)
  person_id
}

pub fn end_all_at(edit db: State, home_id: Str) {
  for (person_id, request) in db.requests.all().to_list() {
    if request.home_id == home_id { db.requests.remove(person_id) }
  }
}
