// Requests to list someone with a family. They would see all of its absences, so one of that family
// has to agree. `homes.move_in` makes them.
import calls { Seen }
import server/backend { User }
import ./access
import ./account
import ./homes
import ./state { Request, State }

// A request as the page shows it. The address tells the person from a namesake.
pub data Newcomer { key request_id: Text, home_id: Text, name: Text, email: Text }

fn shown(db: State, person_id: Str, request: Request) -> Newcomer {
  Request { id, home_id, email } = request
  Newcomer { request_id: id, home_id, name: account.name_of(db, person_id), email }
}

pub fn made_for(db: State, person_id: Str) -> Newcomer? {
  shown(db, person_id, try db.requests.get(person_id))
}

// Those whom `user` may agree to have at this home, in the order that the office asked.
pub fn to_answer(db: State, user: User, home_id: Str) -> List<Newcomer> {
  if not access.may_answer(db, user, home_id) { return [] }
  here = db.requests.all().to_list().filter(((_, request)) => request.home_id == home_id)
  here.map(((id, request)) => shown(db, id, request)).sorted_by(it => it.request_id[..])
}

// Whether the request that was `seen` has gone, and no other. Its person, and nobody else, has been
// listed at `new_home` if there is one.
spec fn has_ended(before: State, after: State, seen: Newcomer, new_home: Text?) -> Bool {
  any id: Text {
    before.requests.row(id)
        == Request { id: seen.request_id, home_id: seen.home_id, email: seen.email }
      and account.name_of(before, id) == seen.name
      and after.requests.row(id) is none
      and after.requests.differs_only_at(before.requests, id)
      and after.residents.row(id)
        == (if new_home is none { before.residents.row(id) } else { new_home })
      and after.residents.differs_only_at(before.residents, id)
  }
}

export mutation agree(user: User, edit db: State, seen: Seen<Newcomer>) {
  claim if succeeds { has_ended(old db, db, seen.value, seen.value.home_id) }

  access.check_may_answer(db, user, seen.value.home_id)
  person_id = end_request(edit db, seen)
  homes.check_can_be_listed(db, seen.value.home_id, person_id)
  db.residents.put(person_id, seen.value.home_id)
}

export mutation decline(user: User, edit db: State, seen: Seen<Newcomer>) {
  claim if succeeds {
    (old db).residents.row(user.id) == seen.value.home_id
      and has_ended(old db, db, seen.value, none)
  }

  access.check_may_answer(db, user, seen.value.home_id)
  _ = end_request(edit db, seen)
}

export mutation withdraw(user: User, edit db: State, seen: Seen<Newcomer>) {
  claim if succeeds { has_ended(old db, db, seen.value, none) }

  access.permit(user, :manage_homes)
  _ = end_request(edit db, seen)
}

// Removes the request that someone was looking at, and returns the id of whoever was waiting.
fn end_request(edit db: State, seen: Seen<Newcomer>) -> Text {
  Newcomer { request_id, home_id, .. } = seen.value
  saved = db.requests.all().to_list()
  (person_id, request) = saved.first_where(
    ((_, it)) => it.id == request_id and it.home_id == home_id
  ) else fail calls.not_found("That request has already been answered or withdrawn.")
  seen.check_unchanged(shown(db, person_id, request))
  db.requests.remove(person_id)
  person_id
}

pub fn end_all_at(edit db: State, home_id: Str) {
  claim every id: Text {
    was = (old db).requests.row(id)
    identical(db.requests.row(id), if was?.home_id == home_id { none } else { was })
  }

  for (person_id, request) in db.requests.all().to_list() {
    if request.home_id == home_id { db.requests.remove(person_id) }
  }
}
