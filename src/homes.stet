// The embassy's homes, and who lives in each. The office keeps both lists.
import calls { Edit }
import fields
import time { Date }
import extra/text_order
import server/backend { Now, Tx, User }
import server/private_rows { Private }
import ./access
import ./account
import ./household { Household }
import ./state { Address, Home, Name, Request, State }
import ./unique_names

pub data HomeDetails { name: Name, address: Address = "" }

// It's `hidden` for someone who may not know.
pub type Occupancy = empty | occupied | hidden

// `until` is the day that the occupancy next changes, if that's known.
pub data ListedHome {
  key id: Text,
  name: Text,
  address: Text,
  family: Text,
  occupancy: Occupancy,
  until: Date?,
}

pub ListedHome is fields.Fields

export query list(user: User, db: State, now: Now) -> List<ListedHome> {
  access.permit(user, :list_homes)
  today = db.calendar.today(now)
  by_name(db).map(((id, home)) => {
    (occupancy, until) = occupancy_of(db, user, id, today)
    ListedHome {
      id,
      name: home.name,
      address: home.address,
      family: family_of(db, id),
      occupancy,
      until,
    }
  })
}

fn occupancy_of(db: State, user: User, home_id: Str, today: Date) -> (Occupancy, Date?) {
  household = access.find_household(db, user, home_id) else return (:hidden, none)
  if household.absence_on(today.day_number()) is some(absence) {
    return (:empty, absence.plan.returns)
  }

  departures = household.absences.map(absence => absence.plan.leaves)
  (:occupied, departures.filter(day => day > today).min())
}

// Every home with its id, in the order that people would look for them.
pub fn by_name(db: State) -> List<(Text, Home)> {
  claim is_permutation(result, db.homes.entries())

  var homes = db.homes.all().to_list()
  text_order.sort_by(edit homes, ((_, home)) => home.name)
  homes
}

pub fn find(db: State, id: Str) -> Home {
  db.homes.get(id) else fail calls.not_found("That home has been removed.")
}

pub fn resident_ids(db: State, home_id: Str) -> List<Text> {
  db.residents.all_with_key(it => it.home, home_id).keys().sorted()
}

// The names of those who live there, or "" if nobody is listed.
pub fn family_of(db: State, home_id: Str) -> Text {
  resident_ids(db, home_id).map(id => account.name_of(db, id)).sorted().join(", ")
}

export query details(user: User, db: State, home_id: Text) -> HomeDetails {
  access.permit(user, :manage_homes)
  home = find(db, home_id)
  HomeDetails { name: home.name, address: home.address }
}

export mutation add(user: User, edit db: State, details: HomeDetails) -> Text {
  access.permit(user, :manage_homes)
  id = db.new_public_id("home")
  unique_names.check_is_free("home", id, details.name, names(db))
  db.homes.insert(id, Home { name: details.name, address: details.address })
  db.households.insert(id, Private(id, Household {}))
  id
}

export mutation update(
  user: User,
  edit db: State,
  home_id: Text,
  change: Edit<HomeDetails>,
) -> HomeDetails {
  access.permit(user, :manage_homes)
  saved = find(db, home_id)
  typed = change.over(HomeDetails { name: saved.name, address: saved.address })
  unique_names.check_is_free("home", home_id, typed.name, names(db))
  db.homes.put(home_id, Home { name: typed.name, address: typed.address })
  typed
}

fn names(db: State) -> List<(Text, Name)> {
  db.homes.all().map(row => (row.key(), row.value().name))
}

// Lists someone at once where nobody is, and otherwise asks the family.
export mutation move_in(user: User, edit db: State, edit tx: Tx, home_id: Text, person_id: Text) {
  access.check_may_move_in(db, user, person_id, home_id)
  check_can_be_listed(db, home_id, person_id)
  if db.resident_count(home_id) == 0 {
    db.residents.put(person_id, home_id)
  } else {
    email = tx.members.get(person_id)?.name else panic("whoever has a name has an account")
    db.requests.put(person_id, Request { id: db.new_public_id("request"), home_id, email })
  }
}

pub fn check_can_be_listed(db: State, home_id: Str, person_id: Str) {
  _ = find(db, home_id)
  if not db.names.has(person_id) {
    fail calls.not_found("That person's invitation was withdrawn.")
  }

  check_has_no_home(db, person_id)
}

// Refuses someone who is listed at a home, or is waiting to be.
pub fn check_has_no_home(db: State, person_id: Str) {
  name = account.name_of(db, person_id)
  if db.residents.get(person_id) is some(home_id) {
    home = find(db, home_id)
    fail calls.invalid("{name} is listed at {home.name}. Take them off that home first.")
  }

  if db.requests.get(person_id) is some(request) {
    home = find(db, request.home_id)
    fail calls.invalid(
      "{name} is waiting to be listed at {home.name}. Withdraw that request first."
    )
  }
}

export mutation move_out(user: User, edit db: State, home_id: Text, person_id: Text) {
  access.permit(user, :manage_homes)
  if db.residents.get(person_id) != home_id { return }

  // The office can see a home where nobody is listed, so this would show them the family's dates.
  if db.resident_count(home_id) == 1 {
    fail calls.invalid("They're the last one listed here. If they've left, hand the home over.")
  }

  db.residents.remove(person_id)
}
