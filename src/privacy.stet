// Proves that no reply gives away another family's absences. Nothing calls this code.
//
// Each proof makes one call in two worlds, which may differ in any of the households and ticks that
// are hidden from the caller, and compares the replies or the refusals. A new export needs a line
// here.
import extra/data_table { Query }
import server/backend { Now, User }
import server/private_rows { Private }
import server/store
import ./access
import ./access { is_hidden }
import ./account
import ./calendar
import ./checks
import ./home_page
import ./homes
import ./household { Household }
import ./logbook
import ./planner
import ./roles { Role }
import ./rounds
import ./state { State, Tick }

// ## Two worlds

// Every household and tick of another world. The rest of the saved data is the same in both.
pub data Secrets {
  households: store.Table<Text, Private<Household>>,
  ticks: store.Table<(Text, Text), Private<Tick>>,
}

fn with_secrets(db: State, secrets: Secrets) -> State {
  var other = copy db
  other.households = copy secrets.households
  other.ticks = copy secrets.ticks
  other
}

// A tick at their own home is hidden too, if it's an earlier family's.
spec fn unless_hidden(
  db: State,
  user: User,
  key: (Text, Text),
  row: Private<Tick>?,
) -> Private<Tick>? {
  stored = try row
  if is_hidden(db, user, key.0) or is_hidden(db, user, stored.owner) { none } else { stored }
}

// Whether two worlds agree on each household and tick that `db` doesn't hide from `user`.
spec fn look_alike(db: State, user: User, one: State, other: State) -> Bool {
  same_households = every id: Text {
    is_hidden(db, user, id) or identical(one.households.row(id), other.households.row(id))
  }

  same_households and every key: (Text, Text) {
    identical(
      unless_hidden(db, user, key, one.ticks.row(key)),
      unless_hidden(db, user, key, other.ticks.row(key)),
    )
  }
}

// Whether putting these secrets in `db` changes only what's hidden from `user`. Nothing is hidden
// from the handyman, so there's nothing to prove of him.
spec fn are_kept_from(secrets: Secrets, db: State, user: User) -> Bool {
  user.role != Role.handyman.rank() and look_alike(db, user, db, with_secrets(db, secrets))
}

// The proofs below would say nothing if no secret met their condition. Whatever a neighbor records,
// and whatever is ticked off there, does.
pub fn a_neighbor_has_secrets(
  db: State,
  user: User,
  key: (Text, Text),
  household: Private<Household>,
  tick: Private<Tick>,
) -> Secrets {
  claim if user.role == Role.resident.rank() and db.residents.row(user.id) != key.0 {
    are_kept_from(result, db, user)
  }

  var secrets = Secrets { households: copy db.households, ticks: copy db.ticks }
  secrets.households.put(key.0, household)
  secrets.ticks.put(key, tick)
  secrets
}

type Outcome<T, E> = replied(T) | refused(E)

fn outcome<T, E>(call: fn() -> T fails E) -> Outcome<T, E> {
  :replied(call() catch refusal { return :refused(refusal) })
}

// ## Queries

fn agree<T, E>(db: State, secrets: Secrets, query: fn(State) -> T fails E) -> ProofOnly<Bool> {
  other = with_secrets(db, secrets)
  (first, second) = (outcome(() => query(db)), outcome(() => query(other)))
  proof_only(identical(first, second))
}

pub fn a_home_page_tells_nothing(
  db: State,
  secrets: Secrets,
  user: User,
  now: Now,
  home_id: Text,
  size: Size,
) -> ProofOnly<Bool> fails nothing {
  proved require are_kept_from(secrets, db, user)
  claim result

  other = with_secrets(db, secrets)
  first = outcome(() => home_page.get(user, db, now, home_id, size))
  second = outcome(() => home_page.get(user, other, now, home_id, size))
  proof if not is_hidden(db, user, home_id) { same_ticks(db, secrets, user, home_id) }
  prove identical(
    access.find_household(db, user, home_id),
    access.find_household(other, user, home_id),
  )
  prove (first is :refused(_)) == (second is :refused(_))
  prove if first is :refused(_) { identical(first, second) }
  prove if first is :replied(a) and second is :replied(b) { identical(a.history, b.history) }
  prove if first is :replied(a) and second is :replied(b) { identical(a.jobs, b.jobs) }
  proof_only(identical(first, second))
}

// Both lists are in the order of their ids, and have the same ticks.
proof fn same_ticks(db: State, secrets: Secrets, user: User, home_id: Str) {
  spec other = with_secrets(db, secrets)

  require are_kept_from(secrets, db, user) and not is_hidden(db, user, home_id)

  claim if access.ticks(db, user, home_id) returns first {
    if access.ticks(other, user, home_id) returns second { identical(first, second) }
  }

  prove every id: Text {
    identical(
      unless_hidden(db, user, (home_id, id), db.ticks.row((home_id, id))),
      unless_hidden(db, user, (home_id, id), other.ticks.row((home_id, id))),
    )
  }

  prove every id: Text {
    access.readable_tick(db, user, (home_id, id))
      == access.readable_tick(other, user, (home_id, id))
  }

  if access.ticks(db, user, home_id) returns first {
    if access.ticks(other, user, home_id) returns second {
      same_members_sorted(first, second, (a, b) => a.0 < b.0)
    }
  }
}

pub fn the_list_of_homes_tells_nothing(
  db: State,
  secrets: Secrets,
  user: User,
  now: Now,
) -> ProofOnly<Bool> fails nothing {
  proved require are_kept_from(secrets, db, user)
  claim result

  agree(db, secrets, world => homes.list(user, world, now))
}

pub type OtherQuery =
  | me
  | calendar
  | checks
  | details(Text)
  | logbook(Query)
  | problems
  | planner
  | rounds

pub fn no_other_query_tells(
  db: State,
  secrets: Secrets,
  user: User,
  now: Now,
  asked: OtherQuery,
) -> ProofOnly<Bool> fails nothing {
  proved require are_kept_from(secrets, db, user)
  claim result

  match asked {
    :me => agree(db, secrets, world => account.me(user, world))
    :calendar => agree(db, secrets, world => calendar.get(user, world, now))
    :checks => agree(db, secrets, world => checks.list(user, world))
    :details(id) => agree(db, secrets, world => homes.details(user, world, id))
    :logbook(query) => agree(db, secrets, world => logbook.page(user, world, query))
    :problems => agree(db, secrets, world => logbook.open_problems(user, world))
    :planner => agree(db, secrets, world => planner.outlook(user, world, now))
    :rounds => agree(db, secrets, world => rounds.today(user, world, now))
  }
}
