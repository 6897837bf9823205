// Proves that no reply gives away another family's absences. Nothing calls this code.
//
// Each proof makes one call in two worlds, which may differ in any of the households and ticks that
// are hidden from the caller, and compares the replies or the refusals. A new export needs a line
// here.
import calls { Edit, Seen }
import time { Date }
import extra/data_table { Query }
import server/backend { Now, Tx, User }
import server/private_rows { Private }
import server/store
import ./absences
import ./access
import ./access { is_hidden }
import ./account
import ./calendar
import ./calendar { Settings }
import ./checks
import ./checks { CheckDetails, ListedCheck }
import ./entries { Entry }
import ./handover
import ./handover { Tenancy }
import ./home_page
import ./home_page { HomePage }
import ./homes
import ./homes { HomeDetails }
import ./household { Absence, Household, Note, Plan }
import ./logbook
import ./planner
import ./requests
import ./requests { Newcomer }
import ./roles { Role }
import ./rounds
import ./rounds { ChecksLeft }
import ./state { Handover, SeenHome, State, Tick }
import ./visit_days

// ## Two worlds

// Every household, tick and handover of another world. The rest of the saved data is the same in
// both.
pub data Secrets {
  households: store.Table<Text, Private<Household>>,
  ticks: store.Table<(Text, Text), Private<Tick>>,
  handovers: store.Table<Text, Handover>,
}

fn with_secrets(db: State, secrets: Secrets) -> State {
  var other = copy db
  other.households = copy secrets.households
  other.ticks = copy secrets.ticks
  other.handovers = copy secrets.handovers
  other
}

// A tick at their own home is hidden too, if it's an earlier family's.
spec fn unless_hidden(
  db: State,
  user: User,
  key: (Text, Text),
  row: Private<Tick>?,
) -> Private<Tick>? {
  stored = try row
  if is_hidden(db, user, key.0) or is_hidden(db, user, stored.owner) { none } else { stored }
}

// Whether two worlds agree on each household and tick that `db` doesn't hide from `user`. Their
// handovers needn't agree at all, except where a proof asks for it.
spec fn look_alike(db: State, user: User, one: State, other: State) -> Bool {
  same_households = every id: Text {
    is_hidden(db, user, id) or identical(one.households.row(id), other.households.row(id))
  }

  same_households and every key: (Text, Text) {
    identical(
      unless_hidden(db, user, key, one.ticks.row(key)),
      unless_hidden(db, user, key, other.ticks.row(key)),
    )
  }
}

// Whether putting these secrets in `db` changes only what's hidden from `user`. Nothing is hidden
// from the handyman, so there's nothing to prove of him.
spec fn are_kept_from(secrets: Secrets, db: State, user: User) -> Bool {
  user.role != Role.handyman.rank() and look_alike(db, user, db, with_secrets(db, secrets))
}

// Two worlds that `user` mustn't be able to tell apart: `db` as it is, and with `secrets` put in.
pub type Worlds { db: State, secrets: Secrets, user: User }
  claim are_kept_from(@secrets, @db, @user)

// The proofs below would say nothing if there were no such worlds. Whatever a neighbor records, and
// whatever is ticked off there, makes a pair.
pub fn with_a_neighbor_away(
  db: State,
  take user: User,
  key: (Text, Text),
  household: Private<Household>,
  tick: Private<Tick>,
) -> Worlds {
  require user.role == Role.resident.rank() and db.residents.get(user.id) != key.0

  var secrets = Secrets {
    households: copy db.households,
    ticks: copy db.ticks,
    handovers: copy db.handovers,
  }

  secrets.households.put(key.0, household)
  secrets.ticks.put(key, tick)
  Worlds { db: copy db, secrets, user }
}

type Outcome<T, E> = replied(T) | refused(E)

fn outcome<T, E>(call: fn() -> T fails E) -> Outcome<T, E> {
  :replied(call() catch refusal { return :refused(refusal) })
}

pub type Proved = ProofOnly<Bool>

// ## Queries

fn Worlds.agree<T, E>(self, query: fn(State) -> T fails E) -> Proved {
  other = with_secrets(@db, @secrets)
  (first, second) = (outcome(() => query(@db)), outcome(() => query(other)))
  proof_only(identical(first, second))
}

// When a home was handed over, and how often, is no secret from those who may see it.
spec fn has_same_handover(db: State, secrets: Secrets, home_id: Str) -> Bool {
  (one, other) = (db.handovers.row(home_id), secrets.handovers.row(home_id))
  one?.day == other?.day and one?.zone_lag == other?.zone_lag and one?.number == other?.number
}

spec fn Worlds.agree_on_handovers(self, home_id: Str) -> Bool {
  is_hidden(@db, @user, home_id) or has_same_handover(@db, @secrets, home_id)
}

fn without_handovers(take page: HomePage) -> HomePage {
  HomePage { ..page, as_seen: SeenHome { ..page.as_seen, handovers: 0 }, visit_days: none }
}

// The handyman's days and the count of handovers are all that depends on them.
pub fn Worlds.rest_of_home_page(self, now: Now, home_id: Text, size: Size) -> Proved fails nothing {
  claim result

  other = with_secrets(@db, @secrets)
  first = outcome(() => without_handovers(home_page.get(@user, @db, now, home_id, size)))
  second = outcome(() => without_handovers(home_page.get(@user, other, now, home_id, size)))
  proof if not is_hidden(@db, @user, home_id) { same_ticks(@db, @secrets, @user, home_id) }
  prove identical(
    access.find_household(@db, @user, home_id),
    access.find_household(other, @user, home_id),
  )
  prove (first is :refused(_)) == (second is :refused(_))
  prove if first is :refused(_) { identical(first, second) }
  prove if first is :replied(a) and second is :replied(b) { identical(a.history, b.history) }
  prove if first is :replied(a) and second is :replied(b) { identical(a.jobs, b.jobs) }
  if first is :replied(a) and second is :replied(b) {
    prove (a.id, a.name, a.address) == (b.id, b.name, b.address)
    prove a.family == b.family
    prove identical(a.newcomers, b.newcomers)
    prove identical(a.current, b.current) and a.days_empty == b.days_empty
    prove identical(a.upcoming, b.upcoming)
    prove identical(a.past, b.past)
    prove identical(a.routine, b.routine)
    prove identical(a.problems, b.problems)
    prove a.has_more_history == b.has_more_history
    prove identical(a, b)
  }

  proof_only(identical(first, second))
}

pub fn Worlds.home_page(self, now: Now, home_id: Text, size: Size) -> Proved fails nothing {
  proved require @agree_on_handovers(home_id)
  claim result

  _ = @rest_of_home_page(now, home_id, size)
  proof if not is_hidden(@db, @user, home_id) {
    same_days(@db, @secrets, @user, home_id, @db.calendar.today(now))
  }

  spec other = with_secrets(@db, @secrets)
  proof if home_page.get(@user, @db, now, home_id, size) returns a {
    if home_page.get(@user, other, now, home_id, size) returns b {
      prove a.as_seen == b.as_seen
      prove identical(a.visit_days, b.visit_days)
      prove identical(a, b)
    }
  }

  @agree(db => home_page.get(@user, db, now, home_id, size))
}

proof fn same_days(db: State, secrets: Secrets, user: User, home_id: Str, today: Date) {
  spec other = with_secrets(db, secrets)

  require are_kept_from(secrets, db, user) and not is_hidden(db, user, home_id)
  require has_same_handover(db, secrets, home_id)

  claim if visit_days.at_home(db, user, home_id, today) returns first {
    if visit_days.at_home(other, user, home_id, today) returns second { identical(first, second) }
  }

  same_ticks(db, secrets, user, home_id)
}

// Both lists are in the order of their ids, and have the same ticks.
proof fn same_ticks(db: State, secrets: Secrets, user: User, home_id: Str) {
  spec other = with_secrets(db, secrets)

  require are_kept_from(secrets, db, user) and not is_hidden(db, user, home_id)

  claim if access.ticks(db, user, home_id) returns first {
    if access.ticks(other, user, home_id) returns second { identical(first, second) }
  }

  if access.ticks(db, user, home_id) returns first {
    if access.ticks(other, user, home_id) returns second {
      same_members_sorted(first, second, (a, b) => a.0 < b.0)
    }
  }
}

pub fn Worlds.list_homes(self, now: Now) -> Proved fails nothing {
  claim result

  @agree(db => homes.list(@user, db, now))
}

pub type OtherQuery =
  | me
  | calendar
  | checks
  | details(Text)
  | logbook(Query)
  | problems
  | planner
  | rounds

pub fn Worlds.other_query(self, now: Now, asked: OtherQuery) -> Proved fails nothing {
  claim result

  match asked {
    :me => @agree(db => account.me(@user, db))
    :calendar => @agree(db => calendar.get(@user, db, now))
    :checks => @agree(db => checks.list(@user, db))
    :details(id) => @agree(db => homes.details(@user, db, id))
    :logbook(query) => @agree(db => logbook.page(@user, db, query))
    :problems => @agree(db => logbook.open_problems(@user, db))
    :planner => @agree(db => planner.outlook(@user, db, now))
    :rounds => @agree(db => rounds.today(@user, db, now))
  }
}

// ## Mutations

// Whether a mutation ends alike in both worlds, and leaves them differing only in what was hidden.
fn Worlds.end_alike<T, E>(self, mutation: fn(edit State) -> T fails E) -> Proved {
  var one = copy @db, other = with_secrets(@db, @secrets)

  // allow(lost-edit): These worlds are only compared.
  (first, second) = (outcome(() => mutation(edit one)), outcome(() => mutation(edit other)))
  proof_only(
    identical(first, second)
      and one.shares_the_rest_with(other)
      and look_alike(@db, @user, one, other)
  )
}

pub fn Worlds.record(self, now: Now, home: SeenHome, plan: Plan) -> Proved fails nothing {
  proved require @agree_on_handovers(home.id)
  claim result

  @end_alike(db => absences.record(@user, edit db, now, home, plan))
}

pub fn Worlds.change(self, now: Now, home: SeenHome, id: Int, plan: Edit<Plan>) -> Proved
    fails nothing {
  proved require @agree_on_handovers(home.id)
  claim result

  @end_alike(db => absences.change(@user, edit db, now, home, id, plan))
}

pub fn Worlds.cancel(self, home: SeenHome, seen: Seen<Absence>) -> Proved fails nothing {
  proved require @agree_on_handovers(home.id)
  claim result

  @end_alike(db => absences.cancel(@user, edit db, home, seen))
}

pub fn Worlds.come_home(self, now: Now, home: SeenHome, seen: Seen<Absence>) -> Proved
    fails nothing {
  proved require @agree_on_handovers(home.id)
  claim result

  @end_alike(db => absences.come_home(@user, edit db, now, home, seen))
}

pub fn Worlds.set_notes(self, home: SeenHome, notes: Edit<Note>) -> Proved fails nothing {
  proved require @agree_on_handovers(home.id)
  claim result

  @end_alike(db => absences.set_notes(@user, edit db, home, notes))
}

pub fn Worlds.set_calendar(self, settings: Edit<Settings>) -> Proved fails nothing {
  claim result

  @end_alike(db => calendar.update(@user, edit db, settings))
}

pub fn Worlds.add_home(self, details: HomeDetails) -> Proved fails nothing {
  claim result

  @end_alike(db => homes.add(@user, edit db, details))
}

pub fn Worlds.update_home(self, home_id: Text, details: Edit<HomeDetails>) -> Proved fails nothing {
  claim result

  @end_alike(db => homes.update(@user, edit db, home_id, details))
}

pub fn Worlds.move_in(self, edit tx: Tx, home_id: Text, person_id: Text) -> Proved fails nothing {
  claim result

  @end_alike(db => homes.move_in(@user, edit db, edit tx, home_id, person_id))
}

pub fn Worlds.agree_to(self, seen: Seen<Newcomer>) -> Proved fails nothing {
  claim result

  @end_alike(db => requests.agree(@user, edit db, seen))
}

pub fn Worlds.decline(self, seen: Seen<Newcomer>) -> Proved fails nothing {
  claim result

  @end_alike(db => requests.decline(@user, edit db, seen))
}

pub fn Worlds.withdraw(self, seen: Seen<Newcomer>) -> Proved fails nothing {
  claim result

  @end_alike(db => requests.withdraw(@user, edit db, seen))
}

pub fn Worlds.move_out(self, home_id: Text, person_id: Text) -> Proved fails nothing {
  claim result

  @end_alike(db => homes.move_out(@user, edit db, home_id, person_id))
}

pub fn Worlds.remove_home(self, home_id: Text) -> Proved fails nothing {
  claim result

  @end_alike(db => handover.remove_home(@user, edit db, home_id))
}

pub fn Worlds.hand_over(self, now: Now, seen: Seen<Tenancy>, arrives: Date?) -> Proved
    fails nothing {
  require @user.role != Role.office.rank()
  claim result

  @end_alike(db => handover.hand_over(@user, edit db, now, seen, arrives))
}

// The office gets the same reply. What it can see afterward is in `hand_over`'s own claims. The
// rules give every home a household of its own, so that's asked of both worlds.
pub fn Worlds.office_hands_over(self, now: Now, seen: Seen<Tenancy>, arrives: Date?) -> Proved
    fails nothing {
  require @db.households.get(seen.value.home_id)?.owner == seen.value.home_id
  require @secrets.households.get(seen.value.home_id)?.owner == seen.value.home_id
  claim result

  var one = copy @db, other = with_secrets(@db, @secrets)

  // allow(lost-edit): Only the replies are compared.
  (first, second) = (
    outcome(() => handover.hand_over(@user, edit one, now, seen, arrives)),
    outcome(() => handover.hand_over(@user, edit other, now, seen, arrives)),
  )
  prove (first is :refused(_)) == (second is :refused(_))
  proof_only(identical(first, second))
}

pub type HandymanWork =
  | add_check(CheckDetails)
  | update_check(Text, Edit<CheckDetails>)
  | remove_check(Seen<ListedCheck>)
  | add_usual
  | tick(SeenHome, Text, Note, Bool)
  | tick_all(Seen<ChecksLeft>)
  | undo(Seen<Entry>)
  | put_right(Seen<Entry>, Note)

pub fn Worlds.handyman_work(self, edit tx: Tx, sent: HandymanWork) -> Proved fails nothing {
  claim result

  match sent {
    :add_check(details) => @end_alike(db => checks.add(@user, edit db, details))
    :update_check(id, details) => @end_alike(db => checks.update(@user, edit db, id, details))
    :remove_check(seen) => @end_alike(db => checks.remove(@user, edit db, seen))
    :add_usual => @end_alike(db => checks.add_usual(@user, edit db))
    :tick(home, check_id, note, is_problem) =>
      @end_alike(db => rounds.tick(@user, edit db, edit tx, home, check_id, note, is_problem))
    :tick_all(seen) => @end_alike(db => rounds.tick_all(@user, edit db, edit tx, seen))
    :undo(seen) => @end_alike(db => rounds.undo(@user, edit db, edit tx, seen))
    :put_right(seen, note) =>
      @end_alike(db => logbook.put_right(@user, edit db, edit tx, seen, note))
  }
}
