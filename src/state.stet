// What the server saves. Rows are held in memory, and each change is synced to a log on disk before
// the reply is sent. rules.stet says how they may change.
part handover_record, rules

import time
import time { Date }
import tzdata
import server/members
import server/private_rows { Private }
import server/saved_state
import server/store
import ./household { Household, Note }
import ./roles { Role }
import ./schedule { Timing, Weekday }

// A form shows the message that follows each `where`.
pub type UserName = Text
  where not it.is_blank() and it.char_count() <= 100, "Enter a name of up to 100 characters."

pub type Name = Text
  where not it.is_blank() and it.char_count() <= 60, "Enter a name of up to 60 characters."

pub type Address = Text where it.char_count() <= 200, "Keep the address to 200 characters."

pub data Home { name: Name, address: Address = "" }

// `only_at` has the ids of the homes that need it, or is empty if they all do.
pub data Check {
  name: Name,
  instructions: Note,
  timing: Timing,
  only_at: List<Text>,
  is_never_early: Bool = false,  // It's marked "Never bring this forward".
}

pub fn Check.applies_to(self, home_id: Str) -> Bool {
  claim result == (@only_at.size == 0 or any id in @only_at { id == home_id })

  @only_at.is_empty() or @only_at.has(home_id)
}

// How a problem was put right. `by` is a user id.
pub data Repair { day: Date, by: Text, note: Note }

// A check that was done. It keeps the check's name, which may later be changed or removed.
pub data Tick {
  check_id: Text,
  check_name: Text,
  day: Date,
  by: Text,
  note: Note,
  is_problem: Bool,
  repair: Repair? = none,
}

pub fn Tick.is_open_problem(self) -> Bool { @is_problem and @repair is none }

// `zone` is none until someone has chosen one.
pub data Calendar { zone: Text? = none, days_off: List<Weekday> = [] }

pub fn Calendar.today(self, now: Moment) -> Date {
  zone = tzdata.load(@zone else "UTC") else panic("a zone is looked up before it's saved")
  zone.to_local(now).date
}

// What's inside a private row. Only a claim can call this, since it's never compiled.
pub spec fn peek<T: Copy>(stored: Private<T>) -> T? {
  stored.read(private_rows.read_as(stored.owner))
}

pub data ResidentIndexes { home: store.Index<Text> }

pub ResidentIndexes is store.Indexes<Text, Text> {
  fn add_keys(edit self, _user_id: Text, home_id: Text) { @home.add(home_id) }
}

// The office has asked a home's family to have someone listed with them. If it asks again, that
// request has a new `id`. `email` is the person's, which can't change.
pub data Request { id: Text, home_id: Text, email: Text }

pub type State {
  pub names: store.Table<Text, UserName> = store.Table(),  // by user id
  pub homes: store.Table<Text, Home> = store.Table(),      // by id
  pub checks: store.Table<Text, Check> = store.Table(),    // by id

  // The id of the home where each person lives, by user id.
  pub residents: store.Table<Text, Text, store.InMemory, ResidentIndexes> = store.Table(),
  pub requests: store.Table<Text, Request> = store.Table(),  // by the user id of whoever is waiting

  // By home id, which is each row's owner too. Every home has one, so its being here tells nothing.
  pub households: store.Table<Text, Private<Household>> = store.Table(),

  // By home id and tick id, and owned by the home. The day is kept out of the key, which isn't
  // private.
  pub ticks: store.Table<(Text, Text), Private<Tick>> = store.Table(),
  pub handovers: store.Table<Text, Handover> = store.Table(),  // each home's latest, by home id
  pub calendar: Calendar = Calendar {},
  ids_made: Int = 0,
}

pub State is store.Tables

// Whether two states are the same, but for their households, ticks and handovers.
pub spec fn State.shares_the_rest_with(self, other: State) -> Bool {
  State {
    names,
    homes,
    checks,
    residents,
    requests,
    households: _,
    ticks: _,
    handovers: _,
    calendar,
    ids_made,
  } = other

  identical(@names, names)
    and identical(@homes, homes)
    and identical(@checks, checks)
    and identical(@residents, residents)
    and identical(@requests, requests)
    and identical(@calendar, calendar)
    and @ids_made == ids_made
}

pub spec fn State.lists_nobody_at(self, home_id: Str) -> Bool {
  every user_id: Text { @residents.row(user_id) != home_id }
}

pub spec fn State.has_nobody_waiting_at(self, home_id: Str) -> Bool {
  every user_id: Text { @requests.row(user_id)?.home_id != home_id }
}

pub fn State.resident_count(self, home_id: Str) -> Int {
  claim (result == 0) == @lists_nobody_at(home_id)

  @residents.count_by(it => it.home, home_id)
}

pub spec fn State.household_at(self, home_id: Str) -> Household? {
  peek(try @households.row(home_id))
}

pub fn State.save_household(edit self, home_id: Str, take household: Household) {
  claim @households.differs_only_at(old @households, home_id)
  claim @households.row(home_id) is some(stored)
    and stored.owner == home_id
    and identical(peek(stored), some(household))

  @households.put(home_id, Private(home_id, household))
}

// The tick keeps its owner.
pub fn State.rewrite_tick(edit self, key: (Text, Text), take tick: Tick) {
  stored = @ticks.get(key) else panic("the caller has just read it")
  @ticks.put(key, Private(stored.owner, tick))
}

// An id from `tx.new_id` counts the server's changes, which would hint that somebody is away. So
// the ids that residents are shown have a counter of their own.
pub fn State.new_public_id(edit self, kind: Str) -> Text {
  @ids_made += 1
  "{kind}-{@ids_made.zero_pad(4)}"
}

pub const database = saved_state.Database<State>.new()

// Users sign in with an email address that they've shown is theirs. Their session is in a cookie.
pub const store_options: saved_state.Options = saved_state.Options {
  members: members.Options {
    token_transport: :cookie,
    names: :confirmed_emails,
    top_role: Role.office.rank(),  // So that someone who leaves the office can be removed.
  },
}
