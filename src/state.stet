// What the server saves. Rows are held in memory, and each change is synced to a log on disk before
// the reply is sent.
import time { Date }
import tzdata
import server/members
import server/private_rows { Private }
import server/saved_state
import server/store
import ./household { Household, Note }
import ./roles { Role }
import ./schedule { Timing, Weekday }

// A form shows the message that follows each `where`.
pub type UserName = Text
  where not it.is_blank() and it.char_count() <= 100, "Enter a name of up to 100 characters."

pub type Name = Text
  where not it.is_blank() and it.char_count() <= 60, "Enter a name of up to 60 characters."

pub type Address = Text where it.char_count() <= 200, "Keep the address to 200 characters."

pub data Home { name: Name, address: Address = "" }

// `only_at` has the ids of the homes that need it, or is empty if they all do.
pub data Check { name: Name, instructions: Note, timing: Timing, only_at: List<Text> }

pub fn Check.applies_to(self, home_id: Str) -> Bool { @only_at.is_empty() or @only_at.has(home_id) }

// `zone` is none until someone has chosen one.
pub data Calendar { zone: Text? = none, days_off: List<Weekday> = [] }

pub fn Calendar.today(self, now: Moment) -> Date {
  zone = tzdata.load(@zone else "UTC") else panic("a zone is looked up before it's saved")
  zone.to_local(now).date
}

pub data ResidentIndexes { home: store.Index<Text> }

pub ResidentIndexes is store.Indexes<Text, Text> {
  fn add_keys(edit self, _user_id: Text, home_id: Text) { @home.add(home_id) }
}

pub type State {
  pub names: store.Table<Text, UserName> = store.Table(),  // by user id
  pub homes: store.Table<Text, Home> = store.Table(),      // by id
  pub checks: store.Table<Text, Check> = store.Table(),    // by id

  // The id of the home where each person lives, by user id.
  pub residents: store.Table<Text, Text, store.InMemory, ResidentIndexes> = store.Table(),

  // By home id, which is each row's owner too. Every home has one, so its being here tells nothing.
  pub households: store.Table<Text, Private<Household>> = store.Table(),
  pub calendar: Calendar = Calendar {},
  ids_made: Int = 0,
}

pub State is store.Tables

pub fn State.resident_count(self, home_id: Str) -> Int {
  @residents.count_by(it => it.home, home_id)
}

pub fn State.save_household(edit self, home_id: Str, take household: Household) {
  @households.put(home_id, Private(home_id, household))
}

// An id from `tx.new_id` counts the server's changes, which would hint that somebody is away. So
// the ids that residents are shown have a counter of their own.
pub fn State.new_public_id(edit self, kind: Str) -> Text {
  @ids_made += 1
  "{kind}-{@ids_made.zero_pad(4)}"
}

pub const database = saved_state.Database<State>.new()

// Users sign in with an email address that they've shown is theirs. Their session is in a cookie.
pub const store_options: saved_state.Options = saved_state.Options {
  members: members.Options {
    token_transport: :cookie,
    names: :confirmed_emails,
    top_role: Role.office.rank(),  // So that someone who leaves the office can be removed.
  },
}

pub State is saved_state.Stored {
  keeps_members = true
  keeps_jobs = true
  staff_role = Role.office.rank()  // An export that takes `Staff` is only for the office.

  // This runs after every change, whichever mutation, job or sign-up made it. If a rule is broken,
  // nothing is saved. state.tests breaks each one on purpose.
  fn rules(before: State, after: State, edit tx: saved_state.Tx) {
    State { names, homes, checks, residents, households, calendar, ids_made: _ } = after
    is_office = tx.role == Role.office.rank()
    is_handyman = tx.role == Role.handyman.rank()

    only_own_name = names.all_changes(before.names, (member_id, _, _) => member_id == tx.user_id)
    tx.guard_rule("only the office can set someone else's name", only_own_name or is_office)

    same_homes = homes.all_changes(before.homes, (_, _, _) => false)
      and residents.all_changes(before.residents, (_, _, _) => false)
    tx.guard_rule("only the office changes the homes, or who lives where", same_homes or is_office)

    same_checks = checks.all_changes(before.checks, (_, _, _) => false)
    tx.guard_rule("only the handyman changes the checks", same_checks or is_handyman)

    may_set_calendar = calendar == before.calendar or is_office or is_handyman
    tx.guard_rule("a resident can't change the time zone or the days off", may_set_calendar)

    is_no_intruder = residents.all_changes(before.residents, (user_id, _, new_home) => {
      home_id = new_home else return true
      user_id != tx.user_id or before.resident_count(home_id) == 0
    })

    tx.guard_rule("nobody adds themselves to another family's home", is_no_intruder)

    only_own_household = households.all_changes(before.households, (home_id, _, _) => {
      is_handyman
        or before.residents.get(tx.user_id) == home_id
        or (is_office and after.resident_count(home_id) == 0)
    })

    tx.guard_rule("a family's absences are changed by them or the handyman", only_own_household)

    is_filed_right = households.all_changes(before.households, (home_id, _, stored) => {
      stored is none or stored?.owner == home_id
    })

    tx.guard_rule("a household belongs to its own home", is_filed_right)
  }
}
