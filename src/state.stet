// What the server saves. Rows are held in memory, and each change is synced to a log on disk before
// the reply is sent.
import server/members
import server/saved_state
import server/store
import ./roles { Role }

// A form shows the message that follows each `where`.
pub type UserName = Text
  where not it.is_blank() and it.char_count() <= 100, "Enter a name of up to 100 characters."

pub type Name = Text
  where not it.is_blank() and it.char_count() <= 60, "Enter a name of up to 60 characters."

pub type Address = Text where it.char_count() <= 200, "Keep the address to 200 characters."

pub data Home { name: Name, address: Address = "" }

pub type State {
  pub names: store.Table<Text, UserName> = store.Table(),  // by user id
  pub homes: store.Table<Text, Home> = store.Table(),      // by id
  ids_made: Int = 0,
}

pub State is store.Tables

// An id from `tx.new_id` counts the server's changes, which would hint that somebody is away. So
// the ids that residents are shown have a counter of their own.
pub fn State.new_public_id(edit self, kind: Str) -> Text {
  @ids_made += 1
  "{kind}-{@ids_made.zero_pad(4)}"
}

pub const database = saved_state.Database<State>.new()

// Users sign in with an email address that they've shown is theirs. Their session is in a cookie.
pub const store_options: saved_state.Options = saved_state.Options {
  members: members.Options {
    token_transport: :cookie,
    names: :confirmed_emails,
    top_role: Role.office.rank(),  // So that someone who leaves the office can be removed.
  },
}

pub State is saved_state.Stored {
  keeps_members = true
  keeps_jobs = true
  staff_role = Role.office.rank()  // An export that takes `Staff` is only for the office.

  // This runs after every change, whichever mutation, job or sign-up made it. If a rule is broken,
  // nothing is saved. state.tests breaks each one on purpose.
  fn rules(before: State, after: State, edit tx: saved_state.Tx) {
    State { names, homes, ids_made: _ } = after
    is_office = tx.role == Role.office.rank()

    only_own_name = names.all_changes(before.names, (member_id, _, _) => member_id == tx.user_id)
    tx.guard_rule("only the office can set someone else's name", only_own_name or is_office)

    same_homes = homes.all_changes(before.homes, (_, _, _) => false)
    tx.guard_rule("only the office changes the homes", same_homes or is_office)
  }
}
