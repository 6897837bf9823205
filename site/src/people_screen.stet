// The office's list of accounts. For anyone else the query is refused, and they get the error page.
import icons { Icon }
import extra/data_table { DataTable }
import widgets/dialog
import widgets/menus
import widgets/toasts
import ../../src/people { Person }
import ../../src/roles { Role }
import ./layout { DialogButtons, Field, Shell }

table role_label(role: Role) -> Str {
  :resident => "Resident"
  :handyman => "Handyman"
  :office   => "Office"
}

table role_rights(role: Role) -> Str {
  :resident => "A resident sees only their own home."
  :handyman => "A handyman sees when every home is empty."
  :office   => "The office manages homes and accounts, including yours, but doesn't see who is away."
}

view PeopleScreen() at "/people" in Shell {
  live everyone = await Server.people.list()
  live columns = [
    data_table.column("name", "Name"),
    data_table.column("email", "Email"),
    data_table.column("role", "Role"),
    data_table.column("home", "Home"),
    data_table.actions_column("Change"),
  ]
  live table = data_table.table(@everyone, person => person.id, @columns, default_sort: "name")
  var is_inviting = false

  <title>"People"</title>
  <header>
    <h1>"People"</h1>
    <button class="primary" on.click={@is_inviting = true}>
      <Icon name={icons.user_plus}/>
      "Invite someone"
    </button>
  </header>
  <DataTable table={@table} label="People">
    view cell(person, field) {
      match field {
        "role" => <Standing person={person}/>
        "home" if person.waiting is not none => <span class="row">
          {person.home}
          <span class="badge warning">"Waiting"</span>
        </span>
        "actions" => if person.may_change { <PersonMenu person={person}/> }
        else => "{@table.cell_text(person, field)}"
      }
    }
  </DataTable>
  if @is_inviting { <InviteDialog on.close={@is_inviting = false}/> }
}

view Standing(person: Person) {
  <span class="row">
    {role_label(person.role)}
    if person.is_invited { <span class="badge">"Invited"</span> }
    if person.is_disabled { <span class="badge danger">"Disabled"</span> }
  </span>
}

view PersonMenu(person: Person) {
  <menus.Menu class="ghost icon small" aria-label="Change {person.email}">
    view label() { <Icon name={icons.ellipsis}/> }
    for role in Role.all.filter(it => it != person.role) key role {
      <menus.MenuItem on.click={give_role(person, role)}>"Make {role.name}"</menus.MenuItem>
    }
    <menus.MenuItem on.click={await Server.people.set_disabled(person.id, not person.is_disabled)}>
      if person.is_disabled { "Enable account" } else { "Disable account" }
    </menus.MenuItem>
    if person.is_invited {
      <menus.MenuItem on.click={await Server.people.withdraw(person.id)}>
        "Withdraw invitation"
      </menus.MenuItem>
    }
  </menus.Menu>
}

// A slip here could show someone every empty house, so any role above a resident's is confirmed.
action give_role(person: Person, role: Role) {
  skip if running

  question: Text = "Give {person.name} the {role.name}'s role?"
  if role is :resident or await dialog.confirm(question, role_rights(role), accept: "Give role") {
    await Server.people.set_role(person.id, role)
  }
}

view InviteDialog(on.close) {
  var role = Role.resident

  <dialog.Dialog aria-label="New invitation" on.close={on.close()}>
    <form
      on.submit={
        await Server.people.invite(form)
        toasts.show("The invitation is on its way.", kind: :success)
        await on.close()
      }
    >
      <h2>"New invitation"</h2>
      <Field label="Their name" name="name" required autocomplete="off"/>
      <Field label="Their email" name="email" type="email" required autocomplete="off"/>
      <label>
        "Their role"
        <select name="role" value={edit @role}>
          for choice in Role.all {
            <option value={choice.name}>{role_label(choice)}</option>
          }
        </select>
      </label>
      <p class="muted">{role_rights(@role)}</p>
      <DialogButtons accept="Send invitation" on.cancel={on.close()}/>
    </form>
  </dialog.Dialog>
}
