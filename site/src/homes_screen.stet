// The list of homes, for the office and the handyman.
import icons { Icon }
import locale
import extra/data_table { DataTable }
import widgets/dialog
import ../../src/account
import ../../src/calendar
import ../../src/homes { ListedHome }
import ../../src/people
import ./layout { DialogButtons, Field, Shell }

view HomesScreen() at "/homes" in Shell {
  live me = await Server.account.me()
  live listed = await Server.homes.list()
  live columns = [
    data_table.column("name", "Home"),
    data_table.column("address", "Address"),
    data_table.column("family", "Residents"),
    data_table.column("occupancy", "Today"),
  ]
  live table = data_table.table(@listed, home => home.id, @columns)
  var is_adding = false

  <title>"Homes"</title>
  <header>
    <h1>"Homes"</h1>
    if @me.duties.has(:manage_homes) {
      <button class="primary" on.click={@is_adding = true}>
        <Icon name={icons.plus}/>
        "Add a home"
      </button>
    }
  </header>
  if @me.duties.has(:manage_homes) { <FirstSteps homes={@listed}/> }
  <DataTable table={@table} label="Homes" empty="The office hasn't added any homes yet.">
    view cell(home, field) {
      match field {
        "name" if @me.duties.has(:manage_homes) => <a
          class="row-link"
          href="/homes/{home.id}/manage"
        >
          {home.name}
        </a>
        "name" => <a class="row-link" href="/homes/{home.id}">{home.name}</a>
        "family" if home.family.is_empty() => <span class="muted">"Nobody listed"</span>
        "occupancy" => <Occupancy home={home}/>
        else => "{@table.cell_text(home, field)}"
      }
    }
  </DataTable>
  if @is_adding { <NewHomeDialog on.close={@is_adding = false}/> }
}

view Occupancy(home: ListedHome) {
  live until = home.until.map(day => " until {locale.date(day)}") else ""

  match home.occupancy {
    :empty => <span class="status primary">"Empty{@until}"</span>
    :occupied => <span class="status">"Occupied{@until}"</span>
    :hidden => <span class="muted row"><Icon name={icons.lock}/>"Private"</span>
  }
}

// What the office still has to do before the rounds can begin. It goes once they've done it all.
view FirstSteps(homes: List<ListedHome>) {
  live everyone = Server.people.list()
  live calendar_page = Server.calendar.get()

  has_handyman = (@everyone else return).any(it => it.role is :handyman and not it.is_disabled)
  has_zone = (@calendar_page else return).settings.zone is not none
  has_resident = homes.any(home => not home.family.is_empty())

  if has_zone and has_handyman and has_resident { return }
  <div class="card stack" id="first-steps">
    <h2>"Before the rounds can begin"</h2>
    <ul>
      if not has_zone {
        <li><a href="/settings">"Set the embassy's time zone"</a></li>
      }
      if not has_handyman { <li><a href="/people">"Invite the handyman"</a></li> }
      if homes.is_empty() { <li>"Add the embassy's homes"</li> }
      if not has_resident {
        <li>
          <a href="/people">"Invite the residents"</a>
          ", then open each home to list who lives there"
        </li>
      }
    </ul>
  </div>
}

view NewHomeDialog(on.close) {
  <dialog.Dialog aria-label="New home" on.close={on.close()}>
    <form
      on.submit={
        _ = await Server.homes.add(form)
        await on.close()
      }
    >
      <h2>"New home"</h2>
      <Field label="Name" name="name" required autocomplete="off" placeholder="Jacaranda House"/>
      <Field label="Address" name="address" autocomplete="off"/>
      <DialogButtons accept="Add home" on.cancel={on.close()}/>
    </form>
  </dialog.Dialog>
}
