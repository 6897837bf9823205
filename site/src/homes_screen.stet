// The list of homes, for the office and the handyman.
import icons { Icon }
import extra/data_table { DataTable }
import widgets/dialog
import ../../src/account
import ../../src/homes
import ./layout { DialogButtons, Field, Shell }

view HomesScreen() at "/homes" in Shell {
  live me = await Server.account.me()
  live listed = await Server.homes.list()
  live columns = [
    data_table.column("name", "Home"),
    data_table.column("address", "Address"),
    data_table.column("family", "Residents"),
  ]
  live table = data_table.table(@listed, home => home.id, @columns)
  var is_adding = false

  <title>"Homes"</title>
  <header>
    <h1>"Homes"</h1>
    if @me.duties.has(:manage_homes) {
      <button class="primary" on.click={@is_adding = true}>
        <Icon name={icons.plus}/>
        "Add a home"
      </button>
    }
  </header>
  <DataTable table={@table} label="Homes" empty="The office hasn't added any homes yet.">
    view cell(home, field) {
      match field {
        "name" if @me.duties.has(:manage_homes) => <a
          class="row-link"
          href="/homes/{home.id}/manage"
        >
          {home.name}
        </a>
        "name" => <a class="row-link" href="/homes/{home.id}">{home.name}</a>
        "family" if home.family.is_empty() => <span class="muted">"Nobody listed"</span>
        else => "{@table.cell_text(home, field)}"
      }
    }
  </DataTable>
  if @is_adding { <NewHomeDialog on.close={@is_adding = false}/> }
}

view NewHomeDialog(on.close) {
  <dialog.Dialog aria-label="New home" on.close={on.close()}>
    <form
      on.submit={
        _ = await Server.homes.add(form)
        await on.close()
      }
    >
      <h2>"New home"</h2>
      <Field label="Name" name="name" required autocomplete="off" placeholder="Jacaranda House"/>
      <Field label="Address" name="address" autocomplete="off"/>
      <DialogButtons accept="Add home" on.cancel={on.close()}/>
    </form>
  </dialog.Dialog>
}
