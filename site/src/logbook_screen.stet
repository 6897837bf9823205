// Everything that the handyman has ticked off, under the problems that are still open.
import calls
import locale
import extra/data_table { DataTable, FilterOption, Query }
import widgets/dialog
import ../../src/logbook { Line }
import ./entry_row { EntryNotes, Outcome }
import ./layout { DialogButtons, Shell }

const outcomes: List<FilterOption> = [
  FilterOption { value: "fine", label: "Fine" },
  FilterOption { value: "problem", label: "Problem" },
  FilterOption { value: "put_right", label: "Put right" },
]

fn query_of(search: Str, filter: Str, sort: Str, page: Int, page_size: Int) -> Query {
  Query { search, filter, sort, page, page_size }
}

view LogbookScreen(
  edit search: Text = "",
  edit filter: Text = "",
  edit sort: Text = "",
  edit page: Int = 1,
  edit page_size: Int = 25,
) at "/logbook" in Shell {
  live problems = await Server.logbook.open_problems()

  // An awaited call can only use the screen's parameters, so it can't be given `@query`.
  live found = await Server.logbook.page(query_of(@search, @filter, @sort, @page, @page_size))
  live query = query_of(@search, @filter, @sort, @page, @page_size)
  live columns = [
    data_table.column("day", "Day"),
    data_table.column("home", "Home"),
    data_table.column("check", "Check"),
    data_table.column("outcome", "Outcome", sortable: false, filter: true, options: outcomes),
    data_table.column("note", "Note", sortable: false, cell_class: "wraps"),
    data_table.column("by", "By", sortable: false),
  ]
  live table = data_table.table(
    @found.rows,
    line => line.id,
    @columns,
    @query,
    default_sort: "-day",
    server_total: @found.total,
    is_loading: @found.query != @query,
    on.query: (@search, @filter, @sort, @page, @page_size) = value.parts(),
  )

  <title>"Logbook"</title>
  <header><h1>"Logbook"</h1></header>
  if not @problems.is_empty() {
    <div class="card stack" id="problems">
      <h2>"Still to put right"</h2>
      <ul class="list">
        for line in @problems { <Problem line={line}/> }
      </ul>
    </div>
  }
  <DataTable table={@table} label="Logbook" empty="Nothing has been ticked off yet.">
    view cell(line, field) {
      match field {
        "day" => "{locale.date(line.entry.day)}"
        "home" => <a href="/homes/{line.entry.home_id}">{line.home}</a>
        "check" => "{line.entry.check_name}"
        "outcome" => <Outcome entry={line.entry}/>
        "note" => <EntryNotes entry={line.entry}/>
        else => "{line.entry.by}"
      }
    }
  </DataTable>
}

view Problem(line: Line) {
  live decision = calls.deciding_on(line.entry)
  live place = "{line.entry.check_name} at {line.home}"
  var is_noting = false

  <li>
    <div>
      <strong>{@place}</strong>
      <small>"Found on {locale.date(line.entry.day)}"</small>
      <p class="note">{line.entry.note}</p>
    </div>
    <button aria-label="Put right {@place}" on.click={@is_noting = true}>"Put right"</button>
    if @is_noting {
      <dialog.Dialog aria-label="Put a problem right" on.close={@is_noting = false}>
        <form on.submit={await Server.logbook.put_right(@decision.seen, form)}>
          <h2>{@place}</h2>
          <p class="muted note">{line.entry.note}</p>
          <div>
            <label>"What was done" <textarea name="note" required autofocus></textarea></label>
          </div>
          <DialogButtons accept="It's put right" on.cancel={@is_noting = false}/>
        </form>
      </dialog.Dialog>
    }
  </li>
}
