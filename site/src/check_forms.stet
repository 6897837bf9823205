// The dialog that adds a check, or edits one.
import editing { Draft }
import text_search
import widgets/combobox
import widgets/dialog
import ../../src/checks { CheckDetails, ListedCheck }
import ../../src/homes { ListedHome }
import ./layout { DialogButtons, Field }

// `saved` is the check to edit, or none for a new one.
pub view CheckDialog(saved: ListedCheck?, all_homes: List<ListedHome>, on.close) {
  live title = if saved is none { "New check" } else { "Edit a check" }
  var draft = Draft.of(copy saved?.details)

  <dialog.Dialog aria-label={@title} on.close={on.close()}>
    <form
      edits={edit @draft}
      key={saved?.id}
      on.submit={
        check_fields(form)
        if saved is some(check) {
          await Server.checks.update(check.id, form)
        } else {
          _ = await Server.checks.add(form)
        }

        await on.close()
      }
    >
      <h2>{@title}</h2>
      <CheckFields details={edit @draft} all_homes={all_homes}/>
      <DialogButtons accept="Save check" on.cancel={on.close()}/>
    </form>
  </dialog.Dialog>
}

// Passing `form` to this is what tests the fields. A handler that only passed it inside an `if`
// would show the browser's messages in place of ours.
fn check_fields(_details: CheckDetails) {}

view CheckFields(edit details: Draft<CheckDetails?>, all_homes: List<ListedHome>) {
  var search = ""
  live chosen = (@details.only_at.value() else []).map(id => home_option(all_homes, id))
  live options = all_homes
    .filter(home => text_search.contains(home.name, @search))
    .map(home => home_option(all_homes, home.id))

  <Field label="Name" value={edit @details.name} required placeholder="Run the taps"/>
  <div class="pair">
    <Field label="Idle days it can wait" inputmode="numeric" value={edit @details.wait}/>
    <Field label="Days before a return" inputmode="numeric" value={edit @details.lead}/>
  </div>
  <small class="muted">
    "Fill in either or both. With days before a return, it's also due that close to each homecoming."
  </small>
  <label>
    <input type="checkbox" checked={edit @details.is_never_early}/>
    "Never bring this forward"
  </label>
  <small class="muted">
    "For work such as dosing a pool. It won't be offered early to save a trip."
  </small>
  <div class="field">
    <label for="only-at">"Only at these homes"</label>
    <combobox.MultiSelect
      id="only-at"
      placeholder={if @chosen.is_empty() { "Every home" }}
      chosen={@chosen}
      options={@options}
      form-part={edit @details.only_at}
      form-problem={if not @search.is_blank() { "Pick a home from the list, or clear this field." }}
      on.search={@search = value}
      on.change={@details.only_at.set(value.map(option => option.value))}
    />
  </div>
  <label>"How to do it" <textarea value={edit @details.instructions}></textarea></label>
}

// A check keeps the id of a home that's been removed, since an empty list would mean every home.
pub fn home_option(all_homes: [ListedHome], id: Text) -> combobox.Option {
  name = all_homes.first_where(home => home.id == id)?.name else "a removed home"
  combobox.Option { value: id, label: name }
}
