// The dialogs that add a check, and edit one.
import editing { Draft }
import text_search
import widgets/combobox
import widgets/dialog
import ../../src/checks { CheckDetails, ListedCheck }
import ../../src/homes { ListedHome }
import ./layout { DialogButtons, Field }

pub view NewCheckDialog(all_homes: List<ListedHome>, on.close) {
  var draft = Draft<CheckDetails>.blank()

  <dialog.Dialog aria-label="New check" on.close={on.close()}>
    <form
      edits={edit @draft}
      key={1}
      on.submit={
        _ = await Server.checks.add(form)
        await on.close()
      }
    >
      <h2>"New check"</h2>
      <CheckFields details={edit @draft} all_homes={all_homes}/>
      <DialogButtons accept="Save check" on.cancel={on.close()}/>
    </form>
  </dialog.Dialog>
}

pub view CheckEditor(item: ListedCheck, all_homes: List<ListedHome>, on.close) {
  var draft = Draft.of(item.details)

  <dialog.Dialog aria-label="Edit a check" on.close={on.close()}>
    <form
      edits={edit @draft}
      key={item.id}
      on.submit={
        await Server.checks.update(item.id, form)
        await on.close()
      }
    >
      <h2>"Edit a check"</h2>
      <CheckFields details={edit @draft} all_homes={all_homes}/>
      <DialogButtons accept="Save check" on.cancel={on.close()}/>
    </form>
  </dialog.Dialog>
}

view CheckFields(edit details: Draft<CheckDetails>, all_homes: List<ListedHome>) {
  var search = ""
  live chosen = (@details.only_at.value() else []).map(id => home_option(all_homes, id))
  live options = all_homes
    .filter(home => text_search.contains(home.name, @search))
    .map(home => home_option(all_homes, home.id))

  <Field label="Name" value={edit @details.name} required placeholder="Run the taps"/>
  <div class="pair">
    <Field label="Idle days it can wait" inputmode="numeric" value={edit @details.wait}/>
    <Field label="Days before a return" inputmode="numeric" value={edit @details.lead}/>
  </div>
  <small class="muted">
    "Fill in either or both. With days before a return, it's also due that close to each homecoming."
  </small>
  <label>
    <input type="checkbox" checked={edit @details.is_never_early}/>
    "Never bring this forward"
  </label>
  <small class="muted">
    "For work such as dosing a pool. It won't be offered early to save a trip."
  </small>
  <div class="field">
    <label for="only-at">"Only at these homes"</label>
    <combobox.MultiSelect
      id="only-at"
      placeholder={if @chosen.is_empty() { "Every home" }}
      chosen={@chosen}
      options={@options}
      form-part={edit @details.only_at}
      form-problem={if not @search.is_blank() { "Pick a home from the list, or clear this field." }}
      on.search={@search = value}
      on.change={@details.only_at.set(value.map(option => option.value))}
    />
  </div>
  <label>"How to do it" <textarea value={edit @details.instructions}></textarea></label>
}

// A check keeps the id of a home that's been removed, since an empty list would mean every home.
pub fn home_option(all_homes: [ListedHome], id: Text) -> combobox.Option {
  name = all_homes.first_where(home => home.id == id)?.name else "a removed home"
  combobox.Option { value: id, label: name }
}
