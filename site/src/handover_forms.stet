// The office's buttons for the end of a posting, and the end of a lease.
import calls
import router
import widgets/dialog
import widgets/toasts
import ../../src/handover { Tenancy }
import ./layout { DialogButtons, Field }

pub view HandOver(name: Text, tenancy: Tenancy) {
  live decision = calls.deciding_on(tenancy)
  var is_asking = false

  <p class="muted">"Once a family has left the post, hand the home over to the next."</p>
  <div><button on.click={@is_asking = true}>"Hand over…"</button></div>
  if @is_asking {
    <dialog.Dialog aria-label="Hand over {name}" on.close={@is_asking = false}>
      <form
        on.submit={
          await Server.handover.hand_over(@decision.seen, form)
          @is_asking = false
          toasts.show("{name} is handed over.", kind: :success)
        }
      >
        <h2>"Hand over {name}?"</h2>
        <p>
          "Anyone who is listed or waiting is taken off this home, and its dates and notes are erased."
          " It counts as empty until the next family arrives, who will see nothing from before now."
          " This can't be undone."
        </p>
        <Field label="The next family arrives, if that's known" name="arrives" type="date"/>
        <small class="muted">
          "If they're already in, enter today, and it stays off the rounds."
        </small>
        <DialogButtons accept="Hand it over" on.cancel={@is_asking = false}/>
      </form>
    </dialog.Dialog>
  }
}

pub view RemoveHome(name: Text, home_id: Text) {
  fn remove() {
    detail = "Its dates and its entries in the logbook are erased. This can't be undone."
    if await dialog.confirm("Remove {name}?", detail, accept: "Remove it", is_destructive: true) {
      await Server.handover.remove_home(home_id)
      router.replace("/homes")
    }
  }

  <p class="muted">"If the embassy has given up this home, take it off the list."</p>
  <div><button class="danger" on.click={await remove()}>"Remove home…"</button></div>
}
