// The dialog that records an absence, or changes one.
import editing { Draft }
import icons { Icon }
import widgets/dialog
import ../../src/absences
import ../../src/home_page { HomePage }
import ../../src/household { Absence, AbsenceKind, Plan }
import ../../src/state { SeenHome }
import ./layout { DialogButtons, Field }
import ./words

// `saved` is the absence to change, or none for a new one.
pub view AbsenceDialog(home: HomePage, opened_for: SeenHome, saved: Absence?, on.close) {
  live title = if saved is none { "New absence" } else { "Change an absence" }
  var draft =
    Draft.of(saved?.plan).preset((edit plan) => if saved is none { plan.leaves.set(home.today) })

  <dialog.Dialog aria-label={@title} on.close={on.close()}>
    <form
      edits={edit @draft}
      key={(home.id, saved?.id)}
      data-never-store=""
      on.submit={
        check_fields(form)
        if saved is some(absence) {
          await Server.absences.change(opened_for, absence.id, form)
        } else {
          await Server.absences.record(opened_for, form)
        }

        await on.close()
      }
    >
      <h2>{@title}</h2>
      <PlanFields plan={edit @draft} is_anyone_listed={not home.family.is_empty()}/>
      <DialogButtons accept="Save absence" on.cancel={on.close()}/>
    </form>
  </dialog.Dialog>
}

// Passing `form` to this is what tests the fields. A handler that only passed it inside an `if`
// would show the browser's messages in place of ours.
fn check_fields(_plan: Plan) {}

view PlanFields(edit plan: Draft<Plan?>, is_anyone_listed: Bool) {
  if not is_anyone_listed {
    <p class="alert warning">
      <Icon name={icons.eye}/>
      <span>
        "Nobody is listed at this home. The office and whoever is listed next can see this absence,"
        " until the home is handed over."
      </span>
    </p>
  }
  <label>
    "Reason"
    <select value={edit @plan.kind}>
      for kind in AbsenceKind.all {
        <option value={kind.name}>{words.absence_kind(kind)}</option>
      }
    </select>
  </label>
  <div class="pair">
    <Field label="Empty from" type="date" value={edit @plan.leaves} required/>
    <Field label="Back on" type="date" value={edit @plan.returns}/>
  </div>
  <small class="muted">"Leave the return blank if it isn't known yet."</small>
  <label>
    "Note for the handyman"
    <textarea value={edit @plan.note} placeholder="The neighbors are feeding the cat."></textarea>
  </label>
}
