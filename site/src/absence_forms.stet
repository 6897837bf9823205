// The dialogs that record an absence, and change one.
import editing { Draft }
import icons { Icon }
import widgets/dialog
import ../../src/absences
import ../../src/home_page { HomePage }
import ../../src/household { Absence, AbsenceKind, Plan }
import ../../src/state { SeenHome }
import ./layout { DialogButtons, Field }
import ./words

pub view NewAbsenceDialog(home: HomePage, on.close) {
  var draft = Draft<Plan>.blank().preset((edit plan) => plan.leaves.set(home.today))
  var opened_at = home.as_seen

  <dialog.Dialog aria-label="New absence" on.close={on.close()}>
    <form
      edits={edit @draft}
      key={home.id}
      data-never-store=""
      on.submit={
        await Server.absences.record(@opened_at, form)
        await on.close()
      }
    >
      <h2>"New absence"</h2>
      <PlanFields plan={edit @draft} is_anyone_listed={not home.family.is_empty()}/>
      <DialogButtons accept="Save absence" on.cancel={on.close()}/>
    </form>
  </dialog.Dialog>
}

pub view AbsenceEditor(home: HomePage, opened_at: SeenHome, absence: Absence, on.close) {
  var draft = Draft.of(absence.plan)

  <dialog.Dialog aria-label="Change an absence" on.close={on.close()}>
    <form
      edits={edit @draft}
      key={absence.id}
      data-never-store=""
      on.submit={
        await Server.absences.change(opened_at, absence.id, form)
        await on.close()
      }
    >
      <h2>"Change an absence"</h2>
      <PlanFields plan={edit @draft} is_anyone_listed={not home.family.is_empty()}/>
      <DialogButtons accept="Save absence" on.cancel={on.close()}/>
    </form>
  </dialog.Dialog>
}

view PlanFields(edit plan: Draft<Plan>, is_anyone_listed: Bool) {
  if not is_anyone_listed {
    <p class="alert warning">
      <Icon name={icons.eye}/>
      <span>
        "Nobody is listed at this home. The office and whoever is listed next can see this absence,"
        " until the home is handed over."
      </span>
    </p>
  }
  <label>
    "Reason"
    <select value={edit @plan.kind}>
      for kind in AbsenceKind.all {
        <option value={kind.name}>{words.absence_kind(kind)}</option>
      }
    </select>
  </label>
  <div class="pair">
    <Field label="Empty from" type="date" value={edit @plan.leaves} required/>
    <Field label="Back on" type="date" value={edit @plan.returns}/>
  </div>
  <small class="muted">"Leave the return blank if it isn't known yet."</small>
  <label>
    "Note for the handyman"
    <textarea value={edit @plan.note} placeholder="The neighbors are feeding the cat."></textarea>
  </label>
}
