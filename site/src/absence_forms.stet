// The dialogs that record an absence, and change one.
import editing { Draft }
import time { Date }
import widgets/dialog
import ../../src/absences
import ../../src/household { Absence, AbsenceKind, Plan }
import ./layout { DialogButtons, Field }
import ./words

pub view NewAbsenceDialog(home_id: Text, today: Date, on.close) {
  var draft = Draft<Plan>.blank().preset((edit plan) => plan.leaves.set(today))

  <dialog.Dialog aria-label="New absence" on.close={on.close()}>
    <form
      edits={edit @draft}
      key={home_id}
      data-never-store=""
      on.submit={
        await Server.absences.record(home_id, form)
        await on.close()
      }
    >
      <h2>"New absence"</h2>
      <PlanFields plan={edit @draft}/>
      <DialogButtons accept="Save absence" on.cancel={on.close()}/>
    </form>
  </dialog.Dialog>
}

pub view AbsenceEditor(home_id: Text, absence: Absence, on.close) {
  var draft = Draft.of(absence.plan)

  <dialog.Dialog aria-label="Change an absence" on.close={on.close()}>
    <form
      edits={edit @draft}
      key={absence.id}
      data-never-store=""
      on.submit={
        await Server.absences.change(home_id, absence.id, form)
        await on.close()
      }
    >
      <h2>"Change an absence"</h2>
      <PlanFields plan={edit @draft}/>
      <DialogButtons accept="Save absence" on.cancel={on.close()}/>
    </form>
  </dialog.Dialog>
}

view PlanFields(edit plan: Draft<Plan>) {
  <label>
    "Reason"
    <select value={edit @plan.kind}>
      for kind in AbsenceKind.all {
        <option value={kind.name}>{words.absence_kind(kind)}</option>
      }
    </select>
  </label>
  <div class="pair">
    <Field label="Empty from" type="date" value={edit @plan.leaves} required/>
    <Field label="Back on" type="date" value={edit @plan.returns}/>
  </div>
  <small class="muted">"Leave the return blank if it isn't known yet."</small>
  <label>
    "Note for the handyman"
    <textarea value={edit @plan.note} placeholder="The neighbors are feeding the cat."></textarea>
  </label>
}
