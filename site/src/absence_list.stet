// A home's absences, with a menu to change or cancel each.
import calls
import icons { Icon }
import time
import widgets/dialog
import widgets/menus
import ../../src/home_page { HomePage }
import ../../src/household { Absence, Plan }
import ./absence_forms { AbsenceEditor }
import ./words
import ../../src/absences

pub view AbsenceList(home: HomePage) {
  // The editor is kept here, since a row moves to the other list when its absence ends.
  var editing_id: Int? = none
  live unfinished = (if home.current is some(running) { [running] } else { [] }) + home.upcoming
  live editing = (@unfinished + home.past).first_where(absence => absence.id == @editing_id)

  <section class="stack">
    <h2>"Absences"</h2>
    if @unfinished.is_empty() { <p class="muted">"None is planned."</p> }
    <ul class="list" id="absences">
      for absence in @unfinished {
        <AbsenceRow home={home} absence={absence} on.change={@editing_id = absence.id}/>
      }
    </ul>
    if not home.past.is_empty() {
      <details>
        <summary>"Earlier absences"</summary>
        <ul class="list" id="earlier-absences">
          for absence in home.past {
            <AbsenceRow home={home} absence={absence} on.change={@editing_id = absence.id}/>
          }
        </ul>
      </details>
    }
  </section>
  if @editing is some(absence) {
    <AbsenceEditor home={home} absence={absence} on.close={@editing_id = none}/>
  }
}

view AbsenceRow(home: HomePage, absence: Absence, on.change) {
  live decision = calls.deciding_on(absence)
  live dates = describe_dates(absence.plan, home.today)

  fn cancel() {
    detail: Text = "{@dates}. The home will count as occupied on those days."
    if await dialog.confirm(
      "Cancel this absence?",
      detail,
      accept: "Cancel it",
      decline: "Keep it",
      is_destructive: true,
    ) {
      await Server.absences.cancel(home.id, @decision.seen)
    }
  }

  <li>
    <div>
      <strong>{@dates}</strong>
      <small>{describe_length(absence.plan)}</small>
      if not absence.plan.note.is_blank() { <p class="note">{absence.plan.note}</p> }
    </div>
    <menus.Menu class="ghost icon small" aria-label="Options for {@dates}">
      view label() { <Icon name={icons.ellipsis}/> }
      <menus.MenuItem on.click={on.change()}>"Change dates or note"</menus.MenuItem>
      <menus.MenuItem on.click={await cancel()}>"Cancel absence"</menus.MenuItem>
    </menus.Menu>
  </li>
}

fn describe_dates(plan: Plan, today: time.Date) -> Text {
  leaves = words.date(plan.leaves, today)
  if plan.returns is some(back) { "{leaves} to {words.date(back, today)}" } else { "From {leaves}" }
}

fn describe_length(plan: Plan) -> Text {
  back = plan.returns else return "{words.absence_kind(plan.kind)}, no return date yet"
  "{words.absence_kind(plan.kind)}, {words.days(time.days_between(plan.leaves, back))}"
}
