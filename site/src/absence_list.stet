// A home's absences, with a menu to change or cancel each.
import calls
import icons { Icon }
import time
import widgets/dialog
import widgets/menus
import ../../src/home_page { HomePage }
import ../../src/household { Absence, Plan }
import ../../src/state { SeenHome }
import ./absence_forms { AbsenceDialog }
import ./words
import ../../src/absences

pub view AbsenceList(home: HomePage) {
  // The editor is kept here, since a row moves to the other list when its absence ends.
  var opened: (SeenHome, Absence)? = none
  live unfinished = (if home.current is some(running) { [running] } else { [] }) + home.upcoming

  <section class="stack">
    <h2>"Absences"</h2>
    if @unfinished.is_empty() { <p class="muted">"None is planned."</p> }
    <ul class="list" id="absences">
      for absence in @unfinished {
        <AbsenceRow home={home} absence={absence} on.change={@opened = (home.as_seen, absence)}/>
      }
    </ul>
    if not home.past.is_empty() {
      <details>
        <summary>"Earlier absences"</summary>
        <ul class="list" id="earlier-absences">
          for absence in home.past {
            <AbsenceRow
              home={home}
              absence={absence}
              on.change={@opened = (home.as_seen, absence)}
            />
          }
        </ul>
      </details>
    }
  </section>
  if @opened is some((opened_for, was)) and followed(home, opened_for, was) is some(absence) {
    <AbsenceDialog home={home} opened_for={opened_for} saved={absence} on.close={@opened = none}/>
  }
}

// The absence that's being edited, as it is now. After a handover its id may be the next family's,
// so the editor keeps the old one, and says why it can't be saved.
fn followed(home: HomePage, opened_for: SeenHome, was: Absence) -> Absence? {
  if home.as_seen != opened_for { return was }
  if home.current?.id == was.id { return home.current }
  (home.upcoming + home.past).first_where(absence => absence.id == was.id)
}

view AbsenceRow(home: HomePage, absence: Absence, on.change) {
  live decision = calls.deciding_on(absence)
  live dates = describe_dates(absence.plan, home.today)

  fn cancel() {
    // By the time that they answer, `home` may be the next family's.
    opened_for = home.as_seen
    detail: Text = "{@dates}. The home will count as occupied on those days."
    if await dialog.confirm(
      "Cancel this absence?",
      detail,
      accept: "Cancel it",
      decline: "Keep it",
      is_destructive: true,
    ) {
      await Server.absences.cancel(opened_for, @decision.seen)
    }
  }

  <li>
    <div>
      <strong>{@dates}</strong>
      <small>{describe_length(absence.plan)}</small>
      if not absence.plan.note.is_blank() { <p class="note">{absence.plan.note}</p> }
    </div>
    <menus.Menu class="ghost icon small" aria-label="Options for {@dates}">
      view label() { <Icon name={icons.ellipsis}/> }
      <menus.MenuItem on.click={on.change()}>"Change dates or note"</menus.MenuItem>
      <menus.MenuItem on.click={await cancel()}>"Cancel absence"</menus.MenuItem>
    </menus.Menu>
  </li>
}

fn describe_dates(plan: Plan, today: time.Date) -> Text {
  leaves = words.date(plan.leaves, today)
  if plan.returns is some(back) { "{leaves} to {words.date(back, today)}" } else { "From {leaves}" }
}

fn describe_length(plan: Plan) -> Text {
  back = plan.returns else return "{words.absence_kind(plan.kind)}, no return date yet"
  "{words.absence_kind(plan.kind)}, {words.days(time.days_between(plan.leaves, back))}"
}
