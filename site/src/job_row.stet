// One check at one home, with the handyman's buttons if he's the one looking.
import calls
import icons { Icon }
import time { Date }
import widgets/dialog
import ../../src/entries { Entry }
import ../../src/jobs { Job }
import ../../src/rounds
import ../../src/state { SeenHome }
import ./layout { DialogButtons }
import ./words

// The check that he's writing a note for. A screen keeps this and draws the TickDialog, since a
// handover can take the row away before he has been told of it.
pub data Noting { opened_for: SeenHome, check_id: Text, place: Text }

pub view JobRow(
  job: Job,
  home: SeenHome,
  home_name: Text,
  today: Date,
  may_tick: Bool,
  on.note: Noting,
) {
  live place = "{job.name} at {home_name}"

  <li class="job" class.done={job.done is not none}>
    if may_tick and job.done is none {
      <button
        class="mark plain"
        aria-label="Tick off {@place}"
        on.click={await Server.rounds.tick(home, job.check_id)}
      >
        <Icon name={icons.check}/>
      </button>
    } else if may_tick and job.done is some(entry) {
      <span class="mark" class.problem={entry.outcome is :problem}>
        <Icon name={if entry.outcome is :problem { icons.triangle_alert } else { icons.check }}/>
      </span>
    }
    <div class="what">
      <p class="title"><strong>{job.name}</strong> <StandingBadge job={job} today={today}/></p>
      if job.done is some(entry) {
        <p class="note">{entry.note}</p>
      } else {
        <IdleMeter job={job}/>
        if may_tick { <small class="muted note">{job.instructions}</small> }
      }
    </div>
    if may_tick {
      if job.done is some(entry) {
        <UndoButton entry={entry} place={@place}/>
      } else {
        <button
          class="small"
          aria-label="Note for {@place}"
          on.click={on.note(Noting { opened_for: home, check_id: job.check_id, place: @place })}
        >
          <Icon name={icons.pencil_line}/>
          <span class="wide-only">"With a note"</span>
        </button>
      }
    }
  </li>
}

view StandingBadge(job: Job, today: Date) {
  live is_problem = job.done?.outcome == :problem

  <span class="badge {if @is_problem { "danger" } else { tone(job.standing) }}">
    match job.standing {
      :late => "{words.days(job.idle_days - (job.wait else 0))} late"
      :due => "Due today"
      :due_for_return => "For the return"
      :done => if @is_problem { "Problem found" } else { "Done today" }
      :waiting => if job.next is some(next) { "Due {words.date(next, today)}" } else { "Not due" }
    }
  </span>
}

table tone(standing: jobs.Standing) -> Literal {
  :late           => "danger"
  :due            => "primary"
  :due_for_return => "warning"
  :done           => "success"
  :waiting        => ""
}

view IdleMeter(job: Job) {
  wait = job.wait else return

  <small class="idle muted">
    <span class="track" class.over={job.idle_days > wait}>
      <span style.width="{min(job.idle_days, wait) * 100 / wait}%"></span>
    </span>
    "Idle {words.days(job.idle_days)}, can wait {wait}"
  </small>
}

view UndoButton(entry: Entry, place: Str) {
  live decision = calls.deciding_on(entry)

  fn undo() {
    detail: Text = "Its note will be lost: “{entry.note}”"
    if entry.note.is_blank()
        or await dialog.confirm("Undo this tick?", detail, accept: "Undo tick") {
      await Server.rounds.undo(@decision.seen)
    }
  }

  if entry.repair is none {
    <button class="ghost small" aria-label="Undo {place}" on.click={await undo()}>"Undo"</button>
  }
}

pub view TickDialog(noting: Noting, on.close) {
  <dialog.Dialog aria-label="Tick off with a note" on.close={on.close()}>
    <form
      on.submit={
        await Server.rounds.tick(noting.opened_for, noting.check_id, form)
        await on.close()
      }
    >
      <h2>{noting.place}</h2>
      <div>
        <label>"Note" <textarea name="note" autofocus></textarea></label>
      </div>
      <label><input type="checkbox" name="is_problem"/> "Something needs putting right"</label>
      <small class="muted">"The family can read this note."</small>
      <DialogButtons accept="Tick it off" on.cancel={on.close()}/>
    </form>
  </dialog.Dialog>
}
