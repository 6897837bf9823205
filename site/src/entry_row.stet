// A tick in a home's history, or as a problem that's still open.
import icons { Icon }
import locale
import time { Date }
import ../../src/entries { Entry }
import ./words

pub view EntryRow(entry: Entry, today: Date) {
  <li class="entry">
    <div>
      <p class="row">
        <strong>{entry.check_name}</strong> if entry.outcome is not :fine {
          <Outcome entry={entry}/>
        }
      </p>
      <small>"{words.date(entry.day, today)} · {entry.by}"</small>
      <EntryNotes entry={entry}/>
    </div>
  </li>
}

pub view OpenProblem(entry: Entry, today: Date) {
  <p class="alert danger">
    <Icon name={icons.triangle_alert}/>
    <span class="note">
      <strong>"{entry.check_name}, {words.date(entry.day, today)}: "</strong>
      {entry.note}
    </span>
  </p>
}

pub view Outcome(entry: Entry) {
  match entry.outcome {
    :fine => <span class="badge">"Fine"</span>
    :problem => <span class="badge danger">"Problem"</span>
    :put_right => <span class="badge success">"Put right"</span>
  }
}

pub view EntryNotes(entry: Entry) {
  if not entry.note.is_blank() { <p class="note">{entry.note}</p> }
  if entry.repair is some(repair) {
    <p class="note muted">
      "{repair.by}, {locale.date(repair.day, :month_and_day)}: {repair.note}"
    </p>
  }
}
