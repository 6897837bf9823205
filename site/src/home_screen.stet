// One home, as its family and the handyman see it.
import editing { Draft }
import icons { Icon }
import widgets/toasts
import ../../src/home_page { HomePage }
import ../../src/state { SeenHome }
import ./absence_forms { AbsenceDialog }
import ./absence_list { AbsenceList }
import ./entry_row { EntryRow, OpenProblem }
import ./home_banner { HomeBanner }
import ./job_row { JobRow, Noting, TickDialog }
import ./layout { Shell }
import ./newcomers { NewcomerCard }
import ./visit_list { VisitList }
import ./words
import ../../src/absences

view HomeScreen(home_id: Text, edit history: Size = 8) at "/homes/{home_id}" in Shell {
  live home = await Server.home_page.get(home_id, @history)
  var recording_for: SeenHome? = none
  var noting: Noting? = none

  <title>{@home.name}</title>
  <header>
    <hgroup>
      <h1>{@home.name}</h1>
      <p>{words.dotted([@home.family, @home.address])}</p>
    </hgroup>
    <button class="primary" on.click={@recording_for = @home.as_seen}>
      <Icon name={icons.calendar_plus}/>
      "Record an absence"
    </button>
  </header>
  for newcomer in @home.newcomers { <NewcomerCard newcomer={newcomer}/> }
  <HomeBanner home={@home}/>
  <div class="with-aside">
    <div class="stack sections">
      if not @home.problems.is_empty() { <Problems home={@home}/> }
      <VisitList home={@home}/>
      if @home.current is none {
        <Routine home={@home}/>
      } else {
        <Jobs home={@home} on.note={@noting = value}/>
      }
      <History home={@home} on.more={@history = @home.history.size + 20}/>
    </div>
    <div class="stack sections">
      <AbsenceList home={@home}/>
      <HouseNotes home={@home}/>
    </div>
  </div>
  if @recording_for is some(opened_for) {
    <AbsenceDialog
      home={@home}
      opened_for={opened_for}
      saved={none}
      on.close={@recording_for = none}
    />
  }
  if @noting is some(noting) { <TickDialog noting={noting} on.close={@noting = none}/> }
}

view Problems(home: HomePage) {
  <section class="stack">
    <h2>"Still to put right"</h2>
    for i, entry in home.problems key i {
      <OpenProblem entry={entry} today={home.today}/>
    }
  </section>
}

view Jobs(home: HomePage, on.note: Noting) {
  <section class="stack">
    <h2>"How the checks stand"</h2>
    if home.jobs.is_empty() {
      <p class="muted">"The handyman hasn't listed any for this home."</p>
    }
    <ul class="list">
      for job in home.jobs {
        <JobRow
          job={job}
          home={home.as_seen}
          home_name={home.name}
          today={home.today}
          may_tick={home.may_tick}
          on.note={on.note(value)}
        />
      }
    </ul>
  </section>
}

view Routine(home: HomePage) {
  <section class="stack">
    <h2>"What's checked while it's empty"</h2>
    if home.routine.is_empty() {
      <p class="muted">"The handyman hasn't listed any checks for this home."</p>
    }
    <ul class="list" id="routine">
      for item in home.routine {
        <li><div><strong>{item.name}</strong><small>{words.timing(item.timing)}</small></div></li>
      }
    </ul>
  </section>
}

view History(home: HomePage, on.more) {
  <section class="stack">
    <h2>"What's been done"</h2>
    if home.history.is_empty() { <p class="muted">"Nothing has been ticked off here yet."</p> }
    <ul class="list">
      for i, entry in home.history key i { <EntryRow entry={entry} today={home.today}/> }
    </ul>
    if home.has_more_history {
      <button class="small" on.click={on.more()}>"Show earlier"</button>
    }
  </section>
}

// These may say where a key is, so what's typed isn't kept on the device. The form is always
// open, so it has no `opened_for` to keep. Its key starts it afresh at a handover instead.
view HouseNotes(home: HomePage) {
  var draft = Draft.of(home.notes)

  <section class="stack">
    <h2>"Good to know"</h2>
    <form
      edits={edit @draft}
      key={(home.id, home.as_seen.handovers)}
      data-never-store=""
      on.submit={
        await Server.absences.set_notes(home.as_seen, form)
        toasts.show("The notes are saved.", kind: :success)
      }
    >
      <textarea
        aria-label="Notes for the handyman"
        placeholder="Where the stopcock is, which door sticks…"
        value={edit @draft}
      ></textarea>
      <div><button class="small">"Save notes"</button></div>
    </form>
  </section>
}
