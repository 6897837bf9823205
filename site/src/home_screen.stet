// One home, as its family and the handyman see it.
import editing { Draft }
import icons { Icon }
import widgets/toasts
import ../../src/home_page { HomePage }
import ./absence_forms { NewAbsenceDialog }
import ./absence_list { AbsenceList }
import ./home_banner { HomeBanner }
import ./layout { Shell }
import ./words
import ../../src/absences

view HomeScreen(home_id: Text) at "/homes/{home_id}" in Shell {
  live home = await Server.home_page.get(home_id)
  var is_recording = false

  <title>{@home.name}</title>
  <header>
    <hgroup>
      <h1>{@home.name}</h1>
      <p>{words.dotted([@home.family, @home.address])}</p>
    </hgroup>
    <button class="primary" on.click={@is_recording = true}>
      <Icon name={icons.calendar_plus}/>
      "Record an absence"
    </button>
  </header>
  <HomeBanner home={@home}/>
  <div class="columns">
    <div class="stack sections">
      <AbsenceList home={@home}/>
      <HouseNotes home={@home}/>
    </div>
  </div>
  if @is_recording {
    <NewAbsenceDialog home_id={home_id} today={@home.today} on.close={@is_recording = false}/>
  }
}

// These may say where a key is, so what's typed isn't kept on the device.
view HouseNotes(home: HomePage) {
  var draft = Draft.of(home.notes)

  <section class="stack">
    <h2>"Good to know"</h2>
    <form
      edits={edit @draft}
      key={home.id}
      data-never-store=""
      on.submit={
        await Server.absences.set_notes(home.id, form)
        toasts.show("The notes are saved.", kind: :success)
      }
    >
      <textarea
        aria-label="Notes for the handyman"
        placeholder="Where the stopcock is, which door sticks…"
        value={edit @draft}
      ></textarea>
      <footer><button class="small">"Save notes"</button></footer>
    </form>
  </section>
}
