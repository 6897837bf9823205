// The office's screen for one home, with its details and who lives there.
import avatar { Avatar }
import editing { Draft }
import text_search
import widgets/combobox
import widgets/toasts
import ../../src/handover { Tenancy }
import ../../src/homes { HomeDetails }
import ../../src/people { Person }
import ./handover_forms { HandOver, RemoveHome }
import ./layout { Field, Shell }
import ./newcomers { WaitingRow }

view ManageScreen(home_id: Text) at "/homes/{home_id}/manage" in Shell {
  live details = await Server.homes.details(home_id)
  live everyone = await Server.people.list()
  live residents = @everyone.filter(person => person.home_id == home_id)
  live waiting = @everyone.filter_map(person => person.waiting).filter(it => it.home_id == home_id)
  live tenancy = Tenancy { home_id, resident_ids: @residents.map(person => person.id).sorted() }

  <title>{@details.name}</title>
  <header>
    <h1>{@details.name}</h1>
    if @residents.is_empty() {
      <a class="button" href="/homes/{home_id}">"Dates and checks"</a>
    }
  </header>
  <div class="columns">
    <section class="stack">
      <h2>"Who lives here"</h2>
      <Residents home_id={home_id} residents={@residents}/>
      if not @waiting.is_empty() {
        <h3>"Waiting for the family to agree"</h3>
        <ul class="list waiting">
          for newcomer in @waiting { <WaitingRow newcomer={newcomer}/> }
        </ul>
      }
      <MoveInForm home_id={home_id} people={@everyone}/>
    </section>
    <section class="stack">
      <h2>"Details"</h2>
      <DetailsForm home_id={home_id} details={@details}/>
    </section>
  </div>
  <section class="stack">
    <h2>"Moving on"</h2>
    <HandOver name={@details.name} tenancy={@tenancy}/>
    if @residents.is_empty() { <RemoveHome name={@details.name} home_id={home_id}/> }
  </section>
}

view Residents(home_id: Text, residents: List<Person>) {
  if residents.is_empty() {
    <p class="muted">
      "Nobody is listed. Whoever you add can see and change this home's dates. If those are an"
      " earlier family's, hand it over first."
    </p>
  } else {
    <p class="muted">
      "Whoever you add waits until one of this family agrees, and then sees their absences. For a"
      " new family, hand it over first."
    </p>
  }
  <ul class="list residents">
    for person in residents {
      <li>
        <Avatar name={person.name}/>
        <div><strong>{person.name}</strong><small>{person.email}</small></div>
        if residents.size > 1 {
          <button
            class="ghost small"
            aria-label="Take off {person.name}"
            on.click={await Server.homes.move_out(home_id, person.id)}
          >
            "Take off"
          </button>
        }
      </li>
    }
  </ul>
}

view MoveInForm(home_id: Text, people: List<Person>) {
  var search = ""

  // Each option has an email address, since picking a namesake would show them a family's dates.
  live options = people
    .filter(person => person.home_id is none and person.waiting is none and not person.is_disabled)
    .map(person => combobox.Option { value: person.id, label: "{person.name} ({person.email})" })
    .filter(option => text_search.contains(option.label, @search))

  // allow(unchecked-edit): It only adds someone, and its field starts blank.
  <form
    class="inline-form"
    on.submit={
      await Server.homes.move_in(home_id, form)
      form.reset()
      @search = ""
    }
  >
    <div>
      <label>
        "Add a resident"
        <combobox.SearchableSelect
          name="person_id"
          placeholder="Type a name"
          required
          options={@options}
          no_options="Nobody by that name needs a home. You can invite them from People."
          on.search={@search = value}
        />
      </label>
    </div>
    <button>"Add"</button>
  </form>
}

view DetailsForm(home_id: Text, details: HomeDetails) {
  var draft = Draft.of(details)

  <form
    edits={edit @draft}
    key={home_id}
    on.submit={
      await Server.homes.update(home_id, form)
      toasts.show("The details are saved.", kind: :success)
    }
  >
    <Field label="Name" value={edit @draft.name} required/>
    <Field label="Address" value={edit @draft.address}/>
    <footer><button>"Save details"</button></footer>
  </form>
}
