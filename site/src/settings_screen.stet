// The time zone and the handyman's days off.
import editing { Draft }
import locale
import text_search
import widgets/combobox
import widgets/toasts
import ../../src/calendar
import ../../src/schedule { Weekday }
import ./layout { Shell }

view SettingsScreen() at "/settings" in Shell {
  live page = await Server.calendar.get()
  live zone_names = await Server.calendar.zone_names()
  var draft = Draft.of(@page.settings)
  var search = ""
  live zones = @zone_names.map(zone_option).filter(it => text_search.contains(it.label, @search))

  <title>"Settings"</title>
  <header>
    <hgroup>
      <h1>"Settings"</h1>
      <p>"At the embassy it's {locale.date(@page.today, :full)}."</p>
    </hgroup>
  </header>
  <form
    class="card short-form"
    edits={edit @draft}
    key={1}
    on.submit={
      await Server.calendar.update(form)
      toasts.show("The settings are saved.", kind: :success)
    }
  >
    <label>
      <span>"Time zone"</span>
      <combobox.SelectField
        aria-label="Time zone"
        placeholder="UTC"
        value={edit @draft.zone}
        saved={@page.settings.zone.map(zone_option)}
        options={@zones}
        on.search={@search = value}
      />
      <small>"The rounds turn over at midnight here, wherever a resident happens to be."</small>
    </label>
    <fieldset>
      <legend>"The handyman's days off"</legend>
      <div class="weekdays">
        for day in Weekday.all {
          <label>
            <input type="checkbox" value={day.name} checked={edit @draft.days_off}/>
            {day.name.first_bytes(1).upper_ascii() + day.name[1..]}
          </label>
        }
      </div>
      <small class="muted">
        "A check that would fall on one moves back to his last working day."
      </small>
    </fieldset>
    <footer><button class="primary">"Save settings"</button></footer>
  </form>
}

fn zone_option(name: Text) -> combobox.Option {
  combobox.Option { value: name, label: name.replace("_", " ") }
}
