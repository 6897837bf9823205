// Whether a home is empty today, at the top of its screen.
import calls
import time
import widgets/dialog
import widgets/toasts
import ../../src/home_page { HomePage }
import ../../src/household { Absence }
import ./house_picture { HousePicture }
import ./words
import ../../src/absences

pub view HomeBanner(home: HomePage) {
  <div class="banner dark">
    <HousePicture is_empty={home.current is not none}/>
    <div class="story">
      if home.current is some(absence) {
        <StandingEmpty home={home} absence={absence} key={absence.id}/>
      } else {
        <h2>"Occupied"</h2>
        <p>
          if home.upcoming.first()?.plan.leaves is some(leaves) {
            "Nothing falls due until it empties on {words.date_and_distance(leaves, home.today)}."
          } else {
            "Nothing falls due while someone is home."
          }
        </p>
      }
    </div>
  </div>
}

view StandingEmpty(home: HomePage, absence: Absence) {
  live decision = calls.deciding_on(absence)

  fn come_home() {
    // By the time that they answer, `home` may be the next family's.
    opened_for = home.as_seen
    detail = "The absence ends today, and the home comes off the handyman's rounds."
    if await dialog.confirm("Is {home.name} lived in again?", detail, accept: "End the absence") {
      await Server.absences.come_home(opened_for, @decision.seen)
      toasts.show("{home.name} is off the rounds.", kind: :success)
    }
  }

  <h2>
    if home.days_empty == 0 {
      "Empty from today"
    } else {
      "Empty for {words.days(home.days_empty)}"
    }
  </h2>
  if absence.plan.returns is some(back) {
    <p>"The family is due on {words.date_and_distance(back, home.today)}."</p>
    <progress
      aria-label="Days gone by"
      value={home.days_empty}
      max={home.days_empty + time.days_between(home.today, back)}
    ></progress>
  } else {
    <p>"No return date is set, so the checks go on until there is one."</p>
  }
  <button on.click={await come_home()}>
    if home.is_own { "We're home now" } else { "They're home now" }
  </button>
}
