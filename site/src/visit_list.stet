// The days on which to let the handyman in.
import ../../src/home_page { HomePage }
import ./words

pub view VisitList(home: HomePage) {
  <section class="stack" id="visit-days">
    <h2>"When the handyman is coming"</h2>
    match home.visit_days {
      none => <p class="muted">
        "Since the handover, his days can't be shown here yet. Please ask him."
      </p>
      some(days) if days.is_empty() => <p class="muted">
        "No visit is planned in the next four weeks."
      </p>
      some(days) => {
        <ol>
          for day in days key day {
            <li class.today={day == home.today}>
              if day == home.today { "Today" } else { "{words.date(day, home.today)}" }
            </li>
          }
        </ol>
        <p class="muted">
          "These days cover the next four weeks, and can move as he does the checks."
        </p>
      }
    }
  </section>
}
