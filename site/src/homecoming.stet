// What must be done at a home before its family is back.
import time { Date }
import ../../src/planner { Homecoming }
import ./entry_row { OpenProblem }
import ./words

pub view HomecomingCard(homecoming: Homecoming, today: Date) {
  <div class="card homecoming">
    <h3><a href="/homes/{homecoming.home_id}">{homecoming.home}</a></h3>
    <p class="back">"Back {words.date_and_distance(homecoming.day, today)}"</p>
    for i, entry in homecoming.problems key i { <OpenProblem entry={entry} today={today}/> }
    if homecoming.visits.is_empty() and homecoming.problems.is_empty() {
      <p class="status success">"Nothing is left to do"</p>
    }
    if not homecoming.visits.is_empty() {
      <dl>
        for visit in homecoming.visits {
          <dt>
            if visit.day == today { "Today" } else { "{words.date(visit.day, today)}" }
          </dt>
          <dd>{visit.checks.join(" · ")}</dd>
          if not visit.extras.is_empty() {
            <dd class="early">"Extra: {visit.extras.join(" · ")}"</dd>
          }
        }
      </dl>
    }
  </div>
}
