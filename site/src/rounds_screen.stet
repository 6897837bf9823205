// The handyman's board for today.
import calls
import icons { Icon }
import locale
import time
import time { Date }
import ../../src/calendar
import ../../src/jobs { Job }
import ../../src/logbook
import ../../src/planner { Outlook }
import ../../src/rounds { EmptyHome, Rounds }
import ./homecoming { HomecomingCard }
import ./house_picture { HousePicture }
import ./job_row { JobRow, Noting, TickDialog }
import ./layout { Shell }
import ./words

view RoundsScreen() at "/rounds" in Shell {
  live board = await Server.rounds.today()
  live settings = await Server.calendar.get()
  live problems = await Server.logbook.open_problems()
  live outlook = await Server.planner.outlook()
  var noting: Noting? = none

  <title>"Today's rounds"</title>
  <header>
    <hgroup>
      <h1>"Today's rounds"</h1>
      <p>
        {locale.date(@board.today, :full)} if @board.is_day_off { " · your day off" }
      </p>
    </hgroup>
    if not @problems.is_empty() {
      <a class="button" href="/logbook">
        <Icon name={icons.triangle_alert} class="danger"/>
        "{@problems.size.with_noun("problem is", "problems are")} still to put right"
      </a>
    }
  </header>
  if not @board.has_checks {
    <p class="alert warning">
      <span>"Nothing can fall due until you " <a href="/checks">"list some checks"</a> "."</span>
    </p>
  }
  if @settings.settings.zone is none {
    <p class="alert">
      <span>
        "Days change at midnight UTC until you " <a href="/settings">"set the time zone"</a> "."
      </span>
    </p>
  }
  <Totals board={@board}/>
  <div class="with-aside">
    <div class="stack">
      if @board.visits.is_empty() {
        <div class="empty">
          <HousePicture is_empty={not @board.can_wait.is_empty()}/>
          <p>"No house needs you today."</p>
        </div>
      }
      for home in @board.visits {
        <Visit home={home} today={@board.today} on.note={@noting = value}/>
      }
    </div>
    <div class="stack sections">
      <ComingHome outlook={@outlook}/>
      <CanWait homes={@board.can_wait} today={@board.today}/>
    </div>
  </div>
  if @noting is some(noting) { <TickDialog noting={noting} on.close={@noting = none}/> }
}

view Totals(board: Rounds) {
  live jobs = board.visits.flat_map(home => home.jobs)
  live late = @jobs.count(job => job.standing is :late)

  <dl class="stats">
    <div><dt>"Houses to visit"</dt><dd>{board.visits.count(home => home.to_do > 0)}</dd></div>
    <div><dt>"Checks to do"</dt><dd>{board.visits.sum(home => home.to_do)}</dd></div>
    <div><dt>"Running late"</dt><dd class.danger={@late > 0}>{@late}</dd></div>
    <div><dt>"Standing empty"</dt><dd>{board.visits.size + board.can_wait.size}</dd></div>
  </dl>
}

view Visit(home: EmptyHome, today: Date, on.note: Noting) {
  live decision = calls.deciding_on(home.left)
  live due_or_done = home.jobs.filter(job => job.standing is not :waiting)

  <article class="card visit" class.finished={home.to_do == 0}>
    <header>
      <hgroup>
        <h2><a href="/homes/{home.id}">{home.name}</a></h2>
        <p class="where">
          if not home.address.is_blank() { <span><Icon name={icons.map_pin}/>{home.address}</span> }
          <span><Icon name={icons.plane_landing}/>{words.return_day(home.plan, today)}</span>
        </p>
      </hgroup>
      if home.to_do == 0 {
        <span class="badge success">"Finished"</span>
      } else {
        <span class="badge">"{home.to_do} to do"</span>
      }
    </header>
    for i, note in [home.plan.note, home.notes].filter(it => not it.is_blank()) key i {
      <p class="reminder"><Icon name={icons.sticky_note}/><span class="note">{note}</span></p>
    }
    <CardJobs home={home} jobs={@due_or_done} today={today} on.note={on.note(value)}/>
    if not home.extras.is_empty() {
      <div class="extras">
        <h3>"While you're there"</h3>
        <CardJobs home={home} jobs={home.extras} today={today} on.note={on.note(value)}/>
      </div>
    }
    <footer>
      <NextVisit home={home} today={today}/>
      if home.left.check_ids.size >= 2 {
        <button
          aria-label="Tick off all at {home.name}"
          on.click={await Server.rounds.tick_all(@decision.seen)}
        >
          <Icon name={icons.check_check}/>
          "Tick off all"
        </button>
      }
    </footer>
  </article>
}

view CardJobs(home: EmptyHome, jobs: List<Job>, today: Date, on.note: Noting) {
  <ul class="list">
    for job in jobs {
      <JobRow
        job={job}
        home={home.as_seen}
        home_name={home.name}
        today={today}
        may_tick={true}
        on.note={on.note(value)}
      />
    }
  </ul>
}

view NextVisit(home: EmptyHome, today: Date) {
  <div class="next-visit">
    <p>
      if home.next_visit is some(next) {
        "Next visit {words.date_and_distance(next, today)}"
      } else if home.has_open_problem {
        "No more checks are due, but a problem is still to put right"
      } else {
        "No further visit is needed"
      }
    </p>
    if home.extras.filter_map(job => job.next).min() is some(sooner) {
      left = if home.extras.size == 1 { "the extra" } else { "the extras" }
      <p class="muted">"If you leave {left}: {words.date_and_distance(sooner, today)}"</p>
    }
  </div>
}

view ComingHome(outlook: Outlook) {
  live soon = outlook.homecomings.filter(it => time.days_between(outlook.today, it.day) <= 7)

  <section class="stack">
    <h2>"Coming home"</h2>
    if @soon.is_empty() {
      <p class="muted">"Nobody is due back in the next seven days."</p>
    }
    for homecoming in @soon key (homecoming.home_id, homecoming.day) {
      <HomecomingCard homecoming={homecoming} today={outlook.today}/>
    }
  </section>
}

view CanWait(homes: List<EmptyHome>, today: Date) {
  <section class="stack" id="can-wait">
    <h2>"Empty, but can wait"</h2>
    if homes.is_empty() { <p class="muted">"No other house is empty."</p> }
    <ul class="list">
      for home in homes {
        <li>
          <div>
            <a href="/homes/{home.id}">{home.name}</a>
            <small>
              if home.next_visit is some(next) {
                "Next visit {words.date_and_distance(next, today)}"
              } else {
                "Nothing more is due"
              }
            </small>
          </div>
        </li>
      }
    </ul>
  </section>
}
