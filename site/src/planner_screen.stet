// The handyman's next four weeks, as a chart of the empty homes and a list for each return.
import icons { Icon }
import locale
import time
import time { Date }
import widgets/tooltips
import ../../src/planner { Outlook, PlannedHome, Stretch }
import ./homecoming { HomecomingCard }
import ./layout { Shell }
import ./words

view PlannerScreen() at "/planner" in Shell {
  live outlook = await Server.planner.outlook()

  <title>"Planner"</title>
  <header>
    <hgroup>
      <h1>"Planner"</h1>
      <p>"The next four weeks, if you do the extras on each day that something is due."</p>
    </hgroup>
  </header>
  if @outlook.homes.is_empty() {
    <p class="empty">"Every home is occupied for the next four weeks."</p>
  } else {
    <Chart outlook={@outlook}/>
    <Legend/>
    <h2>"Before each return"</h2>
    if @outlook.homecomings.is_empty() { <p class="muted">"Nobody is due back in these weeks."</p> }
    <div class="tiles">
      for homecoming in @outlook.homecomings key (homecoming.home_id, homecoming.day) {
        <HomecomingCard homecoming={homecoming} today={@outlook.today}/>
      }
    </div>
  }
  <tooltips.Tooltips/>
}

// Each row is a grid with a column for its label, and then one for each day.
fn column_of(day: Date, today: Date) -> Int { time.days_between(today, day) + 2 }

view Chart(outlook: Outlook) {
  <div class="chart" role="region" aria-label="Empty homes and visits" tabindex="0">
    <div class="line days">
      <span class="label">{locale.date(outlook.today, :month_and_year)}</span>
      for planned in outlook.days {
        <span class.off={planned.is_off} class.today={planned.day == outlook.today}>
          <small>
            {locale.date(
              planned.day,
              if planned.day.day == 1 { :short_month } else { :short_weekday },
            )}
          </small>
          <b>{planned.day.day}</b>
        </span>
      }
    </div>
    for home in outlook.homes { <HomeLine home={home} outlook={outlook}/> }
    <div class="line totals">
      <span class="label">"Houses to visit"</span>
      for planned in outlook.days {
        <span class="total" class.off={planned.is_off}>
          if planned.visit_count > 0 { "{planned.visit_count}" }
        </span>
      }
    </div>
  </div>
}

view HomeLine(home: PlannedHome, outlook: Outlook) {
  <div class="line">
    <span class="label"><a href="/homes/{home.id}">{home.name}</a></span>
    for planned in outlook.days if planned.is_off {
      <span class="off" style.grid-column-start={column_of(planned.day, outlook.today)}></span>
    }
    for stretch in home.stretches {
      <Bar home={home.name} stretch={stretch} outlook={outlook}/>
    }
  </div>
}

view Bar(home: Text, stretch: Stretch, outlook: Outlook) {
  today = outlook.today
  edge = outlook.days.size + 2
  end = stretch.returns.map(back => column_of(back, today)) else edge + 1

  <span
    class="bar {stretch.kind.name}"
    class.from-before={stretch.leaves < today}
    class.runs-on={end > edge}
    style.grid-column-start={max(2, column_of(stretch.leaves, today))}
    style.grid-column-end={min(end, edge)}
  ></span>
  for visit in stretch.visits {
    early: Text = if visit.extras.is_empty() { "" } else { ". Extra: {visit.extras.join(", ")}" }
    told = "{words.date(visit.day, today)}: {visit.checks.join(", ")}{early}"
    <span
      class="stop"
      role="img"
      tabindex="0"
      aria-label="{home}, {told}"
      data-tip={told}
      style.grid-column-start={column_of(visit.day, today)}
    >
      if visit.extras.is_empty() {
        "{visit.checks.size}"
      } else {
        "{visit.checks.size}+{visit.extras.size}"
      }
    </span>
  }
  if end < edge {
    <span class="return" style.grid-column-start={end}><Icon name={icons.plane_landing}/></span>
  }
}

view Legend() {
  <p class="legend muted">
    <span><i class="bar leave"></i>"Leave"</span>
    <span><i class="bar between_postings"></i>"Between postings"</span>
    <span><i class="stop">"2"</i>"Checks due that day"</span>
    <span><i class="stop">"2+1"</i>"With an extra"</span>
    <span><i class="return"><Icon name={icons.plane_landing}/></i>"Return"</span>
  </p>
}
