// The page. Each screen is a view with an address, in one of the files that's imported here.
import calls { CallError }
import router
import site
import ../../src/account
import ./layout { Layout, Porch, Shell }
import ./account_screen
import ./checks_screen
import ./home_screen
import ./homes_screen
import ./logbook_screen
import ./manage_screen
import ./people_screen
import ./planner_screen
import ./reset_screens
import ./rounds_screen
import ./settings_screen
import ./sign_in { SignInForm }

const config = site.Config {}

// Sends each person on to the screen that they came for.
view Start() at "/" in Shell {
  live me = await Server.account.me()
  live destination = first_screen(@me)

  task go_on {
    restart on @destination

    if @destination is some(address) { router.replace(address) }
  }

  if @destination is none {
    <h1>"Welcome, {@me.name}"</h1>
    <p class="empty">
      "The housing office hasn't listed you at a home. It will open here once they do."
    </p>
  }
}

fn first_screen(me: account.Me) -> Href? {
  if me.duties.has(:do_rounds) { return "/rounds" }
  if me.home_id is some(home_id) { return "/homes/{home_id}" }
  if me.duties.has(:list_homes) { return "/homes" }
  none
}

// This takes a screen's place if there's no such address, or if a query that the screen awaits is
// refused.
view ErrorPage(error: CallError) at else in Layout {
  <Porch>
    // If a session has just ended, the layout is already offering a sign-in.
    if error.kind is :signed_out and not Server.session_ended {
      <SignInForm/>
    } else {
      <div class="card stack">
        <h1>{error.message}</h1>
        <a href="/">"Back to the start"</a>
      </div>
    }
  </Porch>
}
