// The page. Each screen is a view with an address, in one of the files that's imported here.
import calls { CallError }
import router
import site
import ../../src/account
import ./layout { Layout, Porch, Shell }
import ./account_screen
import ./homes_screen
import ./manage_screen
import ./people_screen
import ./reset_screens
import ./settings_screen
import ./sign_in { SignInForm }

const config = site.Config {}

// Sends each person on to the screen that they came for.
view Start() at "/" in Shell {
  live me = await Server.account.me()

  task go_on {
    if @me.duties.has(:list_homes) { router.replace("/homes") }
  }

  <h1>"Welcome, {@me.name}"</h1>
}

// This takes a screen's place if there's no such address, or if a query that the screen awaits is
// refused.
view ErrorPage(error: CallError) at else in Layout {
  <Porch>
    // If a session has just ended, the layout is already offering a sign-in.
    if error.kind is :signed_out and not Server.session_ended {
      <SignInForm/>
    } else {
      <div class="card stack">
        <h1>{error.message}</h1>
        <a href="/">"Back to the start"</a>
      </div>
    }
  </Porch>
}
