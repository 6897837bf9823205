// The frames that go around the screens.
import icons { Icon }
import router
import widgets/dialog
import widgets/toasts
import ../../src/account
import ./sign_in { SignInAgain }

// Goes around every screen.
pub view Layout(children: view()) {
  <title>"While the House Stands Empty"</title>
  if Server.session_ended { <SignInAgain/> }

  // An invisible screen keeps its typing and its scroll position.
  <div class.signed-out={Server.session_ended}>children()</div>
  <dialog.ConfirmDialog/>
  <toasts.ToastList/>

  // The last title wins, and the screen's may be private.
  if Server.session_ended { <title>"Sign in again"</title> }
}

// Goes around the screens that need an account.
pub view Shell(children: view()) in Layout {
  live me = await Server.account.me()
  live is_at_own_home = @me.home_id is some(id) and router.segments() == ["homes", id]

  // This shows other people's changes, and turns the rounds over at midnight.
  task live { await Server.follow_changes() }

  <div class="shell">
    <header>
      <a class="brand" href="/"><Icon name={icons.key_round}/>"Stands Empty"</a>
      <nav>
        if @me.home_id is some(home_id) {
          <a href="/homes/{home_id}" aria-current={if @is_at_own_home { "page" }}>
            <Icon name={icons.house}/>
            "My home"
          </a>
        }
        if @me.duties.has(:do_rounds) {
          <NavLink to="rounds" icon={icons.list_checks} label="Today"/>
          <NavLink to="planner" icon={icons.calendar_range} label="Planner"/>
          <NavLink to="logbook" icon={icons.book_open} label="Logbook"/>
          <NavLink to="checks" icon={icons.wrench} label="Checks"/>
        }
        if @me.duties.has(:list_homes) {
          <NavLink
            to="homes"
            icon={icons.building_2}
            label="Homes"
            can_be_current={not @is_at_own_home}
          />
        }
        if @me.role is :office { <NavLink to="people" icon={icons.users} label="People"/> }
        if @me.duties.has(:set_calendar) {
          <NavLink to="settings" icon={icons.settings} label="Settings"/>
        }
      </nav>
      <div class="row">
        <a class="my-account" href="/account">{@me.name}</a>
        <button class="ghost small" on.click={Server.sign_out("/")}>"Sign out"</button>
      </div>
    </header>
    <main class="flow">children()</main>
  </div>
}

view NavLink(to: Str, icon: icons.Drawing, label: Str, can_be_current: Bool = true) {
  <a href="/{to}" aria-current={if can_be_current and router.segments().first() == to { "page" }}>
    <Icon name={icon}/>
    {label}
  </a>
}

// Goes around the screens that are for people who aren't signed in.
pub view Doorway(children: view()) in Layout { <Porch>children()</Porch> }

pub view Porch(children: view()) {
  <div class="porch">
    <header>
      <Icon name={icons.key_round}/>
      <p class="name">"While the House Stands Empty"</p>
      <p>"Tell the handyman when you're away, and come back to a home that's been looked after."</p>
    </header>
    <main class="stack">children()</main>
  </div>
}

// An input and its label. If what's typed is refused, Stet puts the reason after the label, inside
// the div.
pub view Field(label: Str, ...input) {<div><label>{label} <input .../></label></div>}

// The buttons at the end of a form that's in a dialog.
pub view DialogButtons(accept: Str, on.cancel) {
  <footer>
    <button class="primary">{accept}</button>
    <button type="button" on.click={on.cancel()}>"Cancel"</button>
  </footer>
}
