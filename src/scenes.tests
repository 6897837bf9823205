// What the scenes share. A scene runs the real main on a simulated network, disk and clock, and
// starts on Monday, March 1, 2027. No other test file exports a helper.
import calls { Edit, Seen }
import test_tabs { BrowserTab, css }
import time { Date }
import extra/data_table { Query }
import server/scenarios {
  Checkpoint, Reply, TestClient, anonymous, as_user, becomes_true, checkpoint, day, last_as_reply,
  move_clock,
}
import ../share/joining { anyone_may_join }
import ./absences
import ./account
import ./calendar { Settings }
import ./checks { CheckDetails, ListedCheck }
import ./entries { Entry }
import ./handover { Tenancy }
import ./home_page
import ./homes { HomeDetails }
import ./household { Absence, Note, Plan }
import ./logbook
import ./main
import ./people
import ./requests { Newcomer }
import ./reset
import ./roles { Role }
import ./rounds { ChecksLeft }
import ./schedule { IdleDays, LeadDays, Weekday }
import ./state { SeenHome }

// Starts the server and runs a scene. Put any settings that the server needs here, as in "LIMIT=5".
pub fn play(scene: fn()) {
  settings: [Str] = [
    "ADMIN_EMAIL=admin@example.com",
    "ADMIN_PASSWORD=a-password",
    "SMTP={scenarios.mail_relay_address("smtp")}",
    "MAIL_FROM=app@example.com",
    "SITE_URL=https://app.example",
  ]

  scenarios.run(main.main, settings: settings, scene)
}

// ## Dates

pub fn march(date: Int) -> Date { Date.of(2027, 3, date) else panic("March has no day {date}") }

pub fn trip(leaves: Int, returns: Int?) -> Plan {
  Plan { leaves: march(leaves), returns: returns.map(march) }
}

pub fn set_calendar(zone: Text?, days_off: List<Weekday> = []) {
  office = signed_in("admin")
  saved = office.send(Server.calendar.get()).settings
  _ = office.send(Server.calendar.update(Edit.of(saved, Settings { zone, days_off })))
}

// ## People

// The settings in `play` add an admin, who is `signed_in("admin")`.
pub fn signed_in(name: Str) -> TestClient {
  signing_in = Server.account.sign_in("{name}@example.com", "a-password")
  as_user(name).with_login(anonymous().post_call(signing_in))
}

// Returns someone whom the office has invited, and their account's id.
pub fn invited(name: Str, role: Role = :resident) -> (TestClient, Text) {
  (admin, since) = (signed_in("admin"), checkpoint())
  admin.send(Server.people.invite(name, "{name}@example.com", role))
  anonymous().send(Server.reset.set_password(mailed_code(name, since), "a-password"))
  (signed_in(name), id_of(admin, name))
}

pub fn id_of(staff: TestClient, name: Str) -> Text {
  everyone = staff.send(Server.people.list())
  copy (everyone.first_where(it => it.email == "{name}@example.com") else panic("not listed")).id
}

// `Server.FILE.NAME(…)` makes the call that the page would. A client's `send` sends it and returns
// the result, or fails as it would on the page. `post_call` returns the whole reply.
pub fn joined(name: Str) -> TestClient {
  if not anyone_may_join { return invited(name).0 }
  since = checkpoint()
  _ = post_join(name, none)
  as_user(name).with_login(post_join(name, mailed_code(name, since)))
}

pub fn post_join(name: Str, code: Text?) -> Reply {
  anonymous().post_call(Server.account.join(name, "{name}@example.com", "a-password", code))
}

// Returns the code in the newest mail to them, which starts with that or with a link that ends in
// it.
pub fn mailed_code(name: Str, since: Checkpoint) -> Text {
  to_them: Text = "MAIL {name.lower_ascii()}@example.com"
  expect becomes_true(20s, () => not since.outgoing_calls(to_them).is_empty())
  line = copy last_as_reply(since.outgoing_calls(to_them)).body.lines()[0]
  Text(line.cut('#').1 else line)
}

pub fn sign_in_by_form(tab: BrowserTab, name: Str, password: Str) {
  tab.type("Email", "{name}@example.com")
  tab.type("Password", password)
  tab.click("Sign in")
}

pub fn handyman() -> TestClient { invited("hal", :handyman).0 }

// ## Homes

pub fn added_home(name: Str) -> Text {
  signed_in("admin").send(Server.homes.add(HomeDetails { name }))
}

pub fn home_named(name: Str) -> Text {
  listed = signed_in("admin").send(Server.homes.list())
  listed.first_where(home => home.name == name)?.id else panic("the office has added it")
}

// Lists someone at once where nobody is, and otherwise asks the family.
pub fn office_adds(home_id: Str, name: Str) {
  office = signed_in("admin")
  office.send(Server.homes.move_in(home_id, id_of(office, name)))
}

// Returns someone who has been invited, and listed at a home where nobody was.
pub fn resident_of(home_id: Str, name: Str) -> TestClient {
  (resident, _) = invited(name)
  office_adds(home_id, name)
  resident
}

// A home as this person's screen has it now, which any call for its family has to name.
pub fn as_seen(client: TestClient, home_id: Str) -> SeenHome {
  client.send(Server.home_page.get(home_id)).as_seen
}

// The oldest request on a family's screen.
pub fn first_request(family: TestClient, home_id: Str) -> Seen<Newcomer> {
  newcomers = family.send(Server.home_page.get(home_id)).newcomers
  Seen.of(newcomers.first() else panic("nobody is waiting"))
}

// Returns someone who has been invited, and whom `family` has agreed to have listed with them.
pub fn partner_of(family: TestClient, home_id: Str, name: Str) -> TestClient {
  (partner, _) = invited(name)
  office_adds(home_id, name)
  family.send(Server.requests.agree(first_request(family, home_id)))
  partner
}

// Who the office sees waiting, and where.
pub fn waiting(office: TestClient) -> List<Text> {
  everyone = office.send(Server.people.list())
  everyone.filter(person => person.waiting is not none).map(it => "{it.name} at {it.home}")
}

// ## Absences

pub fn record_absence(client: TestClient, home_id: Str, plan: Plan) {
  client.send(Server.absences.record(as_seen(client, home_id), plan))
}

// Adds a home whose resident is away on these days of March.
pub fn family_away(home: Str, name: Str, leaves: Int, returns: Int?) -> (TestClient, Text) {
  home_id = added_home(home)
  resident = resident_of(home_id, name)
  record_absence(resident, home_id, trip(leaves, returns))
  (resident, home_id)
}

pub fn running_absence(client: TestClient, home_id: Str) -> Absence {
  client.send(Server.home_page.get(home_id)).current else panic("the home is occupied")
}

// As "We're home now" does.
pub fn end_absence(client: TestClient, home_id: Str) {
  running = Seen.of(running_absence(client, home_id))
  client.send(Server.absences.come_home(as_seen(client, home_id), running))
}

// ## Handovers

// Who is listed at a home now, as the office's screen has it.
pub fn tenancy_of(home_id: Str) -> Seen<Tenancy> {
  residents = signed_in("admin").send(Server.people.list()).filter(it => it.home_id == home_id)
  Seen.of(Tenancy { home_id, resident_ids: residents.map(person => person.id).sorted() })
}

pub fn office_hands_over(home_id: Str, arrives: Date? = none) {
  signed_in("admin").send(Server.handover.hand_over(tenancy_of(home_id), arrives))
}

// Hands a home over, and returns Bo, who is listed there next.
pub fn next_family(home_id: Str, arrives: Date? = none) -> TestClient {
  office_hands_over(home_id, arrives)
  resident_of(home_id, "bo")
}

// ## Checks and ticks

pub fn added_check(hal: TestClient, name: Str, wait: IdleDays?, lead: LeadDays? = none) -> Text {
  hal.send(Server.checks.add(CheckDetails { name, wait, lead }))
}

pub fn listed_check(hal: TestClient, name: Str) -> ListedCheck {
  hal.send(Server.checks.list()).first_where(it => it.details.name == name)
    else panic("it's listed")
}

pub fn mark_never_early(hal: TestClient, name: Str) {
  ListedCheck { id, details } = listed_check(hal, name)
  marked = CheckDetails { ..details, is_never_early: true }
  _ = hal.send(Server.checks.update(id, Edit.of(details, marked)))
}

pub fn tick_off(
  hal: TestClient,
  home_id: Str,
  check_id: Str,
  note: Note = "",
  is_problem: Bool = false,
) {
  hal.send(Server.rounds.tick(as_seen(hal, home_id), check_id, note, is_problem))
}

// What's left to do today, as in "Lodge: Taps".
pub fn to_do(hal: TestClient) -> List<Text> {
  hal.send(Server.rounds.today()).visits.flat_map(home => {
    home.jobs.filter(job => job.is_to_do()).map(job => "{home.name}: {job.name}")
  })
}

pub fn first_tick_today(hal: TestClient) -> Entry {
  ticked =
    hal.send(Server.rounds.today()).visits.flat_map(home => home.jobs.filter_map(job => job.done))
  ticked.first() else panic("nothing has been ticked off")
}

// The names and badges on the board's cards, above "While you're there" and below it.
pub const listed_first = css(".visit > .list .title > *")
pub const listed_extras = css(".extras .title > *")

// The days of the month on which a home's screen says that the handyman is coming.
pub fn days_for(client: TestClient, home_id: Str) -> List<Int>? {
  client.send(Server.home_page.get(home_id)).visit_days.map(days => days.map(it => Int(it.day)))
}

// It's Monday the 8th when this returns. The taps can wait 5 days, and the fridge is for the eve of
// a return.
pub fn busy_week() -> TestClient {
  hal = handyman()
  _ = (added_check(hal, "Taps", 5), added_check(hal, "Fridge", none, 1))
  _ = family_away("Annex", "al", 1, none)  // The taps are 2 days late.
  _ = family_away("Lodge", "lu", 3, 9)     // The taps are due, and they're back tomorrow.
  _ = family_away("Mews", "mo", 6, 20)     // The taps can wait until the 11th.
  _ = family_away("Tower", "ty", 1, 8)     // They came back this morning.
  _ = family_away("Villa", "vi", 10, 14)   // They haven't left yet.
  move_clock(day * 7)
  hal
}

// ## Ann at the Lodge

// Ann is listed at the Lodge, whose id this is, and Hal is the handyman.
pub data Lodge { id: Text, office: TestClient, hal: TestClient, ann: TestClient }

// She has recorded no absence, and he has listed no check.
pub fn ann_at_home() -> Lodge {
  id = added_home("Lodge")
  Lodge { id, office: signed_in("admin"), hal: handyman(), ann: resident_of(id, "ann") }
}

pub fn ann_away(leaves: Int, returns: Int?) -> Lodge {
  lodge = ann_at_home()
  record_absence(lodge.ann, lodge.id, trip(leaves, returns))
  lodge
}

// Ann has been away since March 1, and none of these four checks has been ticked off.
pub fn lodge_on(date: Int, returns: Int = 20) -> Lodge {
  lodge = ann_away(1, returns)
  for (name, wait) in [("Walk", 4), ("Taps", 6), ("Generator", 14)] {
    _ = added_check(lodge.hal, name, IdleDays.of(wait))
  }

  _ = added_check(lodge.hal, "Fridge", none, 1)
  move_clock(day * (date - 1))
  lodge
}

// It's March 5, and Ann is away from the 1st to the 20th. The taps can wait 3 days, and were run
// yesterday. Cy lives at the Mews, Bo has no home, and nobody is listed at the Cottage.
pub fn lodge_with_neighbors() -> Lodge {
  lodge = ann_away(1, 20)
  _ = (invited("bo"), resident_of(added_home("Mews"), "cy"), added_home("Cottage"))
  _ = added_check(lodge.hal, "Taps", 3)
  move_clock(day * 3)
  lodge.tick("Taps", "All clear.")
  move_clock(day)
  lodge
}

pub fn Lodge.tick(self, name: Str, note: Note = "", is_problem: Bool = false) {
  tick_off(@hal, @id, listed_check(@hal, name).id, note, is_problem)
}

pub fn Lodge.card(self) -> Seen<ChecksLeft> {
  Seen.of(@hal.send(Server.rounds.today()).visits[0].left)
}

// As in "Walk by hal", oldest first.
pub fn Lodge.logged(self) -> List<Text> {
  lines = @hal.send(Server.logbook.page(Query {})).rows
  lines.reversed().map(line => "{line.entry.check_name} by {line.entry.by}{line.entry.note}")
}
