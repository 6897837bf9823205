import server/access_test { Customer }
import server/scenarios { anonymous }
import server/two_worlds
import ./account { joined, signed_in }
import ./main { play }
import ./people { invited }

// This fails if a resident can see or change what's another's, or if a role can use what isn't for
// it. It finds each export by itself, so it covers any that are added later.
test "each route keeps users apart" with scenarios {
  set_time_limit(5m)
  access_test.run(play, set_up_users, [
    :shared("/_calls/account/join"),
    :shared("/_calls/reset/*"),
  ])
}

// Each `two_worlds` test plays a scene twice, changing only a secret, and fails if any route then
// sends an outsider something different.
test "only the office can tell what a member's email address is" with scenarios {
  set_time_limit(5m)
  two_worlds.run(play, worlds => {
    (admin, (bo, _)) = (signed_in("admin"), invited("bo"))
    _ = worlds.secretly_either(
      owner: admin,
      outsiders: [bo, anonymous()],
      () => admin.post_call(Server.people.invite("Ann", "ann@example.com", :resident)),
      () => admin.post_call(Server.people.invite("Ann", "amy@example.com", :resident)),
    )
  })
}

// This is called for each of two residents, on one server.
fn set_up_users(name: Str) -> Customer {
  (user, signed_out, office) = (joined(name), joined("old-{name}"), signed_in("admin"))
  expect signed_out.post("/_calls/sign_out", "").status() == 204
  ((handyman, _), (leaver, leaver_id)) =
    (invited("handyman-{name}", :handyman), invited("left-{name}", :handyman))
  Customer {
    people: [user],
    staff: [copy office, copy handyman],
    staff_only: ["/_calls/people/*", "/_calls/homes/*", "/_calls/calendar/*"],
    refused: [
      (signed_out, "/_calls/account/me"),
      (handyman, "/_calls/people/* /_calls/homes/* except /_calls/homes/list"),
    ],
    leavers: [(leaver, office.new_call(Server.people.set_disabled(leaver_id, true)))],
  }
}
