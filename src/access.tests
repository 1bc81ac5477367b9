import server/access_test { Customer }
import server/scenarios { anonymous }
import server/two_worlds
import ./account { signed_in }
import ./main { play }
import ./people { invited, officer }

// This finds each export by itself, and fails if someone can use one that isn't for their role, or
// can see what isn't shared with them.
test "each route keeps users apart" with scenarios {
  set_time_limit(5m)
  access_test.run(play, set_up_users, [
    :shared("/_calls/reset/*"),
    :shared("/_calls/documents/*"),
    :shared("/_calls/files/*"),
    :shared("/_calls/history/*"),
    :shared("/_calls/marks/*"),
    :shared("/_calls/reading_room/*"),
    :shared("/_calls/releasing/ask_for_review"),
    :shared("/_calls/releasing/preview"),
    :shared("/_calls/review/list"),
  ])
}

// This plays a scene twice, changing only a secret, and fails if any route then sends an outsider
// something different.
test "only supervisors can tell what a colleague's email address is" with scenarios {
  set_time_limit(5m)
  two_worlds.run(play, worlds => {
    (admin, (bo, _)) = (signed_in("admin"), invited("bo"))
    _ = worlds.secretly_either(
      owner: admin,
      outsiders: [bo, anonymous()],
      () => admin.post_call(Server.people.invite("Ann", "ann@example.com", :officer)),
      () => admin.post_call(Server.people.invite("Ann", "amy@example.com", :officer)),
    )
  })
}

// List what a lower role may use after `except`, so that a route that's added later is refused too.
const only_for_admins = """
  /_calls/people/* except /_calls/people/list /_calls/people/invite /_calls/people/withdraw
  /_calls/people/set_disabled
  """

// This is called for each of two users, on one server. If the test can't make an export work, it
// prints a line to add here, and a release waits for that.
fn set_up_users(name: Str) -> Customer {
  (user, signed_out, admin) = (officer(name), officer("old-{name}"), signed_in("admin"))
  expect signed_out.post("/_calls/sign_out", "").status() == 204
  ((boss, _), (leaver, leaver_id)) =
    (invited("boss-{name}", :supervisor), invited("left-{name}", :supervisor))
  Customer {
    people: [user],
    staff: [copy admin, copy boss],  // They may see every user's data.
    staff_only: [
      "/_calls/people/*",
      "/_calls/practice/*",
      "/_calls/releasing/* except /_calls/releasing/ask_for_review /_calls/releasing/preview",
      "/_calls/review/decide",
    ],
    refused: [(signed_out, "/_calls/account/my_role"), (boss, only_for_admins)],
    leavers: [(leaver, admin.new_call(Server.people.set_disabled(leaver_id, true)))],
  }
}
