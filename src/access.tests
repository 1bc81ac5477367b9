import server/access_test { Customer }
import server/scenarios { Reply, TestClient, anonymous }
import server/two_worlds
import ./documents
import ./files
import ./main { play }
import ./marks
import ./people
import ./reading_room
import ./reset
import ./review
import ./testing/samples { memo }
import ./testing/scenes {
  as_listed, as_personal, file_with_a_part, invited, mailed_code, mark_as, new_file, officer,
  open_repeats, release_as, retype_as, signed_in,
}

// This finds each export by itself, and fails if someone can use one that isn't for their role, or
// can see what isn't shared with them.
test "each route keeps users apart" with scenarios {
  set_time_limit(5m)
  access_test.run(play, set_up_users, [
    :shared("/_calls/reset/*"),
    :shared("/_calls/documents/*"),
    :shared("/_calls/files/* except /_calls/files/delete"),
    :shared("/_calls/history/*"),
    :shared("/_calls/marks/*"),
    :shared("/_calls/reading_room/*"),
    :shared("/_calls/releasing/ask_for_review"),
    :shared("/_calls/releasing/preview"),
    :shared("/_calls/review/list"),
  ])
}

// This plays a scene twice, changing only a secret, and fails if any route then sends an outsider
// something different.
test "only supervisors can tell what a colleague's email address is" with scenarios {
  set_time_limit(5m)
  two_worlds.run(play, worlds => {
    (admin, (bo, _)) = (signed_in("admin"), invited("bo"))
    _ = worlds.secretly_either(
      owner: admin,
      outsiders: [copy bo, anonymous()],
      () => admin.post_call(Server.people.invite("Ann", "ann@example.com", :officer)),
      () => admin.post_call(Server.people.invite("Ann", "amy@example.com", :officer)),
    )

    // two_worlds can't make up the arguments for a save.
    retype_as(bo, new_file(bo, ["One"]), 2, "Two")
  })
}

test "a visitor can't tell what was withheld, how long it was or how it was marked" with scenarios {
  set_time_limit(5m)
  two_worlds.run(play, worlds => {
    (admin, visitor) = (signed_in("admin"), anonymous())
    file = new_file(admin, [])
    _ = worlds.secretly_either(
      owner: admin,
      outsiders: [copy visitor],
      () => add_with_secret(admin, file, "Jo"),
      () => add_with_secret(admin, file, "Bartholomew Witnessworth\nMontgomery"),
    )
    release_as(admin, file)
    try_reset_codes(visitor)
    for query in ["jo", "bartholomew", "witness", `"was jo"`, `"was that"`, "morning"] {
      _ = visitor.send(Server.reading_room.find(Text(query), 1))
      _ = visitor.send(Server.reading_room.one(1, Text(query)))
      expect visitor.post_call(Server.marks.find(file, 2, Text(query))).status() == 401
    }
  })
}

// two_worlds makes a visitor's other calls by itself, but can't make up a code for this one.
fn try_reset_codes(visitor: TestClient) {
  _ = visitor.post_call(Server.reset.set_password("a-guess", "a-password"))
  _ = officer("ann")
  since = scenarios.checkpoint()
  visitor.send(Server.reset.send_link("ann@example.com"))
  visitor.send(Server.reset.set_password(mailed_code("ann", since), "another-password"))
}

// Adds a document, and marks each word of its secret.
fn add_with_secret(typist: TestClient, file_id: Str, secret: Str) -> Reply {
  reply =
    typist.post_call(Server.documents.add(file_id, memo("The witness was {secret} that morning.")))
  for word in secret.words() { mark_as(typist, file_id, 2, word) }

  reply
}

test "a visitor can't tell whether a part was ignored, or its repeats were cleared" with scenarios {
  set_time_limit(5m)
  two_worlds.run(play, worlds => {
    (admin, visitor) = (signed_in("admin"), anonymous())
    file = file_with_a_part(admin)
    (shown, places) = (as_listed(admin, file, "Rose"), open_repeats(admin, file))
    _ = worlds.secretly_either(
      owner: admin,
      outsiders: [copy visitor],
      () => admin.post_call(Server.review.ignore(file, "Rose", shown)),
      () => admin.post_call(Server.review.decide(file, places, :clear, as_personal())),
    )
    release_as(admin, file)
    try_reset_codes(visitor)
    _ = visitor.send(Server.reading_room.find("rose", 1))
    _ = visitor.send(Server.reading_room.one(1, "rose"))
    expect visitor.post_call(Server.marks.find(file, 2, "rose")).status() == 401
  })
}

test "a visitor can't tell that an unreleased file exists" with scenarios {
  set_time_limit(5m)
  two_worlds.run(play, worlds => {
    (admin, visitor) = (signed_in("admin"), anonymous())
    _ = worlds.secretly(
      owner: admin,
      outsiders: [copy visitor],
      () => admin.post_call(Server.files.start(memo("Ferry"))),
    )
    release_as(admin, new_file(admin, ["Ferry"]))
    try_reset_codes(visitor)
    _ = visitor.send(Server.reading_room.find("ferry", 1))
  })
}

// List what a lower role may use after `except`, so that a route that's added later is refused too.
const only_for_admins = """
  /_calls/people/* except /_calls/people/list /_calls/people/invite /_calls/people/withdraw
  /_calls/people/set_disabled
  """

// This is called for each of two users, on one server. If the test can't make an export work, it
// prints a line to add here, and a release waits for that.
fn set_up_users(name: Str) -> Customer {
  (user, signed_out, admin) = (officer(name), officer("old-{name}"), signed_in("admin"))
  expect signed_out.post("/_calls/sign_out", "").status() == 204
  ((boss, _), (leaver, leaver_id)) =
    (invited("boss-{name}", :supervisor), invited("left-{name}", :supervisor))
  Customer {
    people: [user],
    staff: [copy admin, copy boss],  // They may see every user's data.
    staff_only: [
      "/_calls/files/delete",
      "/_calls/people/*",
      "/_calls/practice/*",
      "/_calls/releasing/* except /_calls/releasing/ask_for_review /_calls/releasing/preview",
      "/_calls/review/* except /_calls/review/list",
    ],
    refused: [(signed_out, "/_calls/account/my_role"), (boss, only_for_admins)],
    leavers: [(leaver, admin.new_call(Server.people.set_disabled(leaver_id, true)))],
  }
}
