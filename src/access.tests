import time
import server/access_test { Customer }
import server/scenarios { anonymous }
import server/two_worlds
import ./account { joined, signed_in }
import ./claims { ClaimDetails, sleep_claim }
import ./comparing
import ./main { play }
import ./people { invited }
import ./requests
import ./sample { editor_with_sample, expert_id }

// This fails if a checker can see or change what's another's, or use what's only for editors. It
// finds each export by itself. What all checkers are meant to share is listed here.
test "each route keeps users apart" with scenarios {
  set_time_limit(5m)
  access_test.run(play_with_sample, set_up_users, [
    :shared("/_calls/account/join /_calls/reset/*"),
    :shared(reading_the_list),
  ])
}

fn play_with_sample(scene: fn()) {
  play(() => {
    _ = editor_with_sample()
    scene()
  })
}

// The test above lets a `:shared` route send anything. This one plays a scene twice, changing only
// a secret, and fails if any route then sends an outsider something different.
test "only editors can tell what a checker's email address is" with scenarios {
  set_time_limit(5m)
  two_worlds.run(play, worlds => {
    (admin, (bo, _)) = (signed_in("admin"), invited("bo"))
    _ = worlds.secretly_either(
      owner: admin,
      outsiders: [bo, anonymous()],
      () => admin.post_call(Server.people.invite("Ann", "ann@example.com", :checker)),
      () => admin.post_call(Server.people.invite("Ann", "amy@example.com", :checker)),
    )
  })
}

const reading_the_list = """
  /_calls/sources/list /_calls/sources/profile /_calls/comparing/compare
  /_calls/experts/list /_calls/experts/profile /_calls/experts/subjects
  """

// List what a lower role may use after `except`, so that a route that's added later is refused too.
const only_for_admins = """
  /_calls/people/* except /_calls/people/list /_calls/people/invite /_calls/people/withdraw
  /_calls/people/set_disabled
  """

// This is called for each of two users, on one server. If the test can't make an export work, it
// prints a line to add here, and a release waits for that.
fn set_up_users(name: Str) -> Customer {
  (user, signed_out, admin) = (joined(name), joined("old-{name}"), signed_in("admin"))
  expect signed_out.post("/_calls/sign_out", "").status() == 204

  // Editors serve every checker, so their addresses mustn't have this one's name in them.
  (clerk, _) = invited("clerk-{name.first_bytes(1)}", :editor)
  (leaver, leaver_id) = invited("left-{name.first_bytes(1)}", :editor)
  details = ClaimDetails {
    ..sleep_claim(user, "{name} says so."),
    story: name,
    due: time.Date.parse("2030-01-01"),
  }

  claim_id = user.send(Server.claims.add(details))
  _ = user.send(Server.requests.ask(claim_id, expert_id(user, "Solheim"), name))
  _ = user.send(Server.claims.add(details))  // This one has no requests, so it can be deleted.
  _ = user.send(Server.comparing.compare(expert_id(user, "Adler"), expert_id(user, "Reyes")))

  Customer {
    people: [user],
    staff: [copy admin, copy clerk],  // They may see every user's data.
    staff_only: [
      "/_calls/people/* /_calls/sample/* /_calls/requests/decide",
      "/_calls/sources/* /_calls/experts/* except {reading_the_list}",
    ],
    refused: [(signed_out, "/_calls/account/me"), (clerk, only_for_admins)],
    leavers: [(leaver, admin.new_call(Server.people.set_disabled(leaver_id, true)))],
  }
}
