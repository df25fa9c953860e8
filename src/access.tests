import calls { Edit, Seen }
import time
import server/access_test { Customer }
import server/scenarios { TestClient, anonymous }
import server/two_worlds
import ../share/picks { Picks }
import ./account { joined, signed_in }
import ./claims { ClaimDetails, add_claim, sleep_claim }
import ./comparing
import ./contacts { ContactDetails }
import ./experts { ExpertDetails, bee_expert }
import ./introductions
import ./main { play }
import ./people { invited }
import ./requests { ask_for, grant, refuse }
import ./reviews { return_claim, trace_with }
import ./sample { editor_with_sample, expert_id, source_id }
import ./sources { SourceDetails, add_study }
import ./unlisted { add_whitlock, person_on, whitlock_claim }

// This fails if a checker can see or change what's another's, or use what's only for editors. It
// finds each export by itself. What all checkers are meant to share is listed here.
test "each route keeps users apart" with scenarios {
  set_time_limit(5m)
  access_test.run(play_with_sample, set_up_users, [
    :shared("/_calls/account/join /_calls/reset/*"),
    :shared(reading_the_list),
    :shared_input("/_calls/claims/add /_calls/claims/update", "saved"),  // listed sources
    :shared_input("/_calls/comparing/for_claim", "second_id"),           // a listed expert
  ])
}

fn play_with_sample(scene: fn()) {
  play(() => {
    _ = editor_with_sample()
    scene()
  })
}

// The test above lets a `:shared` route send anything. This one plays a scene twice, changing only
// a secret, and fails if any route then sends an outsider something different.
test "only editors can tell what a checker's email address is" with scenarios {
  set_time_limit(5m)
  two_worlds.run(play, worlds => {
    (admin, bo) = (editor_with_sample(), joined("bo"))
    _ = worlds.secretly_either(
      owner: admin,
      outsiders: [bo, anonymous()],
      () => admin.post_call(Server.people.invite("Ann", "ann@example.com", :checker)),
      () => admin.post_call(Server.people.invite("Ann", "amy@example.com", :checker)),
    )
    try_adding(bo)
  })
}

test "no call gives a checker contact details that they weren't granted" with scenarios {
  set_time_limit(5m)
  two_worlds.run(play, worlds => {
    (editor, ann, bo) = (editor_with_sample(), joined("ann"), joined("bo"))
    grant(editor, ask_for(ann, add_claim(ann), "Solheim"))

    // Bo has been refused this expert, is waiting on a second try, and was granted another.
    bos_claim = add_claim(bo)
    refuse(editor, ask_for(bo, bos_claim, "Solheim"))
    _ = ask_for(bo, bos_claim, "Solheim")
    grant(editor, ask_for(bo, bos_claim, "Boateng"))

    id = expert_id(editor, "Solheim")
    saved = editor.send(Server.experts.details(id))
    _ = worlds.secretly_either(
      owner: ann,
      outsiders: [bo, anonymous()],
      () => editor.post_call(Server.experts.update(id, new_contact(saved, "one"))),
      () => editor.post_call(Server.experts.update(id, new_contact(saved, "two"))),
    )
    try_adding(bo)
  })
}

fn new_contact(saved: ExpertDetails, secret: Str) -> Edit<ExpertDetails> {
  contact = ContactDetails { email: "{secret}@experts.example", phone: secret, advice: secret }
  Edit.of(saved, ExpertDetails { ..saved, contact })
}

test "no call tells a checker what another is working on, or whom they asked for" with scenarios {
  set_time_limit(5m)
  two_worlds.run(play, worlds => {
    (_, ann, bo) = (editor_with_sample(), joined("ann"), joined("bo"))
    _ = worlds.secretly_either(
      owner: ann,
      outsiders: [bo, anonymous()],
      () => ann.post_call(
        Server.requests.ask(add_claim(ann, "One"), expert_id(ann, "Solheim"), "one")
      ),
      () => ann.post_call(
        Server.requests.ask(add_claim(ann, "Two"), expert_id(ann, "Boateng"), "two")
      ),
    )
    try_adding(bo)
  })
}

test "nothing tells a checker that another has a claim on someone unlisted" with scenarios {
  set_time_limit(5m)
  is_answered = each(false, true)
  two_worlds.run(play, worlds => {
    (editor, ann, bo) = (editor_with_sample(), joined("ann"), joined("bo"))
    added = worlds.secretly(owner: ann, outsiders: [bo, anonymous()], () => {
      reply = ann.post_call(Server.claims.add(whitlock_claim(ann)))
      if is_answered {
        id = reply.text_at("")
        trace_with(editor, id, ["Bells", "Diary"])
        grant(editor, ask_for(ann, id, "Solheim"))
        trace_with(editor, id, ["Bells", "Diary", "Polar"])
      }

      reply
    })

    _ = bo.post_call(Server.comparing.for_claim(added.text_at(""), expert_id(bo, "Solheim")))
    _ = bo.post_call(Server.claims.holding(source_id(bo, "Bells")))
    _ = add_whitlock(bo)
    try_adding(bo)
  })
}

// Sends the calls for which `two_worlds` can't make up arguments, as a checker and as a visitor.
fn try_adding(checker: TestClient) {
  source = SourceDetails { name: "Poll", kind: :study, note: "", relies_on: Picks {} }
  listed = checker.send(Server.sources.profile(source_id(checker, "Meadows"))).saved
  solheim = expert_id(checker, "Solheim")
  own_id = add_whitlock(checker, "Sam Own")
  revision = person_on(checker, own_id).revision
  for outsider in [copy checker, anonymous()] {
    _ = outsider.post_call(Server.claims.add(sleep_claim(checker, "One")))
    _ = outsider.post_call(Server.comparing.compare(expert_id(checker, "Adler"), solheim))
    _ = outsider.post_call(Server.comparing.for_claim(add_claim(checker), solheim))
    _ = outsider.post_call(Server.reviews.trace(own_id, revision, [listed.id]))
    _ = outsider.post_call(Server.reviews.send_back(own_id, revision, "No."))
    _ = outsider.post_call(Server.experts.add(bee_expert("One", [])))
    _ = outsider.post_call(Server.sources.add(source))
    _ = outsider.post_call(Server.sources.delete(Seen.of(listed)))
    _ = outsider.post_call(Server.requests.ask(add_claim(checker), solheim, ""))
  }
}

const reading_the_list = """
  /_calls/sources/list /_calls/sources/profile /_calls/comparing/compare
  /_calls/experts/list /_calls/experts/profile /_calls/experts/subjects
  """

// List what a lower role may use after `except`, so that a route that's added later is refused too.
const only_for_admins = """
  /_calls/people/* except /_calls/people/list /_calls/people/invite /_calls/people/withdraw
  /_calls/people/set_disabled
  """

// This is called for each of two users, on one server. If the test can't make an export work, it
// prints a line to add here, and a release waits for that.
fn set_up_users(name: Str) -> Customer {
  (user, signed_out, admin) = (joined(name), joined("old-{name}"), signed_in("admin"))
  expect signed_out.post("/_calls/sign_out", "").status() == 204

  // Editors serve every checker, so their addresses mustn't have this one's name in them.
  (clerk, _) = invited("clerk-{name.first_bytes(1)}", :editor)
  (leaver, leaver_id) = invited("left-{name.first_bytes(1)}", :editor)
  ask_for_specialist(user, admin, name)
  add_work(user, admin, name)
  Customer {
    people: [user],
    staff: [copy admin, copy clerk],  // They may see every user's data.
    staff_only: [
      "/_calls/people/* /_calls/sample/* /_calls/requests/decide /_calls/account/rename",
      "/_calls/reviews/trace /_calls/reviews/send_back",
      "/_calls/sources/* /_calls/experts/* except {reading_the_list} /_calls/experts/directory",
    ],
    refused: [(signed_out, "/_calls/account/me"), (clerk, only_for_admins)],
    leavers: [(leaver, admin.new_call(Server.people.set_disabled(leaver_id, true)))],
  }
}

// Gives a checker a claim with requests, and one without. The test learns from these calls how to
// make the same ones for someone else.
fn add_work(checker: TestClient, editor: TestClient, name: Str) {
  due = time.Date.parse("2030-01-01")
  details = ClaimDetails { ..sleep_claim(checker, "{name} says so."), story: name, due }
  claim_id = checker.send(Server.claims.add(details))
  (adler, solheim) = (expert_id(checker, "Adler"), expert_id(checker, "Solheim"))
  _ = checker.send(Server.comparing.compare(adler, solheim))
  _ = checker.send(Server.requests.ask(claim_id, solheim, name))
  refuse(editor, ask_for(checker, claim_id, "Boateng"))
  grant(editor, ask_for(checker, claim_id, "Boateng"))
  _ = checker.send(Server.introductions.decided(0))

  spare = checker.send(Server.claims.one(checker.send(Server.claims.add(details))))
  checker.send(Server.claims.delete(Seen.of(spare.saved)))
  _ = checker.send(Server.claims.add(details))
  _ = add_whitlock(checker, "{name} Whitlock")
  trace_with(editor, add_whitlock(checker, "{name} Whitlock"), ["Bells"])
  return_claim(editor, add_whitlock(checker, "{name} Whitlock"), name)

  relies_on = [source_id(editor, "Hive"), source_id(editor, "Meadows")]
  ada = editor.send(Server.experts.add(bee_expert("Ada.{name.first_bytes(1)}", relies_on)))
  saved = editor.send(Server.experts.details(ada))
  changed = ExpertDetails {
    ..saved,
    subjects: Picks { ..saved.subjects, added: ["Ants"] },
    is_willing: false,
  }

  _ = editor.send(Server.experts.update(ada, Edit.of(saved, changed), [adler, solheim]))
  unwilling = ExpertDetails { ..changed, name: "Cy.{name.first_bytes(1)}" }
  _ = editor.send(Server.experts.add(unwilling, [adler, solheim]))
  _ = add_study(editor, "Survey {name.first_bytes(1)}", relies_on)
}

// Suggestions have only experts in them. So to recognize some that leak, the test needs an expert
// whose subject is named after this checker. It tries the first claim, so call this before any
// other.
fn ask_for_specialist(checker: TestClient, editor: TestClient, name: Str) {
  var specialist = bee_expert("Ben.{name.first_bytes(1)}", [source_id(editor, "Meadows")])
  specialist.subjects.choose([name])
  specialist_id = editor.send(Server.experts.add(specialist))
  details = ClaimDetails { ..sleep_claim(checker, "{name} is a subject."), subject: name }
  claim_id = checker.send(Server.claims.add(details))
  _ = checker.send(Server.requests.ask(claim_id, specialist_id, name))
  _ = checker.send(Server.comparing.for_claim(claim_id, specialist_id))
}
