// These tests break each rule on purpose. The mutations never do, so nothing else would notice if
// a rule were weakened or removed.
import ./records { Answer, Decision, Person, Review, Ruling, Unlisted }

fn study(name: Str, relies_on: List<Text> = []) -> Source {
  Source { name, kind: :study, note: "", relies_on }
}

fn expert(relies_on: List<Text>, is_willing: Bool = true) -> Expert {
  Expert { name: "Someone", position: "", subjects: ["Bees"], relies_on, is_willing }
}

fn listed_as(name: Str, position: Str = "") -> Expert { Expert { ..expert([]), name, position } }

fn contact_of(expert_id: Str, phone: Str = "555 0100") -> Private<Contact> {
  Private(expert_id, Contact { email: "", phone, advice: "" })
}

fn claim_of(
  checker_id: Str,
  statement: Str = "Bees dance.",
  consulted_id: Str = "first",
) -> Private<Claim> {
  consulted: Person = :listed(consulted_id)
  Private(checker_id, Claim { statement, consulted, subject: "Bees", story: "", due: none })
}

fn dana(relies_on: List<Text> = ["census"]) -> Unlisted {
  waiting_since = Moment.epoch()
  Unlisted { name: "Dana", position: "", relies_on, note: "", revision: "1", waiting_since }
}

fn answered(person: Unlisted, ruling: Ruling = :traced, editor_id: Str = "eve") -> Unlisted {
  review = Review { ruling, editor_id, reason: "", answered_at: Moment.epoch() }
  Unlisted { ..person, review }
}

// Ann's claim, on which she has consulted someone unlisted.
fn resting_on(person: Unlisted, story: Str = "") -> Private<Claim> {
  consulted: Person = :unlisted(person)
  Private("ann", Claim { statement: "Bees dance.", consulted, subject: "Bees", story, due: none })
}

// Ann's request for an introduction.
fn request_for(expert_id: Str) -> Request {
  Request { claim_id: "asked", checker_id: "ann", expert_id, note: "", asked_at: Moment.epoch() }
}

fn decided(expert_id: Str, answer: Answer, editor_id: Str = "eve") -> Request {
  decision = Decision { answer, editor_id, note: "", decided_at: Moment.epoch() }
  Request { ..request_for(expert_id), decision }
}

fn starting_state() -> State {
  var db = State {}
  db.sources.insert("census", study("Census"))
  db.sources.insert("atlas", study("Atlas", ["census"]))
  db.sources.insert("trial", study("Trial"))
  db.sources.insert("unused", study("Unused"))
  db.experts.insert("first", expert(["census"]))
  db.experts.insert("apart", expert(["trial"]))
  db.experts.insert("spare", expert(["trial"]))
  db.experts.insert("linked", expert(["atlas"]))
  db.experts.insert("untraced", expert([]))
  db.experts.insert("unwilling", expert(["trial"], is_willing: false))
  for id in db.experts.all().keys() { db.contacts.insert(id, contact_of(id)) }
  db.claims.insert("anns", claim_of("ann"))
  db.claims.insert("asked", claim_of("ann"))
  db.sources.insert("audit", study("Audit"))
  db.claims.insert("unlisted", resting_on(dana(["audit"])))
  db.claims.insert("traced", resting_on(answered(dana())))
  db.requests.insert("waiting", request_for("apart"))
  db.requests.insert("refused", decided("spare", :refused))
  db
}

// Returns whether the rules let this user make the edit. Eve is the only editor.
fn is_allowed(user_id: Str, make_edit: fn(edit State)) -> Bool {
  role: Role = if user_id == "eve" { :editor } else { :checker }
  before = starting_state()
  var after = copy before, tx = saved_state.fake_tx(user_id, Moment.epoch(), role.rank())
  make_edit(edit after)
  saved_state.run_rules(before, after, edit tx)
  tx.broken_rule is none
}

test "only an editor can set someone else's name" {
  expect is_allowed(each("ann", "eve"), db => db.names.put("ann", "Ann"))
  expect not is_allowed("bo", db => db.names.put("ann", "Ann"))
}

test "only an editor changes the sources" {
  id = each("census", "new")
  expect is_allowed("eve", db => db.sources.put(id, study("Poll")))
  expect not is_allowed("ann", db => db.sources.put(id, study("Poll")))
}

test "nothing relies on a source that isn't listed" {
  expect not is_allowed("eve", db => db.sources.put("poll", study("Poll", ["census", "gone"])))
  expect not is_allowed("eve", db => db.experts.put("first", expert(["gone"])))
  expect not is_allowed("eve", db => db.sources.remove(each("census", "trial", "audit")))
  expect not is_allowed("ann", db => db.claims.put("new", resting_on(dana(["census", "gone"]))))
  expect is_allowed("ann", db => db.claims.put("new", resting_on(dana())))
  expect is_allowed("eve", db => db.sources.remove("unused"))
}

test "only an editor changes the experts or their contact details" {
  user = each("ann", "eve")
  contact = contact_of("first", "555")
  expect is_allowed(user, db => db.experts.put("first", expert([]))) == (user == "eve")
  expect is_allowed(user, db => db.contacts.put("first", contact)) == (user == "eve")
}

test "each expert has contact details of their own, and nobody else has any" {
  expect not is_allowed("eve", db => db.experts.put("new", listed_as("Newcomer")))
  expect not is_allowed("eve", db => db.contacts.put("new", contact_of("new")))
  expect not is_allowed("eve", db => db.contacts.put("first", contact_of("apart")))
  expect not is_allowed("eve", db => db.contacts.remove("linked"))
  expect not is_allowed("eve", db => db.experts.remove("linked"))
}

test "no expert is given the name and position of another" {
  (id, name, position) = (each("new", "spare"), each("ADA  lee", "Ada Li"), each("vet ", "Nurse"))
  may_save = is_allowed("eve", db => {
    db.experts.put("first", listed_as("Ada Lee", "Vet"))
    db.experts.put(id, listed_as(name, position))
    db.contacts.put(id, contact_of(id))
  })

  expect may_save == (name == "Ada Li" or position == "Nurse")
}

// All the experts here are "Someone", with no position, as an earlier build would have allowed.
test "experts who already share a name and a position can be edited, but not joined by another" {
  expect is_allowed("eve", db => db.experts.put("first", listed_as(each("Someone", "SOMEONE"))))
  expect not is_allowed("eve", db => {
    db.experts.put("new", listed_as("Someone", " "))
    db.contacts.put("new", contact_of("new"))
  })
}

test "only its checker changes a claim" {
  user = each("ann", "bo", "eve")
  expect is_allowed(user, db => db.claims.put("new", claim_of("ann"))) == (user == "ann")
  expect is_allowed(user, db => db.claims.put("anns", claim_of(user, "Bees hum.")))
    == (user == "ann")
  expect is_allowed(user, db => db.claims.remove("anns")) == (user == "ann")
}

test "only an editor answers for an unlisted person, in their own name" {
  (user, signer) = (each("ann", "bo", "eve"), each("ann", "bo", "eve"))
  person = answered(dana(["trial"]), each(Ruling.traced, Ruling.sent_back), signer)
  expect is_allowed(user, db => db.claims.put(each("unlisted", "traced"), resting_on(person)))
    == (user == "eve" and signer == "eve")
  expect not is_allowed(user, db => db.claims.put(each("new", "anns"), resting_on(person)))
}

test "an answer doesn't outlast a change to its person, and an editor changes nothing else" {
  changed = each(
    Unlisted { ..dana(), name: "Dina" },
    Unlisted { ..dana(), position: "Vet" },
    Unlisted { ..dana(), note: "A poll." },
  )
  for user in ["ann", "eve"] {
    expect not is_allowed(user, db => db.claims.put("traced", resting_on(answered(changed))))
    expect is_allowed(user, db => db.claims.put("traced", resting_on(changed))) == (user == "ann")
    expect is_allowed(user, db => db.claims.put("traced", resting_on(answered(dana()), "May")))
      == (user == "ann")
  }

  expect not is_allowed("eve", db => db.claims.put("traced", resting_on(dana(["trial"]))))
}

test "only an expert who is independent of a traced person is asked for" {
  (claim_id, expert_id) = (each("unlisted", "traced"), each("apart", "linked"))
  request = Request { ..request_for(expert_id), claim_id }
  expect is_allowed("ann", db => db.requests.put("new", request))
    == (claim_id == "traced" and expert_id == "apart")
}

test "once there are requests, an unlisted person can be traced again, and that's all" {
  var before = starting_state()
  before.requests.insert("more", Request { ..request_for("apart"), claim_id: "traced" })
  for (person, may_save) in [
    (answered(dana(["trial"])), true),
    (answered(dana(), :sent_back), false),
    (answered(Unlisted { ..dana(), name: "Dina" }), false),
    (dana(["trial"]), false),
  ] {
    var after = copy before
    after.claims.put("traced", resting_on(person))
    expect request_rules.questions_are_fixed(before, after) == may_save
  }
}

test "an expert who is part of a fact-check isn't removed" {
  id = each("first", "apart", "spare", "linked")
  may_remove = is_allowed("eve", db => {
    db.experts.remove(id)
    db.contacts.remove(id)
  })

  expect may_remove == (id == "linked")
}

test "only a claim's checker makes or withdraws a request for it" {
  user = each("ann", "bo", "eve")
  expect is_allowed(user, db => db.requests.put("new", request_for("spare"))) == (user == "ann")
  expect is_allowed(user, db => db.requests.remove("waiting")) == (user == "ann")

  bos = Request { ..request_for("spare"), checker_id: "bo" }
  expect not is_allowed(user, db => db.requests.put(each("new", "waiting"), bos))
}

test "only an editor decides a request, in their own name" {
  (user, signer) = (each("ann", "eve"), each("ann", "eve"))
  request = decided("apart", each(Answer.granted, Answer.refused), signer)
  expect is_allowed(user, db => db.requests.put("waiting", request))
    == (user == "eve" and signer == "eve")
  expect not is_allowed("ann", db => db.requests.put("new", decided("spare", :granted, signer)))
}

test "a decision is never changed or erased" {
  expect not is_allowed("eve", db => db.requests.put("refused", decided("spare", :granted)))
  expect not is_allowed("ann", db => db.requests.put("refused", request_for("spare")))
  expect not is_allowed("ann", db => db.requests.remove("refused"))
}

test "only a willing, independent expert is asked for or introduced" {
  unfit = each("first", "linked", "untraced", "unwilling", "gone")
  expect not is_allowed("ann", db => db.requests.put("new", request_for(unfit)))

  answer = each(Answer.granted, Answer.refused)
  may_decide = is_allowed("eve", db => {
    db.sources.put("trial", study("Trial", ["atlas"]))
    db.requests.put("waiting", decided("apart", answer))
  })

  expect may_decide == (answer is :refused)
}

test "no request is granted while its checker's account is disabled" {
  (is_disabled, answer) = (each(false, true), each(Answer.granted, Answer.refused))
  var tx = saved_state.fake_tx("eve", Moment.epoch(), Role.editor.rank())
  checker_id = members.add_account(edit tx, "ann@example.com", members.no_password(), database).id
  if is_disabled {
    members.disable(edit tx, checker_id, members.allowed_by_app(), database)
  }

  var before = starting_state()
  before.requests.put("waiting", Request { ..request_for("apart"), checker_id })
  var after = copy before
  after.requests.put("waiting", Request { ..decided("apart", answer), checker_id })
  saved_state.run_rules(before, after, edit tx)
  expect (tx.broken_rule is none) == (not is_disabled or answer is :refused)
}

test "a claim's question doesn't change while it has requests" {
  expect not is_allowed("ann", db => db.claims.put("asked", claim_of("ann", "Bees hum.")))
  expect not is_allowed("ann", db => db.claims.put("asked", claim_of("ann", consulted_id: "spare")))
  expect not is_allowed("ann", db => db.claims.remove("asked"))
}

test "no request takes its checker past the limit on waiting ones" {
  count = each(99, 100)  // Ann has one waiting already, and one that was refused.
  may_ask = is_allowed("ann", db => {
    for i in 0..count {
      db.claims.insert("{i}", claim_of("ann"))
      db.requests.insert("{i}", Request { ..request_for("apart"), claim_id: "{i}" })
    }
  })

  expect may_ask == (count == 99)
}

test "no claim takes its checker past the limit on those waiting to be traced" {
  count = each(99, 100)  // Ann has one waiting already, and one that's traced.
  may_add = is_allowed("ann", db => {
    for i in 0..count { db.claims.insert("{i}", resting_on(dana())) }
  })

  expect may_add == (count == 99)
}
