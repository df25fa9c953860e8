// An editor's answer about a claim's unlisted first source. Each names the revision that the editor
// was looking at, so nobody is traced on the strength of what they used to be.
import calls
import time
import server/backend { Tx, User }
import server/private_rows { Private }
import ./access
import ./claim_rules
import ./claims { ClaimCard }
import ./fact_check_mail
import ./records { Claim, Note, Review, Unlisted }
import ./roles { Role }
import ./sources
import ./state { State }

spec fn saved_person(db: State, id: Str) -> Unlisted? {
  asked = try access.saved_claim(db, id)
  if asked.consulted is :unlisted(person) { person } else { none }
}

spec fn may_answer(db: State, user: User, id: Str, revision: Str) -> Bool {
  user.role >= Role.editor.rank() and saved_person(db, id)?.revision == revision
}

// The soonest due come first, and then those that have waited longest.
export query waiting(user: User, db: State) -> List<ClaimCard> {
  claim if succeeds {
    every card in result { card.shows(db, user, card.saved.id) }
  }

  access.claim_ids_awaiting_tracing(db, user)
    .map(id => claims.card(db, user, id))
    .sorted_by(card => {
      :unlisted(person) = card.consulted else panic("only an unlisted person waits to be traced")
      due = card.saved.details.due
      (due is none, due else time.date(Moment.epoch()), person.waiting_since)
    })
}

// This also corrects the sources of someone who is already traced.
export mutation trace(
  user: User,
  edit db: State,
  edit tx: Tx,
  id: Text,
  revision: Text,
  relies_on: List<Text>,
) {
  claim succeeds
    == (may_answer(old db, user, id, revision)
      and relies_on.size > 0
      and every source_id in relies_on { (old db.sources).row(source_id) is not none })
  claim if succeeds {
    db.claims.differs_only_at(old db.claims, id)
      and saved_person(db, id) is some(person)
      and person.review?.ruling == :traced
      and every source_id: Text { person.relies_on.has(source_id) == relies_on.has(source_id) }
  }

  // It's in the editor's own name, and nothing else in the claim changes.
  claim if succeeds {
    claim_rules.answer_in((old db.claims).row(id), db.claims.row(id))?.editor_id == user.id
  }

  (checker_id, saved, person) = as_seen(db, user, id, revision)
  if relies_on.is_empty() {
    fail calls.invalid("Confirm at least one source that they rely on.")
  }

  traced = Unlisted {
    ..person,
    relies_on: sources.checked_links(db, relies_on),
    revision: tx.new_id(),
    review: Review { ruling: :traced, editor_id: user.id, reason: "", answered_at: tx.now },
  }

  db.claims.put(id, Private(checker_id, Claim { ..saved, consulted: :unlisted(traced) }))
  fact_check_mail.tell_checker(edit tx, :answered(traced.revision), id, checker_id)
}

export mutation send_back(
  user: User,
  edit db: State,
  edit tx: Tx,
  id: Text,
  revision: Text,
  reason: Note,
) {
  claim succeeds
    == (may_answer(old db, user, id, revision)
      and access.saved_claim(old db, id)?.finding is none
      and saved_person(old db, id)?.review is none
      and not reason.is_blank())
  claim if succeeds { saved_person(db, id)?.review?.ruling == :sent_back }

  (checker_id, saved, person) = as_seen(db, user, id, revision)
  if not saved.awaits_tracing() {
    fail calls.invalid("This claim isn't waiting to be traced, so it can't be sent back.")
  }

  if db.has_requests(id) { panic("a claim that's waiting to be traced has no requests") }
  if reason.is_blank() { fail calls.invalid("Tell the checker why.", field: "reason") }
  returned = Unlisted {
    ..person,
    revision: tx.new_id(),
    review: Review { ruling: :sent_back, editor_id: user.id, reason, answered_at: tx.now },
  }

  db.claims.put(id, Private(checker_id, Claim { ..saved, consulted: :unlisted(returned) }))
  fact_check_mail.tell_checker(edit tx, :answered(returned.revision), id, checker_id)
}

// Returns the checker's id, the claim and its person, if that's still who the editor saw.
fn as_seen(db: State, user: User, id: Str, revision: Str) -> (Text, Claim, Unlisted) {
  access.check_is_editor(user)
  (checker_id, saved) = access.visible_claim(db, user, id)
  if saved.consulted is :unlisted(person) and person.revision == revision {
    return (checker_id, saved, person)
  }

  fail calls.invalid(
    "Nothing was saved. This person has been changed or answered for since you opened this screen."
  )
}
