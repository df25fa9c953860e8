// The claims that a checker is looking for a second source on.
import calls { Edit, Seen }
import time
import server/backend { Now, Tx, User }
import server/private_rows { Private }
import ./access
import ./account
import ./claim_rules { max_awaiting_tracing }
import ./expert_cards { ExpertCard }
import ./fact_check_mail
import ./names
import ./records { Claim, Finding, Note, Outcome, Person, Statement, Story, Subject, Unlisted }
import ./roles { Role }
import ./state { State }
import ./unlisted { UnlistedCard, UnlistedDetails }

// What a checker enters. The first source is either the expert `consulted_id`, or else `unlisted`.
// Only the form needs them apart (see site/src/claim_draft.stet), and `checked` makes them one.
pub data ClaimDetails {
  statement: Statement,
  consulted_id: Text?,
  unlisted: UnlistedDetails? = none,
  subject: Subject,
  story: Story,
  due: time.Date?,
}

pub data FindingDetails { outcome: Outcome, note: Note }

pub data SavedClaim { id: Text, details: ClaimDetails, finding: FindingDetails? }

pub type FirstSource = listed(ExpertCard) | unlisted(UnlistedCard)

pub data ClaimCard {
  saved: SavedClaim,
  consulted: FirstSource,
  checker_id: Text,
  checker: Text,
  is_mine: Bool,
  has_requests: Bool,
}

// Whether the user may read this claim, and the card has its question and its first source.
pub spec fn ClaimCard.shows(self, db: State, user: User, id: Str) -> Bool {
  asked = access.saved_claim(db, id) else return false
  access.may_read_claim(db, user, id)
    and @saved.id == id
    and db.claims.row(id)?.owner == @checker_id
    and @saved.details.statement == asked.statement
    and @consulted.shows(db, asked.consulted)
}

pub spec fn FirstSource.shows(self, db: State, consulted: Person) -> Bool {
  match (self, consulted) {
    (:listed(shown), :listed(id)) => shown.shows(db, id)
    (:unlisted(shown), :unlisted(person)) => shown.shows(person)
    else => false
  }
}

export query one(user: User, db: State, id: Text) -> ClaimCard {
  claim if succeeds { result.shows(db, user, id) }

  card(db, user, id)
}

// The claims that keep a source from being deleted, oldest first.
export query holding(user: User, db: State, source_id: Text) -> List<ClaimCard> {
  claim if user.role < Role.editor.rank() { succeeds and result.is_empty() }

  access.claim_ids_holding(db, user, source_id).map(id => card(db, user, id))
}

export mutation add(
  user: User,
  now: Now,
  edit db: State,
  edit tx: Tx,
  details: ClaimDetails,
) -> Text {
  check_not_past(details.due, now)
  names.check_new_subject(db, details.subject)
  id = tx.new_id()
  entered = checked(db, edit tx, details)
  db.claims.insert(id, Private(user.id, entered))
  if entered.awaits_tracing() { join_queue(db, edit tx, user, id) }
  id
}

export mutation update(
  user: User,
  now: Now,
  edit db: State,
  edit tx: Tx,
  id: Text,
  change: Edit<ClaimDetails>,
) -> ClaimDetails {
  // An unlisted person loses only the links that the checker took off.
  claim if succeeds
      and access.saved_claim(old db, id) is some(before)
      and change.over(ClaimDetails(before)) returns entered
      and entered.unlisted is some(person) {
    access.saved_claim(db, id)?.consulted is some(:unlisted(after))
      and person.relies_on.makes(before.unlisted()?.relies_on else [], after.relies_on)
  }

  saved = access.own_open_claim(db, user, id)
  edited = checked(db, edit tx, change.over(ClaimDetails(saved)), earlier: saved.unlisted())
  if db.has_requests(id) and not edited.asks_the_same_as(saved) {
    fail calls.invalid(
      "An editor has been asked about this claim, so only its story and date can change."
    ).with_code("question-fixed")
  }

  if edited.due != saved.due { check_not_past(edited.due, now) }
  if edited.subject != saved.subject { names.check_new_subject(db, edited.subject) }
  db.claims.put(id, Private(user.id, edited))
  if edited.awaits_tracing() and not saved.awaits_tracing() { join_queue(db, edit tx, user, id) }
  ClaimDetails(edited)
}

export mutation delete(user: User, edit db: State, seen: Seen<SavedClaim>) {
  id = seen.value.id
  seen.check_unchanged(SavedClaim(id, access.own_open_claim(db, user, id)))
  if db.has_requests(id) {
    fail calls.invalid("An editor has been asked about this claim, so it can't be deleted.")
  }

  db.claims.remove(id)
}

// This also withdraws the claim's waiting requests, since nobody needs an answer to them now.
export mutation close(
  user: User,
  edit db: State,
  seen: Seen<SavedClaim>,
  outcome: Outcome,
  note: Note,
) {
  id = seen.value.id
  saved = access.own_open_claim(db, user, id)
  seen.check_unchanged(SavedClaim(id, saved))
  for request_id in db.requests.all_with_key(it => it.claim_id, id).keys() {
    // No request is added, so the rule about how many are waiting has nothing to count.
    invariant every other: Text {
      if db.requests.row(other) is not none { (old db.requests).row(other) is not none }
    }

    if access.own_request(db, user, request_id).decision is none { db.requests.remove(request_id) }
  }

  db.claims.put(id, Private(user.id, Claim { ..saved, finding: Finding { outcome, note } }))
}

export mutation reopen(user: User, edit db: State, edit tx: Tx, seen: Seen<SavedClaim>) {
  id = seen.value.id
  saved = access.own_claim(db, user, id)
  seen.check_unchanged(SavedClaim(id, saved))
  var reopened = Claim { ..saved, finding: none }
  joins_queue = reopened.awaits_tracing() and not saved.awaits_tracing()
  if joins_queue and edit reopened.consulted is :unlisted(person) { person.waiting_since = tx.now }

  db.claims.put(id, Private(user.id, reopened))
  if joins_queue { join_queue(db, edit tx, user, id) }
}

// Call this once a claim that wasn't waiting has been saved as waiting. A refusal undoes that.
fn join_queue(db: State, edit tx: Tx, user: User, id: Str) {
  if db.has_requests(id) { panic("a claim that's waiting to be traced has no requests") }
  if db.count_awaiting_tracing(user.id) > max_awaiting_tracing {
    fail calls.invalid(
      "You have {max_awaiting_tracing} claims waiting to be traced. Close one, or wait for an answer."
    )
  }

  fact_check_mail.tell_editors(edit tx, :waiting(tx.now), id)
}

pub fn card(db: State, user: User, id: Str) -> ClaimCard {
  claim if succeeds { result.shows(db, user, id) }

  (checker_id, saved) = access.visible_claim(db, user, id)
  ClaimCard {
    saved: SavedClaim(id, saved),
    consulted: first_source(db, saved.consulted),
    checker_id,
    checker: account.name_of(db, checker_id),
    is_mine: checker_id == user.id,
    has_requests: db.has_requests(id),
  }
}

pub fn first_source(db: State, consulted: Person) -> FirstSource {
  match consulted {
    :listed(id) => :listed(expert_cards.card(db, id))
    :unlisted(person) => :unlisted(unlisted.card(db, person))
  }
}

fn SavedClaim.new(id: Str, saved: Claim) -> SavedClaim {
  finding = saved.finding.map(it => FindingDetails { outcome: it.outcome, note: it.note })
  SavedClaim { id, details: ClaimDetails(saved), finding }
}

fn ClaimDetails.new(saved: Claim) -> ClaimDetails {
  Claim { statement, subject, story, due, .. } = saved
  ClaimDetails {
    statement,
    consulted_id: if saved.consulted is :listed(id) { id } else { none },
    unlisted: saved.unlisted().map(person => UnlistedDetails(person)),
    subject,
    story,
    due,
  }
}

// Returns the claim as it should be saved.
fn checked(db: State, edit tx: Tx, details: ClaimDetails, earlier: Unlisted? = none) -> Claim {
  ClaimDetails { statement, subject, story, due, .. } = details
  consulted: Person = match (details.consulted_id, details.unlisted) {
    (some(id), none) if db.experts.has(id) => :listed(id)
    (none, some(entered)) => :unlisted(unlisted.checked(db, edit tx, entered, earlier))
    (some(_), some(_)) => fail calls.invalid("A claim has just one first source.")
    else => fail calls.invalid("Choose an expert who is on the list.", field: "consulted_id")
  }

  Claim { statement, consulted, subject, story, due }
}

// A day has only passed once it's over in every time zone, since the checker's isn't known.
fn check_not_past(due: time.Date?, now: Moment) {
  if due is some(day) and day < time.date(now - 12h) {
    fail calls.invalid("That date has already passed.", field: "due")
  }
}
