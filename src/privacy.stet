// Proves that no query gives away anything about contact details that its caller may not see, not
// even by an order or a refusal. There's a proof for each query that main.stet lets read them, so
// if you list another there, add one here. Nothing calls this code.
import server/backend { User }
import server/private_rows { Private }
import ./access
import ./experts
import ./introductions
import ./records { Claim, Contact }
import ./sources
import ./state { State }

// Any other details that an expert might have had.
pub data Secret { expert_id: Text, contact: Contact }

type Outcome<T, E> = replied(T) | refused(E)

fn outcome<T: Owned, E>(db: State, ask: fn(State) -> T fails E) -> Outcome<T, E> {
  :replied(ask(db) catch refusal { return :refused(refusal) })
}

// Asks before and after the secret is saved. `fails nothing` makes sure that refusals are compared.
fn is_kept<T: Owned, E: Owned>(
  edit db: State,
  user: User,
  secret: Secret,
  ask: fn(State) -> T fails E,
) -> ProofOnly<Bool> fails nothing {
  before = outcome(db, ask)
  db.contacts.put(secret.expert_id, Private(secret.expert_id, secret.contact))
  after = outcome(db, ask)
  proof_only(access.may_contact(db, user, secret.expert_id) or identical(before, after))
}

pub fn is_kept_by_directory(edit db: State, user: User, secret: Secret) -> ProofOnly<Bool> {
  claim result

  is_kept(edit db, user, secret, it => experts.directory(user, it))
}

pub fn is_kept_by_profile(edit db: State, user: User, secret: Secret, id: Text) -> ProofOnly<Bool> {
  claim result

  is_kept(edit db, user, secret, it => experts.profile(user, it, id))
}

pub fn is_kept_by_details(edit db: State, user: User, secret: Secret, id: Text) -> ProofOnly<Bool> {
  claim result

  is_kept(edit db, user, secret, it => experts.details(user, it, id))
}

pub fn is_kept_by_for_claim(
  edit db: State,
  user: User,
  secret: Secret,
  id: Text,
) -> ProofOnly<Bool> {
  claim result

  is_kept(edit db, user, secret, it => introductions.for_claim(user, it, id))
}

pub fn is_kept_by_waiting(edit db: State, user: User, secret: Secret) -> ProofOnly<Bool> {
  claim result

  is_kept(edit db, user, secret, it => introductions.waiting(user, it))
}

pub fn is_kept_by_decided(
  edit db: State,
  user: User,
  secret: Secret,
  page: u16,
) -> ProofOnly<Bool> {
  claim result

  is_kept(edit db, user, secret, it => introductions.decided(user, it, page))
}

// ## Unlisted people
// A source's row and page count what relies on it, and every checker reads those. So these prove
// that no claim, and so no unlisted person, makes any difference to them.

fn is_unmoved_by<T: Owned, E: Owned>(
  edit db: State,
  id: Text,
  stored: Private<Claim>,
  ask: fn(State) -> T fails E,
) -> ProofOnly<Bool> fails nothing {
  before = outcome(db, ask)
  db.claims.put(id, stored)
  after = outcome(db, ask)
  proof_only(identical(before, after))
}

pub fn claims_leave_sources_alone(
  edit db: State,
  user: User,
  id: Text,
  stored: Private<Claim>,
) -> ProofOnly<Bool> {
  claim result

  is_unmoved_by(edit db, id, stored, it => sources.list(user, it))
}

pub fn claims_leave_a_source_alone(
  edit db: State,
  user: User,
  id: Text,
  stored: Private<Claim>,
  source_id: Text,
) -> ProofOnly<Bool> {
  claim result

  is_unmoved_by(edit db, id, stored, it => sources.profile(user, it, source_id))
}
