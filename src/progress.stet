// How far each of a checker's claims has got.
import json { Json }
import server/backend { User }
import ./access
import ./claims { ClaimCard }
import ./independence { are_apart, are_independent }
import ./state { State }

// `undermined` means that introductions were granted, but none of those experts is independent now.
// `awaiting_tracing` means that the first source is unlisted, and no editor has answered for them.
pub type Stage =
  | awaiting_tracing
  | sent_back
  | searching
  | waiting
  | introduced
  | undermined
  | refused

// This keeps the name that it was sent under, so that a page from an earlier build can read it.
pub Stage is Json { awaiting_tracing as "untraced" }

pub data Progress { card: ClaimCard, stage: Stage }

// Whether one of the claim's granted requests is for an expert who is still independent.
spec fn has_second_source(db: State, claim_id: Str) -> Bool {
  asked = access.saved_claim(db, claim_id) else return false
  any id: Text {
    db.requests.row(id) is some(request)
      and request.claim_id == claim_id
      and request.decision?.answer == :granted
      and are_apart(db, asked.consulted, request.expert_id)
  }
}

// The user's own claims, newest first.
export query mine(user: User, db: State) -> List<Progress> {
  claim if succeeds {
    every row in result {
      row.card.shows(db, user, row.card.saved.id)
        and (row.stage is :introduced) == has_second_source(db, row.card.saved.id)
    }
  }

  access.own_claim_ids(db, user)
    .reversed()
    .map(id => Progress { card: claims.card(db, user, id), stage: stage_of(db, user, id) })
}

fn stage_of(db: State, user: User, id: Str) -> Stage {
  claim if succeeds { (result is :introduced) == has_second_source(db, id) }

  (_, asked) = access.visible_claim(db, user, id)
  if asked.unlisted() is some(person) and not person.is_traced() {
    return if person.review is none { :awaiting_tracing } else { :sent_back }
  }

  requests = access.requests_for_claim(db, user, id).map(((_, request)) => request)
  granted = requests.filter(request => request.is_granted())
  if granted.any(it => are_independent(db, asked.consulted, it.expert_id)) { return :introduced }
  if requests.any(request => request.decision is none) { return :waiting }
  if not granted.is_empty() { return :undermined }
  if requests.is_empty() { :searching } else { :refused }
}
