// How far each of a checker's claims has got.
import server/backend { User }
import ./access
import ./claims { ClaimCard }
import ./independence { are_independent }
import ./state { State }

// `undermined` means that introductions were granted, but none of those experts is independent now.
pub type Stage = searching | waiting | introduced | undermined | refused

pub data Progress { card: ClaimCard, stage: Stage }

// The user's own claims, newest first.
export query mine(user: User, db: State) -> List<Progress> {
  access.own_claim_ids(db, user).reversed().map(id => {
    card = claims.card(db, user, id)
    Progress { card, stage: stage_of(db, user, card) }
  })
}

fn stage_of(db: State, user: User, card: ClaimCard) -> Stage {
  requests = access.requests_for_claim(db, user, card.saved.id).map(((_, request)) => request)
  granted = requests.filter(request => request.is_granted())
  if granted.any(it => are_independent(db, card.consulted.id, it.expert_id)) { return :introduced }
  if requests.any(request => request.decision is none) { return :waiting }
  if not granted.is_empty() { return :undermined }
  if requests.is_empty() { :searching } else { :refused }
}
