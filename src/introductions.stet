// Requests for an introduction, as their checkers and the editors see them.
import time
import server/backend { User }
import ./access
import ./account
import ./claims { ClaimCard }
import ./comparing { Standing }
import ./experts { ContactDetails, ExpertCard }
import ./records { Answer, Request }
import ./requests
import ./state { State }

pub data ShownDecision { answer: Answer, editor: Text, note: Text, decided_at: Moment }

// `standing` is how the two experts stand now, which may not be how they stood at the decision.
pub data RequestCard {
  key id: Text,
  about: ClaimCard,
  expert: ExpertCard,
  note: Text,
  asked_at: Moment,
  standing: Standing,
  can_be_granted: Bool,
  decision: ShownDecision?,
  contact: ContactDetails?,
}

pub data RequestPage { cards: List<RequestCard>, has_more: Bool }

// Only a granted request's card has contact details, and they're those of the expert that it names.
spec fn has_right_contact(db: State, user: User, shown: RequestCard) -> Bool {
  request = db.requests.row(shown.id) else return false
  shown.expert.id == request.expert_id
    and if request.decision?.answer == :granted {
      experts.is_contact_for(db, user, request.expert_id, shown.contact)
    } else {
      shown.contact is none
    }
}

const page_size = 20

// These are newest first.
export query for_claim(user: User, db: State, id: Text) -> List<RequestCard> {
  claim if succeeds {
    every shown in result { has_right_contact(db, user, shown) }
  }

  cards(db, user, access.requests_for_claim(db, user, id).reversed())
}

// The soonest due come first, and then those that have waited longest.
export query waiting(user: User, db: State) -> List<RequestCard> {
  claim if succeeds {
    every shown in result { has_right_contact(db, user, shown) }
  }

  undecided = access.visible_requests(db, user).filter(((_, request)) => request.decision is none)
  cards(db, user, undecided).sorted_by(card => {
    due = card.about.saved.details.due
    (due is none, due else time.date(card.asked_at))
  })
}

export query waiting_count(user: User, db: State) -> Int {
  access.visible_requests(db, user).count(((_, request)) => request.decision is none)
}

// The latest decisions come first, on page 0.
export query decided(user: User, db: State, page: u16) -> RequestPage {
  claim if succeeds {
    every shown in result.cards { has_right_contact(db, user, shown) }
  }

  var all = access.visible_requests(db, user).filter(((_, request)) => request.decision is not none)
  all.sort_by(((_, request)) => request.decision?.decided_at else request.asked_at)
  all.reverse()
  start = min(Int(page) * page_size, all.size)
  end = min(start + page_size, all.size)
  RequestPage { cards: cards(db, user, all[start..end]), has_more: end < all.size }
}

fn cards(db: State, user: User, rows: [(Text, Request)]) -> List<RequestCard> {
  rows.map(((id, request)) => card(db, user, id, request))
}

fn card(db: State, user: User, id: Str, request: Request) -> RequestCard {
  about = claims.card(db, user, request.claim_id)
  RequestCard {
    id,
    about,
    expert: experts.card(db, request.expert_id),
    note: request.note,
    asked_at: request.asked_at,
    standing: comparing.standing(db, about.consulted.id, request.expert_id),
    can_be_granted: requests.obstacle(db, about.consulted.id, request.expert_id) is none,
    decision: request.decision.map(decision => ShownDecision {
      answer: decision.answer,
      editor: account.name_of(db, decision.editor_id),
      note: decision.note,
      decided_at: decision.decided_at,
    }),
    contact: if request.is_granted() {
      experts.contact_for(db, user, request.expert_id)
    } else {
      none
    },
  }
}
