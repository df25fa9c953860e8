// Requests for an introduction, as their checkers and the editors see them.
import time
import server/backend { User }
import ./access
import ./account
import ./claims { ClaimCard }
import ./comparing { Standing }
import ./contacts { ContactDetails }
import ./expert_cards { ExpertCard }
import ./records { Answer, Request }
import ./requests
import ./roles { Role }
import ./state { database, State }

pub data ShownDecision { answer: Answer, editor: Text, note: Text, decided_at: Moment }

// `standing` is how the two experts stand now, which may not be how they stood at the decision.
pub data RequestCard {
  key id: Text,
  checker_id: Text,
  about: ClaimCard,
  expert: ExpertCard,
  note: Text,
  asked_at: Moment,
  standing: Standing,
  is_second_source: Bool,
  decision: ShownDecision?,
  contact: ContactDetails?,
}

pub data RequestPage { cards: List<RequestCard>, has_more: Bool }

// Two checkers may share a name, so an editor goes by the address.
pub data Account { key id: Text, email: Text, is_disabled: Bool }

spec fn RequestCard.is_right_for(self, db: State, user: User) -> Bool {
  @is_on_record(db, user)
    and if @decision?.answer == :granted {
      contacts.is_contact_for(db, user, @expert.id, @contact)
    } else {
      @contact is none
    }
}

// Whether the user may see this card, and the records bear out what it says of the two experts.
spec fn RequestCard.is_on_record(self, db: State, user: User) -> Bool {
  request = db.requests.row(@id) else return false
  asked = access.saved_claim(db, request.claim_id) else return false
  @about.shows(db, user, request.claim_id)
    and @checker_id == request.checker_id
    and @expert.shows(db, request.expert_id)
    and @standing.is_true_of(db, asked.consulted, @expert.id)
    and @is_second_source == requests.is_second_source(db, asked.consulted, @expert.id)
    and @decision?.answer == request.decision?.answer
}

const page_size = 20

// These are newest first.
export query for_claim(user: User, db: State, id: Text) -> List<RequestCard> {
  claim if succeeds {
    every shown in result { shown.is_right_for(db, user) }
  }

  claim if succeeds {
    every request_id: Text {
      result.any(shown => shown.id == request_id) == (db.requests.row(request_id)?.claim_id == id)
    }
  }

  with_contacts(db, user, cards(db, user, access.requests_for_claim(db, user, id).reversed()))
}

// The soonest due come first, and then those that have waited longest.
export query waiting(user: User, db: State) -> List<RequestCard> {
  claim if succeeds {
    every shown in result { shown.is_right_for(db, user) }
  }

  claim if succeeds {
    every id: Text {
      result.any(shown => shown.id == id)
        == (db.requests.row(id) is some(request)
          and request.decision is none
          and access.may_read_request(user, request))
    }
  }

  undecided = access.visible_requests(db, user).filter(((_, request)) => request.decision is none)
  plain = cards(db, user, undecided)
  prove every row in undecided { plain.any(shown => shown.id == row.0) }
  with_contacts(db, user, soonest_due_first(plain))
}

// This includes the claims that are waiting to be traced, which are listed beside the requests.
export query waiting_count(user: User, db: State) -> Int {
  access.visible_requests(db, user).count(((_, request)) => request.decision is none)
    + access.claim_ids_awaiting_tracing(db, user).size
}

// The latest decisions come first, on page 0.
export query decided(user: User, db: State, page: u16) -> RequestPage {
  claim if succeeds {
    every shown in result.cards { shown.is_right_for(db, user) }
  }

  plain = page_of_decided(db, user, page)
  RequestPage { ..plain, cards: with_contacts(db, user, plain.cards) }
}

// The accounts that the cards' `checker_id` refers to. A query that takes `db` can't read those.
export query accounts(user: User) -> List<Account> {
  claim if succeeds { result.is_empty() or user.role >= Role.editor.rank() }

  access.visible_members(database.members(), user)
    .map(member => Account { id: member.id, email: member.name, is_disabled: member.disabled })
}

fn soonest_due_first(waiting_cards: [RequestCard]) -> List<RequestCard> {
  waiting_cards.sorted_by(shown => {
    due = shown.about.saved.details.due
    (due is none, due else time.date(shown.asked_at))
  })
}

fn page_of_decided(db: State, user: User, page: u16) -> RequestPage {
  var all = access.visible_requests(db, user).filter(((_, request)) => request.decision is not none)
  all.sort_by(((_, request)) => request.decision?.decided_at else request.asked_at)
  all.reverse()
  start = min(Int(page) * page_size, all.size)
  end = min(start + page_size, all.size)
  RequestPage { cards: cards(db, user, all[start..end]), has_more: end < all.size }
}

// Each query does this last, so that privacy.stet can show that no order or refusal depends on it.
fn with_contacts(db: State, user: User, plain: [RequestCard]) -> List<RequestCard> {
  plain.map(shown => {
    is_granted = shown.decision?.answer == :granted
    contact = if is_granted { contacts.contact_for(db, user, shown.expert.id) } else { none }
    RequestCard { ..shown, contact }
  })
}

// These have no contact details yet.
fn cards(db: State, user: User, rows: [(Text, Request)]) -> List<RequestCard> {
  proved require every row in rows { db.requests.row(row.0) == row.1 }
  claim if succeeds {
    result.size == rows.size
      and every i, shown in result { shown.id == rows[i].0 and shown.is_on_record(db, user) }
  }

  rows.map(((id, request)) => card(db, user, id, request))
}

fn card(db: State, user: User, id: Str, request: Request) -> RequestCard {
  proved require db.requests.row(id) == request
  claim if succeeds { result.id == id and result.is_on_record(db, user) }

  (_, asked) = access.visible_claim(db, user, request.claim_id)
  RequestCard {
    id,
    checker_id: request.checker_id,
    about: claims.card(db, user, request.claim_id),
    expert: expert_cards.card(db, request.expert_id),
    note: request.note,
    asked_at: request.asked_at,
    standing: comparing.standing(db, asked.consulted, request.expert_id),
    is_second_source: requests.obstacle(db, asked.consulted, request.expert_id) is none,
    decision: request.decision.map(decision => ShownDecision {
      answer: decision.answer,
      editor: account.name_of(db, decision.editor_id),
      note: decision.note,
      decided_at: decision.decided_at,
    }),
    contact: none,
  }
}
