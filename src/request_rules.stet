// The rules about requests for an introduction. `State.rules` applies each one to every change.
import server/members { Members }
import ./claim_rules { answer_in, opened }
import ./independence { are_independent }
import ./records { Request }
import ./state { State }

// All that anyone else may change in a request is its decision.
pub fn only_checker_asks(before: State, after: State, user_id: Str) -> Bool {
  after.requests.all_changes(before.requests, (_, was, now) => match (was, now) {
    (none, some(added)) =>
      added.checker_id == user_id and after.claims.get(added.claim_id)?.owner == user_id
    (some(removed), none) => removed.checker_id == user_id
    (some(earlier), some(later)) => later == Request { ..earlier, decision: later.decision }
    (none, none) => true
  })
}

pub fn only_editor_decides(before: State, after: State, user_id: Str, is_editor: Bool) -> Bool {
  after.requests.all_new_values(
    before.requests,
    request => request.decision,
    decision => decision is none or (is_editor and decision?.editor_id == user_id),
  )
}

pub fn decisions_are_final(before: State, after: State) -> Bool {
  after.requests.all_old_rows(before.requests, request => request.decision is none)
}

// This is about the moments of asking and granting. An editor can still record a link afterward.
pub fn only_second_sources(before: State, after: State) -> Bool {
  after.requests.all_changes(before.requests, (_, _, now) => {
    request = now else return true
    if request.decision?.answer == :refused { return true }
    asked_about = opened(after.claims.get(request.claim_id)) else return false
    after.experts.get(request.expert_id)?.is_willing == true
      and are_independent(after, asked_about.consulted, request.expert_id)
  })
}

// This is about the moment of granting. A grant stands if its checker is disabled afterward.
pub fn no_grants_to_disabled(before: State, after: State, accounts: Members) -> Bool {
  after.requests.all_changes(before.requests, (_, _, now) => {
    request = now else return true
    not request.is_granted() or accounts.get(request.checker_id)?.disabled != true
  })
}

// An editor can still correct an unlisted person's sources, as they can a listed expert's.
pub fn questions_are_fixed(before: State, after: State) -> Bool {
  after.claims.all_changes(before.claims, (id, was, now) => {
    was is none
      or not after.has_requests(id)
      or answer_in(was, now)?.ruling == :traced
      or (opened(was) is some(earlier)
        and opened(now) is some(later)
        and later.asks_the_same_as(earlier))
  })
}

// This is far more than a checker needs, and few enough for an editor to clear by hand.
pub const max_waiting_requests = 100

// A checker who was over the limit before there was one can still be answered, and can withdraw.
pub fn request_queue_is_limited(before: State, after: State) -> Bool {
  after.requests.all_changes(before.requests, (_, was, now) => match (was, now) {
    (none, some(added)) => after.count_waiting_requests(added.checker_id) <= max_waiting_requests
    else => true
  })
}
