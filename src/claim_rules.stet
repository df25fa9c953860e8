// The rules about claims. `State.rules` or `State.invariants` applies each one to every change.
import server/private_rows { Private }
import ./records { Claim, Review, Unlisted }
import ./state { State }

pub fn only_checker_edits(before: State, after: State, user_id: Str, is_editor: Bool) -> Bool {
  after.claims.all_changes(before.claims, (_, was, now) => {
    is_own = (was is none or was?.owner == user_id) and (now is none or now?.owner == user_id)
    is_own or (is_editor and answer_in(was, now)?.editor_id == user_id)
  })
}

// So an answer never outlasts a change that anyone else makes to its person.
pub fn only_editor_answers(before: State, after: State, user_id: Str, is_editor: Bool) -> Bool {
  after.claims.all_changes(before.claims, (_, was, now) => {
    later = opened(now) else return true
    later.unlisted()?.review is none
      or opened(was)?.consulted == later.consulted
      or (is_editor and answer_in(was, now)?.editor_id == user_id)
  })
}

// The answer that a change gives, if all else that it changes is the person's sources and revision.
pub fn answer_in(was: Private<Claim>?, now: Private<Claim>?) -> Review? {
  (earlier, later) = (try opened(was), try opened(now))
  (person, Unlisted { relies_on, revision, review, .. }) =
    (try earlier.unlisted(), try later.unlisted())
  answered = Unlisted { ..person, relies_on, revision, review }
  is_answer = was?.owner == now?.owner
    and later == Claim { ..earlier, consulted: :unlisted(answered) }
  if is_answer { review } else { none }
}

// This is apart from the limit on requests, so a checker can have as many of each.
pub const max_awaiting_tracing = 100

pub fn tracing_queue_is_limited(before: State, after: State) -> Bool {
  after.claims.all_changes(before.claims, (_, was, now) => {
    stored = now else return true
    joins_queue = opened(now)?.awaits_tracing() == true and opened(was)?.awaits_tracing() != true
    not joins_queue or after.count_awaiting_tracing(stored.owner) <= max_awaiting_tracing
  })
}

pub fn unlisted_links(stored: Private<Claim>) -> List<Text> {
  opened(stored)?.unlisted()?.relies_on else []
}

pub fn opened(stored: Private<Claim>?) -> Claim? {
  row = try stored
  copy try row.read(private_rows.read_as(row.owner))
}
