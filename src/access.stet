// Who may see and do what. Queries and mutations don't test the user themselves. Everyone who is
// signed in may read the experts and the sources, and any other row comes from these functions.
import calls
import server/backend { User }
import server/members { Member, Members }
import server/private_rows
import ./records { Claim, Contact, Request }
import ./roles { Role }
import ./state { State }

pub fn is_editor(user: User) -> Bool { user.role >= Role.editor.rank() }
pub fn is_admin(user: User) -> Bool { user.role >= Role.admin.rank() }

pub fn check_is_editor(user: User) {
  if not is_editor(user) { fail calls.forbidden("Only an editor can do that.") }
}

// A member's `name` is their email address, so a checker gets none.
pub fn visible_members(all: Members, user: User) -> List<Member> {
  if is_editor(user) { all.list().items } else { [] }
}

// ## Contact details

// A checker sees these only after their own request is granted, and while the expert stays willing.
// A grant that they gave themselves, while they were an editor, doesn't count.
pub spec fn may_contact(db: State, user: User, expert_id: Str) -> Bool {
  was_granted = any id: Text {
    db.requests.row(id) is some(request)
      and request.checker_id == user.id
      and request.expert_id == expert_id
      and request.decision?.answer == :granted
      and request.decision?.editor_id != user.id
  }

  user.role >= Role.editor.rank() or (was_granted and db.experts.row(expert_id)?.is_willing == true)
}

// The details that are saved under this expert's id, and as this expert's own.
pub spec fn saved_contact(db: State, expert_id: Str) -> Contact? {
  stored = try db.contacts.row(expert_id)
  stored.read(private_rows.read_as(expert_id))
}

pub fn contact(db: State, user: User, expert_id: Str) -> Contact? {
  claim if may_contact(db, user, expert_id) {
    result == saved_contact(db, expert_id)
  } else {
    result is none
  }

  if not is_editor(user) and not is_introduced(db, user, expert_id) { return none }
  stored = try db.contacts.get(expert_id)
  copy try stored.read(private_rows.read_as(expert_id))
}

fn is_introduced(db: State, user: User, expert_id: Str) -> Bool {
  asked = db.requests.all_with_key(it => it.expert, expert_id).values()
  db.experts.get(expert_id)?.is_willing == true and asked.any(request => {
    request.checker_id == user.id
      and request.is_granted()
      and request.decision?.editor_id != user.id
  })
}

// ## Claims

pub fn own_claim_ids(db: State, user: User) -> List<Text> {
  db.claims.all_with_key(it => it.checker, user.id).keys()
}

// The claims that are waiting to be traced. An editor gets everyone's, and a checker their own.
pub fn claim_ids_awaiting_tracing(db: State, user: User) -> List<Text> {
  if is_editor(user) { return db.claims.all_by(it => it.awaiting_tracing).keys() }
  db.claims.all_with_key(it => it.awaiting_tracing, user.id).keys()
}

// The claims whose unlisted person relies on this source. Only an editor gets any.
pub fn claim_ids_holding(db: State, user: User, source_id: Str) -> List<Text> {
  if not is_editor(user) { return [] }
  db.claims.all_with_key(it => it.relies_on, source_id).keys()
}

pub spec fn may_read_claim(db: State, user: User, id: Str) -> Bool {
  db.claims.row(id) is some(row) and (row.owner == user.id or user.role >= Role.editor.rank())
}

pub spec fn saved_claim(db: State, id: Str) -> Claim? {
  stored = try db.claims.row(id)
  stored.read(private_rows.read_as(stored.owner))
}

// Returns a claim after its checker's id. To any other checker, it seems not to exist.
pub fn visible_claim(db: State, user: User, id: Str) -> (Text, Claim) {
  claim succeeds == may_read_claim(db, user, id)
  claim if succeeds {
    db.claims.row(id)?.owner == result.0 and saved_claim(db, id) == result.1
  }

  if db.claims.get(id) is some(stored) {
    reader = private_rows.read_as(if is_editor(user) { stored.owner } else { user.id })
    if stored.read(reader) is some(saved) { return (stored.owner, saved) }
  }

  fail calls.not_found("There's no such claim.")
}

// Mail has no signed-in user, so this goes by the recipient's account.
pub fn claim_for_mail(db: State, member: Member, id: Str) -> (Text, Claim)? {
  claim if result is some((checker_id, saved)) {
    db.claims.row(id)?.owner == checker_id
      and saved_claim(db, id) == saved
      and not member.disabled
      and (checker_id == member.id or member.role >= Role.editor.rank())
  }

  stored = try db.claims.get(id)
  if member.disabled { return none }
  reader =
    private_rows.read_as(if member.role >= Role.editor.rank() { stored.owner } else { member.id })
  (stored.owner, try stored.read(reader))
}

pub fn own_claim(db: State, user: User, id: Str) -> Claim {
  (checker_id, saved) = visible_claim(db, user, id)
  if checker_id != user.id {
    fail calls.forbidden("Only the claim's own checker can do that.")
  }

  saved
}

pub fn own_open_claim(db: State, user: User, id: Str) -> Claim {
  saved = own_claim(db, user, id)
  if saved.finding is not none { fail calls.invalid("This claim is closed. Reopen it first.") }
  saved
}

// ## Requests

pub spec fn may_read_request(user: User, request: Request) -> Bool {
  request.checker_id == user.id or user.role >= Role.editor.rank()
}

// Mail has no signed-in user, so this goes by the recipient's account.
pub fn may_be_told(member: Member, request: Request) -> Bool {
  not member.disabled and (request.checker_id == member.id or member.role >= Role.editor.rank())
}

// An editor gets everyone's, and a checker their own. They're oldest first, each after its id.
pub fn visible_requests(db: State, user: User) -> List<(Text, Request)> {
  claim every row in result {
    db.requests.row(row.0) == row.1 and may_read_request(user, row.1)
  }

  claim every id: Text {
    if db.requests.row(id) is some(request) and may_read_request(user, request) {
      result.has((id, request))
    }
  }

  if is_editor(user) { return db.requests.all().to_list() }
  db.requests.all_with_key(it => it.checker, user.id).to_list()
}

pub fn requests_for_claim(db: State, user: User, claim_id: Str) -> List<(Text, Request)> {
  claim succeeds == may_read_claim(db, user, claim_id)
  claim if succeeds {
    every row in result {
      db.requests.row(row.0) == row.1 and row.1.claim_id == claim_id
    }
  }

  claim if succeeds {
    every id: Text {
      if db.requests.row(id) is some(request) and request.claim_id == claim_id {
        result.has((id, request))
      }
    }
  }

  _ = visible_claim(db, user, claim_id)
  db.requests.all_with_key(it => it.claim_id, claim_id).to_list()
}

// To any other checker, a request seems not to exist.
pub fn visible_request(db: State, user: User, id: Str) -> Request {
  if db.requests.get(id) is some(request) and (request.checker_id == user.id or is_editor(user)) {
    return request
  }

  fail calls.not_found("That request has been withdrawn.")
}

pub fn own_request(db: State, user: User, id: Str) -> Request {
  request = visible_request(db, user, id)
  if request.checker_id != user.id { fail calls.forbidden("That isn't your request.") }
  request
}
