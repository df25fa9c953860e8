// Asking for an introduction to an expert, and what can then be done with the request.
import calls
import server/backend { Tx, User }
import server/members { Members }
import ./access
import ./account
import ./experts
import ./fact_check_mail
import ./independence { are_apart }
import ./records { Answer, Decision, Note, Person, Request }
import ./request_rules { max_waiting_requests }
import ./roles { Role }
import ./state { State }

spec fn may_ask(db: State, user: User, claim_id: Str, expert_id: Str) -> Bool {
  asked = access.saved_claim(db, claim_id) else return false
  is_repeat = any id: Text {
    db.requests.row(id) is some(earlier)
      and earlier.claim_id == claim_id
      and earlier.expert_id == expert_id
      and earlier.decision?.answer != :refused
  }

  db.claims.row(claim_id)?.owner == user.id
    and asked.finding is none
    and not is_repeat
    and db.count_waiting_requests(user.id) < max_waiting_requests
    and is_second_source(db, asked.consulted, expert_id)
    and db.experts.row(expert_id) is some(expert)
    and expert.covers(asked.subject)
}

export mutation ask(
  user: User,
  edit db: State,
  edit tx: Tx,
  claim_id: Text,
  expert_id: Text,
  note: Note,
) -> Text {
  claim succeeds == may_ask(old db, user, claim_id, expert_id)
  claim if succeeds {
    db.requests.differs_only_at(old db.requests, result)
      and db.requests.row(result)
        == Request { claim_id, checker_id: user.id, expert_id, note, asked_at: tx.now }
  }

  saved = access.own_open_claim(db, user, claim_id)
  if db.requests.find(it => it.unrefused, (claim_id, expert_id)) is not none {
    fail calls.invalid("You've already asked for that introduction.")
  }

  expert = experts.find(db, expert_id)
  if not expert.covers(saved.subject) {
    fail calls.invalid("{expert.name} isn't listed under {saved.subject}.")
  }

  if obstacle(db, saved.consulted, expert_id) is some(reason) { fail calls.invalid(reason) }

  if db.count_waiting_requests(user.id) >= max_waiting_requests {
    fail calls.invalid(
      "You have {max_waiting_requests} requests waiting. Withdraw one, or wait for an answer."
    )
  }

  id = tx.new_id()
  db.requests.insert(id, Request {
    claim_id,
    checker_id: user.id,
    expert_id,
    note,
    asked_at: tx.now,
  })

  fact_check_mail.tell_editors(edit tx, :asked, id)
  id
}

export mutation withdraw(user: User, edit db: State, id: Text) {
  check_is_waiting(db, access.own_request(db, user, id))
  db.requests.remove(id)
}

spec fn may_decide(
  db: State,
  accounts: Members,
  user: User,
  id: Str,
  answer: Answer,
  note: Str,
) -> Bool {
  request = db.requests.row(id) else return false
  user.role >= Role.editor.rank() and request.decision is none and match answer {
    :granted => access.saved_claim(db, request.claim_id) is some(asked)
      and is_second_source(db, asked.consulted, request.expert_id)
      and accounts.get(request.checker_id)?.disabled != true
    :refused => not note.is_blank()
  }
}

// An id is enough to say what the editor saw, since a request and its claim's question can't
// change.
export mutation decide(
  user: User,
  edit db: State,
  edit tx: Tx,
  id: Text,
  answer: Answer,
  note: Note,
) {
  claim succeeds == may_decide(old db, old tx.members, user, id, answer, note)
  claim if succeeds {
    db.requests.differs_only_at(old db.requests, id)
      and db.requests.row(id)?.decision?.answer == answer
  }

  access.check_is_editor(user)
  request = access.visible_request(db, user, id)
  check_is_waiting(db, request)
  match answer {
    :granted => {
      if tx.members.get(request.checker_id)?.disabled == true {
        checker = account.name_of(db, request.checker_id)
        fail calls.invalid("{checker}'s account is disabled, so this request can't be granted.")
      }

      (_, saved) = access.visible_claim(db, user, request.claim_id)
      if obstacle(db, saved.consulted, request.expert_id) is some(reason) {
        fail calls.invalid(reason)
      }
    }
    :refused => if note.is_blank() { fail calls.invalid("Tell the checker why.", field: "note") }
  }

  decision = Decision { answer, editor_id: user.id, note, decided_at: tx.now }
  db.requests.put(id, Request { ..request, decision })
  fact_check_mail.tell_checker(edit tx, :decided, id, request.checker_id)
}

pub spec fn is_second_source(db: State, consulted: Person, expert_id: Str) -> Bool {
  db.experts.row(expert_id)?.is_willing == true and are_apart(db, consulted, expert_id)
}

// Returns why this expert can't be introduced as a second source, or none if they can.
pub fn obstacle(db: State, consulted: Person, expert_id: Str) -> Text? {
  claim (succeeds and result is none) == is_second_source(db, consulted, expert_id)

  (first_name, second) = (experts.name_of(db, consulted), experts.find(db, expert_id))
  if not second.is_willing { return "{second.name} isn't taking requests now." }
  verdict = independence.verdict_on(db, consulted, expert_id) else fail experts.not_listed()
  match verdict {
    :independent => none
    :connected(..) => "{second.name} shares a source with {first_name}, so isn't independent."
    :namesake => "{second.name} has the first source's name, so may be the same person."
    :untraced if consulted is :unlisted(person) and not person.is_traced() =>
      "This claim takes no requests until an editor has traced {first_name}."
    :untraced => "There's no telling whether {second.name} is independent of {first_name} until both have recorded sources."
  }
}

fn check_is_waiting(db: State, request: Request) {
  decision = request.decision else return
  editor = account.name_of(db, decision.editor_id)
  fail calls.invalid("{editor} has already {decision.answer.name} that request.")
}
