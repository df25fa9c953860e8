// What the server saves, and the rules that it follows. Rows are held in memory, and each change is
// synced to a log on disk before the reply is sent.
import server/members
import server/private_rows { Private }
import server/saved_state
import server/store
import ../share/spelling { spelling_key }
import ./access
import ./claim_rules { unlisted_links }
import ./records { Claim, Contact, Expert, Request, Source, UserName }
import ./request_rules
import ./roles { Role }

pub data SourceIndexes { name: store.Index<Text>, relies_on: store.Index<Text> }

pub SourceIndexes is store.Indexes<Text, Source> {
  fn add_keys(edit self, _id: Text, source: Source) {
    claim every id: Text {
      @relies_on.has(id) == ((old @relies_on).has(id) or source.relies_on.has(id))
    }

    // A source that was entered twice would hide the connections that pass through it. Older data
    // may have several whose names have no words to compare.
    key = spelling_key(source.name)
    if not key.is_empty() { @name.add_unique(key) }
    for id in source.relies_on { @relies_on.add(id) }
  }
}

pub type Sources = store.Table<Text, Source, store.InMemory, SourceIndexes>

pub data ExpertIndexes { name: store.Index<Text>, relies_on: store.Index<Text> }

pub ExpertIndexes is store.Indexes<Text, Expert> {
  fn add_keys(edit self, _id: Text, expert: Expert) {
    claim every id: Text {
      @relies_on.has(id) == ((old @relies_on).has(id) or expert.relies_on.has(id))
    }

    claim every key: Text {
      @name.has(key) == ((old @name).has(key) or key == spelling_key(expert.name))
    }

    @name.add(spelling_key(expert.name))
    for id in expert.relies_on { @relies_on.add(id) }
  }
}

pub data ClaimIndexes {
  checker: store.Index<Text>,
  consulted: store.Index<Text>,
  relies_on: store.Index<Text>,         // an unlisted first source's own sources
  awaiting_tracing: store.Index<Text>,  // by checker
}

pub ClaimIndexes is store.Indexes<Text, Private<Claim>> {
  fn add_keys(edit self, _id: Text, stored: Private<Claim>) {
    spec first = stored.read(private_rows.read_as(stored.owner))?.consulted
    claim every id: Text {
      @consulted.has(id) == ((old @consulted).has(id) or first == :listed(id))
    }

    claim every id: Text {
      @relies_on.has(id)
        == ((old @relies_on).has(id)
          or (first is some(:unlisted(person)) and person.relies_on.has(id)))
    }

    @checker.add(stored.owner)
    saved = stored.read_for_index(@consulted)
    if saved.awaits_tracing() { @awaiting_tracing.add(stored.owner) }
    match saved.consulted {
      :listed(id) => @consulted.add(id)
      :unlisted(person) => for id in person.relies_on { @relies_on.add(id) }
    }
  }
}

pub data RequestIndexes {
  claim_id: store.Index<Text>,
  checker: store.Index<Text>,
  expert: store.Index<Text>,
  unrefused: store.Index<(Text, Text)>,
  waiting: store.Index<Text>,  // by checker
}

pub RequestIndexes is store.Indexes<Text, Request> {
  fn add_keys(edit self, _id: Text, request: Request) {
    @claim_id.add(request.claim_id)
    @checker.add(request.checker_id)
    @expert.add(request.expert_id)
    if request.decision is none { @waiting.add(request.checker_id) }

    // A checker can only ask for the same introduction again after a refusal.
    if request.decision?.answer != :refused {
      @unrefused.add_unique((request.claim_id, request.expert_id))
    }
  }
}

pub type State {
  // By user id. Show these to others, and not email addresses.
  pub names: store.Table<Text, UserName> = store.Table(),
  pub sources: Sources = store.Table(),
  pub experts: store.Table<Text, Expert, store.InMemory, ExpertIndexes> = store.Table(),

  // Each row's key and its owner are both the expert's id.
  pub contacts: store.Table<Text, Private<Contact>> = store.Table(),

  // A claim gives away an unpublished story. Its owner is the checker who entered it.
  pub claims: store.Table<Text, Private<Claim>, store.InMemory, ClaimIndexes> = store.Table(),
  pub requests: store.Table<Text, Request, store.InMemory, RequestIndexes> = store.Table(),
}

pub State is store.Tables

// The rules and the mutations both call the next five, so only their claims would notice a
// mistake.
pub fn State.count_relying_on(self, source_id: Str) -> Int {
  claim (result > 0) == any id: Text {
    (@sources.row(id) is some(source) and source.relies_on.has(source_id))
      or (@experts.row(id) is some(expert) and expert.relies_on.has(source_id))
  }

  @sources.count_by(it => it.relies_on, source_id)
    + @experts.count_by(it => it.relies_on, source_id)
}

// This is apart from the count above, which every checker is shown.
pub fn State.is_held_by_a_claim(self, source_id: Str) -> Bool {
  claim result == any id: Text {
    access.saved_claim(self, id)?.consulted is some(:unlisted(person))
      and person.relies_on.has(source_id)
  }

  @claims.count_by(it => it.relies_on, source_id) > 0
}

pub fn State.count_mentions_of(self, expert_id: Str) -> Int {
  claim (result > 0) == any id: Text {
    access.saved_claim(self, id)?.consulted == :listed(expert_id)
      or @requests.row(id)?.expert_id == expert_id
  }

  @claims.count_by(it => it.consulted, expert_id) + @requests.count_by(it => it.expert, expert_id)
}

pub fn State.has_requests(self, claim_id: Str) -> Bool {
  claim result == any id: Text { @requests.row(id)?.claim_id == claim_id }

  @requests.count_by(it => it.claim_id, claim_id) > 0
}

// The experts who have this name, each after their id.
pub fn State.experts_named(self, name: Str) -> List<(Text, Expert)> {
  claim every row in result { @experts.row(row.0) == row.1 and row.1.is_named(name) }
  claim every id: Text {
    if @experts.row(id) is some(expert) and expert.is_named(name) { result.has((id, expert)) }
  }

  @experts.all_with_key(it => it.name, spelling_key(name)).to_list()
}

pub fn State.count_waiting_requests(self, checker_id: Str) -> Int {
  @requests.count_by(it => it.waiting, checker_id)
}

pub fn State.count_awaiting_tracing(self, checker_id: Str) -> Int {
  @claims.count_by(it => it.awaiting_tracing, checker_id)
}

fn State.has_sources(self, ids: [Text]) -> Bool { ids.all(id => @sources.has(id)) }

fn State.has_matching_contact(self, id: Str) -> Bool {
  if @experts.has(id) { @contacts.get(id)?.owner == id } else { not @contacts.has(id) }
}

pub const database = saved_state.Database<State>.new()

// Users sign in with an email address that they've shown is theirs. Their session is in a cookie.
pub const store_options: saved_state.Options = saved_state.Options {
  members: members.Options {
    token_transport: :cookie,
    names: :confirmed_emails,
    // So that an admin who leaves can be removed by another. Any admin can then demote or disable
    // the rest.
    top_role: Role.admin.rank(),
  },
}

pub State is saved_state.Stored {
  keeps_members = true
  keeps_jobs = true
  staff_role = Role.editor.rank()  // The lowest rank for an export that takes `Staff`.

  // This runs after every change, whichever mutation, job or sign-up made it. If a rule is broken,
  // nothing is saved.
  fn rules(before: State, after: State, edit tx: saved_state.Tx) {
    // A new table won't compile until it's listed here. Give it a rule, or write `name: _`.
    State { names, sources, experts, contacts, claims: _, requests: _ } = after

    is_editor = tx.role >= Role.editor.rank()

    only_own_name = names.all_changes(before.names, (member_id, _, _) => member_id == tx.user_id)
    kept_names =
      tx.keeps_rule("only an editor can set someone else's name", only_own_name or is_editor)
    proved require kept_names

    is_list_unchanged = sources.all_changes(before.sources, (_, _, _) => false)
      and experts.all_changes(before.experts, (_, _, _) => false)
      and contacts.all_changes(before.contacts, (_, _, _) => false)
    kept_list = tx.keeps_rule("only an editor changes the list", is_editor or is_list_unchanged)
    proved require kept_list

    // Older data may have such pairs, so this is neither an invariant nor a unique index.
    no_new_twins = experts.all_changes(before.experts, (id, was, now) => {
      Expert { name, position, .. } = now else return true
      (was is some(earlier) and earlier.is_listed_as(name, position))
        or after.experts_named(name)
          .all(((other_id, other)) => other_id == id or not other.is_listed_as(name, position))
    })

    kept_people = tx.keeps_rule("no expert is given the name and position of another", no_new_twins)
    proved require kept_people

    kept_claims = tx.keeps_rule(
      "only its checker changes a claim, apart from an editor's answer",
      claim_rules.only_checker_edits(before, after, tx.user_id, is_editor),
    )
    proved require kept_claims

    kept_answers = tx.keeps_rule(
      "only an editor answers for an unlisted person, in their own name and as that person stands",
      claim_rules.only_editor_answers(before, after, tx.user_id, is_editor),
    )
    proved require kept_answers

    kept_requests = tx.keeps_rule(
      "only a claim's checker makes or withdraws a request for it",
      request_rules.only_checker_asks(before, after, tx.user_id),
    )
    proved require kept_requests

    kept_deciders = tx.keeps_rule(
      "only an editor decides a request, in their own name",
      request_rules.only_editor_decides(before, after, tx.user_id, is_editor),
    )
    proved require kept_deciders

    kept_decisions = tx.keeps_rule(
      "a decision is never changed or erased",
      request_rules.decisions_are_final(before, after),
    )
    proved require kept_decisions

    kept_independence = tx.keeps_rule(
      "only a willing, independent expert is asked for or introduced",
      request_rules.only_second_sources(before, after),
    )
    proved require kept_independence

    kept_accounts = tx.keeps_rule(
      "no request is granted while its checker's account is disabled",
      request_rules.no_grants_to_disabled(before, after, tx.members),
    )
    proved require kept_accounts

    kept_questions = tx.keeps_rule(
      "a claim's question doesn't change while it has requests",
      request_rules.questions_are_fixed(before, after),
    )
    proved require kept_questions

    kept_request_queue = tx.keeps_rule(
      "no request takes its checker past the limit on waiting ones",
      request_rules.request_queue_is_limited(before, after),
    )
    proved require kept_request_queue

    kept_tracing_queue = tx.keeps_rule(
      "no claim takes its checker past the limit on those waiting to be traced",
      claim_rules.tracing_queue_is_limited(before, after),
    )
    proved require kept_tracing_queue
  }

  // These are also tested on the rows that a new release starts with.
  fn invariants(before: State, after: State, edit checks: saved_state.Checks) {
    State { sources, experts, contacts, claims, .. } = after

    links_exist = sources.all_new_values(
      before.sources,
      it => it.relies_on,
      ids => after.has_sources(ids),
    )
      and experts.all_new_values(before.experts, it => it.relies_on, ids => after.has_sources(ids))
      and claims.all_new_values(before.claims, unlisted_links, ids => after.has_sources(ids))
    kept_links = checks.keeps_rule("nothing relies on a source that isn't listed", links_exist)
    proved require kept_links

    only_unused_go = sources.all_changes(before.sources, (id, _, _) => {
      sources.has(id) or (after.count_relying_on(id) == 0 and not after.is_held_by_a_claim(id))
    })

    kept_sources = checks.keeps_rule("a source that's relied on isn't removed", only_unused_go)
    proved require kept_sources

    mentioned_stay = experts.all_changes(before.experts, (id, _, _) => {
      experts.has(id) or after.count_mentions_of(id) == 0
    })

    kept_experts =
      checks.keeps_rule("an expert who is part of a fact-check isn't removed", mentioned_stay)
    proved require kept_experts

    // Otherwise a grant might show nothing, or details might outlive their expert.
    contacts_match = experts.all_changes(
      before.experts,
      (id, _, _) => after.has_matching_contact(id),
    ) and contacts.all_changes(before.contacts, (id, _, _) => after.has_matching_contact(id))
    kept_contacts = checks.keeps_rule("just the experts have contact details", contacts_match)
    proved require kept_contacts
  }
}
