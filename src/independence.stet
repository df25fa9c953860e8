// Decides whether an expert is independent of a first source. No other code does.
import ./records { Expert, Person, Unlisted }
import ./state { Sources, State }
import ./trails { Trail, chain_stays_in_trail, chain_to, is_chain, reaches, trail_from }

// `untraced` means that there's no telling, since one of the two has no recorded sources, or no
// editor has confirmed them. A `namesake` has an unlisted person's name, so may be that person. If
// they're connected, each chain leads from one's own sources to the nearest one that they share.
pub type Verdict =
  | independent
  | untraced
  | namesake
  | connected(first: List<Text>, second: List<Text>)

// The sources that someone relies on directly.
pub spec fn own_sources(db: State, person: Person) -> [Text] {
  match person {
    :listed(id) => if db.experts.row(id) is some(expert) { expert.relies_on } else { [] }
    :unlisted(unlisted) => unlisted.relies_on
  }
}

// Whether someone relies on a source, at any depth.
pub spec fn draws_on(db: State, person: Person, source_id: Text) -> Bool {
  reaches(db.sources, own_sources(db, person), source_id)
}

pub spec fn is_traced(db: State, person: Person) -> Bool {
  own_sources(db, person).size > 0
    and if person is :unlisted(unlisted) { unlisted.review?.ruling == :traced }
}

pub spec fn share_a_source(db: State, first: Person, second_id: Str) -> Bool {
  any id: Text {
    draws_on(db, first, id) and draws_on(db, :listed(second_id), id)
  }
}

// Listed namesakes don't count, since an editor has confirmed that those are different people.
pub spec fn may_be_the_same(db: State, first: Person, second_id: Str) -> Bool {
  first is :unlisted(unlisted)
    and db.experts.row(second_id) is some(expert)
    and expert.is_named(unlisted.name)
}

// What "independent" has to mean. It's defined by the records alone, and calls none of the code
// apart from the rule for which names match.
pub spec fn are_apart(db: State, first: Person, second_id: Str) -> Bool {
  is_traced(db, first)
    and is_traced(db, :listed(second_id))
    and not share_a_source(db, first, second_id)
    and not may_be_the_same(db, first, second_id)
}

pub spec fn is_on_record(db: State, person: Person) -> Bool {
  if person is :listed(id) { db.experts.row(id) is not none }
}

// Whether two chains, one from each expert's own sources, end at the same source.
spec fn meet(sources: Sources, first: [Text], second: [Text], one: [Text], other: [Text]) -> Bool {
  is_chain(sources, first, one) and is_chain(sources, second, other) and one.last() == other.last()
}

// `first` and `second` are the sources that each expert relies on directly.
pub fn judge(sources: Sources, first: [Text], second: [Text]) -> Verdict {
  claim terminates
  claim result is not :namesake
  claim (result is :untraced) == (first.is_empty() or second.is_empty())
  claim (result is :connected(..))
    == any id: Text { reaches(sources, first, id) and reaches(sources, second, id) }
  claim if result is :connected(one, other) { meet(sources, first, second, one, other) }

  if first.is_empty() or second.is_empty() { return :untraced }
  (first_trail, second_trail) = (trail_from(sources, first), trail_from(sources, second))
  shared = nearest_shared(first_trail, second_trail) else return :independent
  :connected(
    chain_to(sources, first, first_trail, shared),
    chain_to(sources, second, second_trail, shared),
  )
}

// Returns none if an expert isn't on the list.
pub fn verdict_on(db: State, first: Person, second_id: Str) -> Verdict? {
  claim (result is not none) == (is_on_record(db, first) and db.experts.row(second_id) is not none)
  claim (result is some(:independent)) == are_apart(db, first, second_id)
  claim (result is some(:namesake)) == may_be_the_same(db, first, second_id)
  claim if result is some(:untraced) { not share_a_source(db, first, second_id) }
  claim if result is some(:connected(one, other)) {
    meet(db.sources, own_sources(db, first), own_sources(db, :listed(second_id)), one, other)
  }

  second = try db.experts.get(second_id)
  match first {
    :listed(id) => judge(db.sources, (try db.experts.get(id)).relies_on, second.relies_on)
    :unlisted(person) => judge_unlisted(db.sources, person, second)
  }
}

fn judge_unlisted(sources: Sources, first: Unlisted, second: Expert) -> Verdict {
  if second.is_named(first.name) { return :namesake }

  // A checker's word is enough to set someone aside, but not to clear them.
  verdict = judge(sources, first.relies_on, second.relies_on)
  if verdict is :independent and not first.is_traced() { :untraced } else { verdict }
}

pub fn are_independent(db: State, first: Person, second_id: Str) -> Bool {
  claim result == are_apart(db, first, second_id)

  verdict_on(db, first, second_id) is some(:independent)
}

fn nearest_shared(first: Trail, second: Trail) -> Text? {
  claim if result is some(id) {
    first.has(id) and second.has(id)
  } else {
    every id, _ in first { not second.has(id) }
  }

  var nearest: Text? = none, least_depth = 0
  for id, step in first {
    depth = step.depth + (second.get(id) else continue).depth
    if nearest is none or depth < least_depth { (nearest, least_depth) = (id, depth) }
  }

  nearest
}

// Two experts are never called independent if their sources meet, by any chains at all.
pub proof fn sources_that_meet_are_found(
  db: State,
  first_id: Text,
  second_id: Text,
  first: Expert,
  second: Expert,
  one: [Text],
  other: [Text],
) {
  require db.experts.row(first_id) == first and db.experts.row(second_id) == second
  require meet(db.sources, first.relies_on, second.relies_on, one, other)
  claim if judge(db.sources, first.relies_on, second.relies_on) returns verdict {
    verdict is :connected(..)
  }

  claim if are_independent(db, :listed(first_id), second_id) returns answer { not answer }

  // Each chain ends in its own trail, so the two trails have a source in common.
  chain_stays_in_trail(db.sources, first.relies_on, trail_from(db.sources, first.relies_on), one)
  chain_stays_in_trail(
    db.sources,
    second.relies_on,
    trail_from(db.sources, second.relies_on),
    other,
  )
}

// Nobody is called independent of an unlisted person whom no editor has traced, whose name they
// have, or whose sources theirs meet by any chains at all.
pub proof fn unlisted_are_not_cleared_lightly(
  db: State,
  first: Unlisted,
  second_id: Text,
  second: Expert,
  one: [Text],
  other: [Text],
) {
  require db.experts.row(second_id) == second
  require first.review?.ruling != :traced
    or second.is_named(first.name)
    or meet(db.sources, first.relies_on, second.relies_on, one, other)
  claim if are_independent(db, :unlisted(first), second_id) returns answer { not answer }

  if meet(db.sources, first.relies_on, second.relies_on, one, other) {
    chain_stays_in_trail(db.sources, first.relies_on, trail_from(db.sources, first.relies_on), one)
    chain_stays_in_trail(
      db.sources,
      second.relies_on,
      trail_from(db.sources, second.relies_on),
      other,
    )
  }
}
