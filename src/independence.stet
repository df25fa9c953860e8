// Decides whether two experts are independent. No other code does.
import ./records { Expert }
import ./state { Sources, State }
import ./tracing { Trail, chain_stays_in_trail, chain_to, is_chain, reaches, trace }

// `untraced` means that one of the two has no recorded sources, so there's no telling. If they're
// connected, each chain leads from one expert's own sources to the nearest one that they share.
pub type Verdict = independent | untraced | connected(first: List<Text>, second: List<Text>)

// Whether an expert relies on a source, at any depth.
pub spec fn traces_to(db: State, expert_id: Str, source_id: Text) -> Bool {
  db.experts.row(expert_id) is some(expert) and reaches(db.sources, expert.relies_on, source_id)
}

pub spec fn is_traced(db: State, expert_id: Str) -> Bool {
  db.experts.row(expert_id) is some(expert) and expert.relies_on.size > 0
}

// What "independent" has to mean. It's defined by the records alone, and calls none of the code.
pub spec fn are_apart(db: State, first_id: Str, second_id: Str) -> Bool {
  is_traced(db, first_id)
    and is_traced(db, second_id)
    and not any id: Text { traces_to(db, first_id, id) and traces_to(db, second_id, id) }
}

// Whether two chains, one from each expert's own sources, end at the same source.
spec fn meet(sources: Sources, first: [Text], second: [Text], one: [Text], other: [Text]) -> Bool {
  is_chain(sources, first, one) and is_chain(sources, second, other) and one.last() == other.last()
}

// `first` and `second` are the sources that each expert relies on directly.
pub fn judge(sources: Sources, first: [Text], second: [Text]) -> Verdict {
  claim terminates
  claim (result is :untraced) == (first.is_empty() or second.is_empty())
  claim (result is :connected(..))
    == any id: Text { reaches(sources, first, id) and reaches(sources, second, id) }
  claim if result is :connected(one, other) { meet(sources, first, second, one, other) }

  if first.is_empty() or second.is_empty() { return :untraced }
  (first_trail, second_trail) = (trace(sources, first), trace(sources, second))
  shared = nearest_shared(first_trail, second_trail) else return :independent
  :connected(
    chain_to(sources, first, first_trail, shared),
    chain_to(sources, second, second_trail, shared),
  )
}

pub fn are_independent(db: State, first_id: Str, second_id: Str) -> Bool {
  claim result == are_apart(db, first_id, second_id)

  first = db.experts.get(first_id) else return false
  second = db.experts.get(second_id) else return false
  judge(db.sources, first.relies_on, second.relies_on) is :independent
}

fn nearest_shared(first: Trail, second: Trail) -> Text? {
  claim if result is some(id) {
    first.has(id) and second.has(id)
  } else {
    every id, _ in first { not second.has(id) }
  }

  var nearest: Text? = none, least_depth = 0
  for id, step in first {
    depth = step.depth + (second.get(id) else continue).depth
    if nearest is none or depth < least_depth { (nearest, least_depth) = (id, depth) }
  }

  nearest
}

// Two experts are never called independent if their sources meet, by any chains at all.
pub proof fn sources_that_meet_are_found(
  db: State,
  first_id: Text,
  second_id: Text,
  first: Expert,
  second: Expert,
  one: [Text],
  other: [Text],
) {
  require db.experts.row(first_id) == first and db.experts.row(second_id) == second
  require meet(db.sources, first.relies_on, second.relies_on, one, other)
  claim if judge(db.sources, first.relies_on, second.relies_on) returns verdict {
    verdict is :connected(..)
  }

  claim if are_independent(db, first_id, second_id) returns answer { not answer }

  // Each chain ends in its own trail, so the two trails have a source in common.
  chain_stays_in_trail(db.sources, first.relies_on, trace(db.sources, first.relies_on), one)
  chain_stays_in_trail(db.sources, second.relies_on, trace(db.sources, second.relies_on), other)
}
