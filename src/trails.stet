// Follows what sources rely on, to any depth. The links may form loops.
import ./state { Sources }

// How a source was first reached. `via` is none for one that the search started from.
pub data Step { via: Text?, depth: Size }

// The sources that were reached, by id, with the nearest first.
pub type Trail = Map<Text, Step>

spec fn relies_on(sources: Sources, id: Text, other_id: Text) -> Bool {
  sources.contents().get(id) is some(source) and source.relies_on.has(other_id)
}

// A chain begins at one of `starts`, and each source in it relies on the next. It may be of any
// length, and may go round a loop any number of times.
pub spec fn is_chain(sources: Sources, starts: [Text], chain: [Text]) -> Bool {
  chain.size > 0
    and starts.has(chain[0])
    and every i in 1..chain.size { relies_on(sources, chain[i - 1], chain[i]) }
}

// Unlike a List, this has no limit on its length.
spec data Chain { ids: [Text] }

pub spec fn reaches(sources: Sources, starts: [Text], id: Text) -> Bool {
  any chain: Chain {
    is_chain(sources, starts, chain.ids) and chain.ids.last() == id
  }
}

spec fn has_links_of(sources: Sources, trail: Trail, id: Text) -> Bool {
  if sources.row(id) is some(source) {
    every next in source.relies_on { trail.has(next) }
  }
}

// No link leads out of the trail.
pub spec fn is_complete(sources: Sources, starts: [Text], trail: Trail) -> Bool {
  (every id in starts { trail.has(id) })
    and every id, _ in trail { has_links_of(sources, trail, id) }
}

// Each of the trail's steps follows a link that's on record.
pub spec fn is_sound(sources: Sources, starts: [Text], trail: Trail) -> Bool {
  every id, step in trail {
    match step.via {
      none => starts.has(id)
      some(via) => relies_on(sources, via, id)
        and trail.get(via) is some(earlier)
        and earlier.depth < step.depth
    }
  }
}

// A breadth-first search. It visits each source once, which is how it gets out of a loop.
pub fn trail_from(sources: Sources, starts: [Text]) -> Trail {
  claim is_complete(sources, starts, result)
  claim is_sound(sources, starts, result)
  claim every id: Text { result.has(id) == reaches(sources, starts, id) } by {
    trail_has_what_is_reached(sources, starts, result, id)
  }

  var trail = Map<Text, Step>()
  for id in starts { trail[id] = Step { via: none, depth: 0 } }

  var queue = trail.keys(), done = 0
  while done < queue.size {
    decreases (count_unreached(relied_on(sources), trail), queue.size - done)
    invariant is_sound(sources, starts, trail)
    invariant every id in starts { trail.has(id) }
    invariant every id: Text { trail.has(id) == queue.has(id) }
    invariant every i in 0..done { has_links_of(sources, trail, queue[i]) }

    spec before = trail
    found = follow_links(sources, edit trail, queue[done])

    // These steps show that the search ends. Each new source leaves fewer to be reached.
    prove every id in found { relied_on(sources).has(id) } by {
      is_relied_on(sources, queue[done], id)
    }

    proof fewer_are_unreached(relied_on(sources), before, trail)
    prove if found.size > 0 {
      relied_on(sources).has(found[0]) and trail.has(found[0]) and not before.has(found[0])
    }

    queue += found
    done += 1
  }

  trail
}

// Adds what a source relies on to the trail, and returns those that are new to it.
fn follow_links(sources: Sources, edit trail: Trail, id: Text) -> List<Text> {
  proved require trail.has(id)
  claim has_links_of(sources, trail, id)
  claim every other: Text {
    trail.has(other) == ((old trail).has(other) or result.has(other))
  }

  claim every other, step in old trail { trail.get(other) == step }
  claim every added in result {
    not (old trail).has(added)
      and relies_on(sources, id, added)
      and trail[added].via == id
      and trail[added].depth > trail[id].depth
  }

  source = sources.get(id) else return []
  step = Step { via: id, depth: trail[id].depth + 1 }
  var found = List<Text>()
  for next in source.relies_on {
    if trail.has(next) { continue }
    trail[next] = step
    found.push(next)
  }

  found
}

// Returns the chain by which the trail reached a source.
pub fn chain_to(sources: Sources, starts: [Text], trail: Trail, id: Str) -> List<Text> {
  proved require is_sound(sources, starts, trail) and trail.has(id)
  claim is_chain(sources, starts, result) and result.last() == id

  var chain: List<Text> = [id]
  while trail.get(chain[0])?.via is some(via) {
    decreases trail[chain[0]].depth

    chain.insert(0, via)
  }

  chain
}

// ## Why a search finds all that's reached, and nothing else

proof fn trail_has_what_is_reached(sources: Sources, starts: [Text], trail: Trail, id: Text) {
  require is_complete(sources, starts, trail) and is_sound(sources, starts, trail)
  claim trail.has(id) == reaches(sources, starts, id)

  // The trail's steps lead back to a start, which makes a chain.
  if trail.has(id) { step_is_reached(sources, starts, trail, id) }

  // No link leads out of the trail, so no chain does.
  prove every chain: Chain {
    if is_chain(sources, starts, chain.ids) and chain.ids.last() == id { trail.has(id) }
  } by {
    chain_stays_in_trail(sources, starts, trail, chain.ids)
  }
}

proof fn step_is_reached(sources: Sources, starts: [Text], trail: Trail, id: Text) {
  require is_sound(sources, starts, trail) and trail.has(id)
  claim reaches(sources, starts, id)
  decreases trail[id].depth

  if trail[id].via is some(via) {
    step_is_reached(sources, starts, trail, via)
    prove every chain: Chain {
      if is_chain(sources, starts, chain.ids) and chain.ids.last() == via {
        reaches(sources, starts, id)
      }
    } by {
      end_is_reached(sources, starts, Chain { ids: chain.ids + [id] }, id)
    }
  } else {
    end_is_reached(sources, starts, Chain { ids: [id] }, id)
  }
}

proof fn end_is_reached(sources: Sources, starts: [Text], chain: Chain, id: Text) {
  require is_chain(sources, starts, chain.ids) and chain.ids.last() == id
  claim reaches(sources, starts, id)
}

pub proof fn chain_stays_in_trail(sources: Sources, starts: [Text], trail: Trail, chain: [Text]) {
  require is_complete(sources, starts, trail) and is_chain(sources, starts, chain)
  claim trail.has(chain[chain.size - 1])

  if chain.size > 1 {
    chain_stays_in_trail(sources, starts, trail, chain[..chain.size - 1])
  }
}

// ## Why a search ends

spec fn relied_on(sources: Sources) -> [Text] {
  sources.entries().flat_map(entry => entry.1.relies_on)
}

spec fn count_unreached(ids: [Text], trail: Trail) -> Int { ids.count(id => not trail.has(id)) }

proof fn is_relied_on(sources: Sources, id: Text, other_id: Text) {
  require relies_on(sources, id, other_id)
  claim relied_on(sources).has(other_id)

  prove any entry in sources.entries() { entry.0 == id and entry.1.relies_on.has(other_id) }
}

proof fn fewer_are_unreached(ids: [Text], before: Trail, after: Trail) {
  require every id, _ in before { after.has(id) }
  claim count_unreached(ids, after) <= count_unreached(ids, before)
  claim every id in ids {
    if after.has(id) and not before.has(id) {
      count_unreached(ids, after) < count_unreached(ids, before)
    }
  }

  if ids.size > 0 { fewer_are_unreached(ids[..ids.size - 1], before, after) }
}
