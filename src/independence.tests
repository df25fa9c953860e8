import ./records { Review, Ruling, Source }
import ./state { State }

// Each link is a source's id, and the id of one that it relies on.
fn linked(links: [(Text, Text)]) -> State {
  var db = State {}
  for (id, other_id) in links {
    var source = db.sources.get(id) else Source { name: id, kind: :study, note: "", relies_on: [] }
    source.relies_on.push(other_id)
    db.sources.put(id, source)
  }

  db
}

test "experts who rely on the same source are connected by it" {
  expect judge(linked([]).sources, ["a", "b"], ["c", "b"]) == :connected(["b"], ["b"])
}

test "the connection that's shown is the one with the fewest links" {
  db = linked([("a", "far"), ("a", "b"), ("b", "near"), ("near", "x"), ("x", "y"), ("y", "far")])
  expect judge(db.sources, ["a"], ["near"]) == :connected(["a", "b", "near"], ["near"])
}

test "a loop neither hides a connection nor makes one" {
  db = linked([("a", "b"), ("b", "a"), ("b", "c"), ("x", "y"), ("y", "x"), ("z", "c")])
  expect judge(db.sources, ["a"], ["z"]) == :connected(["a", "b", "c"], ["z", "c"])
  expect judge(db.sources, ["a"], ["x"]) is :independent
}

test "two sources aren't connected just because a third relies on both" {
  db = linked([("review", "a"), ("review", "b")])
  expect judge(db.sources, ["a"], ["b"]) is :independent
}

test "an expert with no recorded sources isn't called independent" {
  expect judge(linked([]).sources, [], ["a"]) is :untraced
  expect judge(linked([]).sources, ["a"], []) is :untraced
}

test "a connection is found at the far side of a loop of 2,000 sources" {
  db = linked(List.filled_by(2_000, i => (Text("{i}"), Text("{(i + 1) % 2_000}"))))
  expect judge(db.sources, ["0"], ["1999"]) == :connected(["0"], ["1999", "0"])
  expect judge(db.sources, ["0"], ["1000"]) is :connected(one, other)
    and one.size + other.size == 1_002
}

// How Ada Lee, who relies on one source or none, stands to an unlisted person who relies on "a".
fn verdict_on_ada(relies_on: List<Text>, first_name: Str, ruling: Ruling?) -> Verdict? {
  var db = linked([("a", "b")])
  ada = Expert { name: "Ada Lee", position: "", subjects: [], relies_on, is_willing: true }
  db.experts.insert("ada", ada)
  at = Moment.epoch()
  first = Unlisted {
    name: first_name,
    position: "",
    relies_on: ["a"],
    note: "",
    revision: "1",
    waiting_since: at,
    review: ruling.map(it => Review { ruling: it, editor_id: "eve", reason: "", answered_at: at }),
  }

  verdict_on(db, :unlisted(first), "ada")
}

test "an unlisted person's sources set an expert aside at once, but only clear one once traced" {
  ruling: Ruling? = each(none, :sent_back, :traced)
  expect verdict_on_ada(["b"], "Dana", ruling) == :connected(["a", "b"], ["b"])
  expect verdict_on_ada([], "Dana", ruling) == :untraced
  expect verdict_on_ada(["x"], "Dana", ruling)
    == if ruling == :traced { Verdict.independent } else { Verdict.untraced }
}

test "an expert who has an unlisted person's name may be that person, whatever their sources" {
  (name, ruling) = (each("Ada Lee", " ada\u{a0} LEE"), each(none, some(Ruling.traced)))
  sources: [List<Text>] = [[], ["b"], ["x"]]
  for relies_on in sources { expect verdict_on_ada(relies_on, name, ruling) == :namesake }
}

type Node = Int where 0 <= it < 8

test "the verdict agrees with Warshall's algorithm" (
  links: List<(Node, Node)>,
  first: Node,
  second: Node,
) {
  var reaches = List.filled_by(8, from => List.filled_by(8, to => from == to))
  for (from, to) in links { reaches[from][to] = true }
  for via in 0..8 {
    for from in 0..8 {
      for to in 0..8 {
        if reaches[from][via] and reaches[via][to] { reaches[from][to] = true }
      }
    }
  }

  is_shared = List.filled_by(8, node => reaches[first][node] and reaches[second][node])
  db = linked(links.map(((from, to)) => (Text("{from}"), Text("{to}"))))
  expect (judge(db.sources, ["{first}"], ["{second}"]) is :independent) != is_shared.has(true)
}

// How many links it takes to reach each node from the nearest start. It's none if there's no way.
fn distances(links: [(Node, Node)], starts: [Node]) -> List<Int?> {
  var found = List<Int?>.filled(8, none)
  for node in starts { found[node] = 0 }
  for distance in 0..8 {
    for (from, to) in links {
      if found[from] == distance and found[to] is none { found[to] = distance + 1 }
    }
  }

  found
}

test "no connection has fewer links than the one that's shown" (
  links: List<(Node, Node)>,
  first: List<Node>,
  second: Node,
) {
  (one, other) = (distances(links, first), distances(links, [second]))
  fewest = List
    .filled_by(8, node => node)
    .filter_map(node => some((try one[node]) + (try other[node])))
    .min()
  db = linked(links.map(((from, to)) => (Text("{from}"), Text("{to}"))))
  match judge(db.sources, first.map(node => Text("{node}")), ["{second}"]) {
    :connected(chain, other_chain) => expect fewest == chain.size + other_chain.size - 2
    else => expect fewest is none
  }
}
