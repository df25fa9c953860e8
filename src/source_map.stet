// Lays out everything that some experts rely on, in a grid for the page to draw.
import ./experts
import ./independence { traces_to }
import ./records { SourceKind }
import ./sources
import ./state { State }
import ./tracing { trace }

// An expert or a source. `kind` is none for an expert, and `column` counts the links from the
// nearest one. A source is shared if more than one of the experts reaches it.
pub data Node {
  key id: Text,
  name: Text,
  kind: SourceKind? = none,
  is_shared: Bool = false,
  column: Int = 0,
  row: Int = 0,
}

// `from` relies on `to`, and both are positions in the map's nodes.
pub data Link { from: Int, to: Int }

pub data SourceMap { nodes: List<Node>, links: List<Link> }

// Whether the map has a box for these experts and each source that they reach, an arrow for each
// link from one of those, and nothing else. It says nothing of where the boxes go.
pub spec fn SourceMap.shows(self, db: State, expert_ids: [Text]) -> Bool {
  has_all_nodes(db, expert_ids, @nodes)
    and (every node in @nodes { node.is_on_record(db, expert_ids) })
    and (every from in 0..@nodes.size { has_links_from(db, @nodes, @links, from) })
    and (every link in @links { link.is_on_record(db, @nodes) })
}

spec fn has_all_nodes(db: State, expert_ids: [Text], nodes: [Node]) -> Bool {
  every id: Text {
    is_reached = expert_ids.any(expert_id => traces_to(db, :listed(expert_id), id))
    nodes.any(node => node.id == id and node.kind is none) == expert_ids.has(id)
      and nodes.any(node => node.id == id and node.kind is not none) == is_reached
  }
}

spec fn Node.is_on_record(self, db: State, expert_ids: [Text]) -> Bool {
  if @kind is none { return db.experts.row(@id)?.name == @name and not @is_shared }
  source = db.sources.row(@id) else return false
  reached_by = expert_ids.count(expert_id => traces_to(db, :listed(expert_id), @id))
  @name == source.name and @kind == source.kind and @is_shared == (reached_by > 1)
}

spec fn Node.relies_on(self, db: State, source_id: Text) -> Bool {
  if @kind is none {
    db.experts.row(@id) is some(expert) and expert.relies_on.has(source_id)
  } else {
    db.sources.row(@id) is some(source) and source.relies_on.has(source_id)
  }
}

spec fn has_link(nodes: [Node], links: [Link], from: Int, source_id: Text) -> Bool {
  any link in links { link.from == from and nodes.get(link.to)?.id == source_id }
}

spec fn has_links_from(db: State, nodes: [Node], links: [Link], from: Int) -> Bool {
  node = nodes.get(from) else return false
  every id: Text {
    if node.relies_on(db, id) { has_link(nodes, links, from, id) }
  }
}

spec fn Link.is_on_record(self, db: State, nodes: [Node]) -> Bool {
  (some(from), some(to)) = (nodes.get(@from), nodes.get(@to)) else return false
  to.kind is not none and from.relies_on(db, to.id)
}

pub fn of_experts(db: State, expert_ids: [Text]) -> SourceMap {
  claim succeeds == every id in expert_ids { db.experts.row(id) is not none }
  claim if succeeds { result.shows(db, expert_ids) }

  var nodes = nodes_of(db, expert_ids)
  links = links_among(db, nodes)
  assign_rows(edit nodes, links)
  SourceMap { nodes, links }
}

// The nodes are in order of their columns.
fn nodes_of(db: State, expert_ids: [Text]) -> List<Node> {
  claim succeeds == every id in expert_ids { db.experts.row(id) is not none }
  claim if succeeds { has_all_nodes(db, expert_ids, result) }
  claim if succeeds {
    every node in result { node.is_on_record(db, expert_ids) }
  }

  var nodes = expert_ids.map(id => Node { id, name: experts.find(db, id).name })
  starts = expert_ids.map(id => experts.find(db, id).relies_on)
  trails = starts.map(ids => trace(db.sources, ids))
  for id, step in trace(db.sources, starts.flat_map(ids => ids)) {
    source = sources.label(db, id)

    // Each trail has just what its expert reaches, so counting trails counts experts.
    prove every i, trail in trails { trail.has(id) == traces_to(db, :listed(expert_ids[i]), id) }
    prove trails.count(trail => trail.has(id))
      == expert_ids.count(expert_id => traces_to(db, :listed(expert_id), id))
    is_shared = trails.count(trail => trail.has(id)) > 1
    nodes.push(Node { id, name: source.name, kind: source.kind, is_shared, column: step.depth + 1 })
  }

  nodes
}

fn links_among(db: State, nodes: [Node]) -> List<Link> {
  claim every link in result { link.is_on_record(db, nodes) }
  claim every from in 0..nodes.size { has_links_from(db, nodes, result, from) }

  positions = source_positions(nodes)
  var links = List<Link>()
  for from, node in nodes {
    invariant every earlier in 0..from { has_links_from(db, nodes, links, earlier) }

    links += sources_of(db, node).map(id => Link { from, to: positions[id] })
  }

  links
}

fn source_positions(nodes: [Node]) -> Map<Text, Int> {
  claim every id, position in result {
    nodes.get(position) is some(node) and node.id == id and node.kind is not none
  }

  var positions = Map<Text, Int>()
  for position, node in nodes {
    if node.kind is not none { positions[node.id] = position }
  }

  positions
}

fn sources_of(db: State, node: Node) -> List<Text> {
  ids = if node.kind is none {
    db.experts.get(node.id)?.relies_on
  } else {
    db.sources.get(node.id)?.relies_on
  }

  ids else panic("each node was made from a row")
}

// Each source hangs from one node in the column before it, which makes a tree for each expert.
// Every branch gets rows of its own, so independent experts are drawn in separate bands.
fn assign_rows(edit nodes: List<Node>, links: [Link]) {
  claim nodes.size == old nodes.size
  claim every i, node in nodes { node == Node { ..(old nodes)[i], row: node.row } }

  var parents = List<Int?>.filled(nodes.size, none)
  for link in reverse links {
    if nodes[link.from].column + 1 == nodes[link.to].column { parents[link.to] = link.from }
  }

  var heights = List.filled(nodes.size, 0)
  for i in reverse 0..nodes.size {
    heights[i] = max(heights[i], 1)
    if parents[i] is some(parent) { heights[parent] += heights[i] }
  }

  var next_row_under = Map<Int?, Int>()
  for i, parent in parents {
    first_row = if parent is some(above) { nodes[above].row } else { 0 }
    nodes[i].row = next_row_under.get(parent) else first_row
    next_row_under[parent] = nodes[i].row + heights[i]
  }
}
