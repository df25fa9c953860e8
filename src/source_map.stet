// Lays out everything that some experts rely on, in a grid for the page to draw.
import ./experts
import ./records { SourceKind }
import ./sources
import ./state { State }
import ./tracing { trace }

// An expert or a source. `kind` is none for an expert, and `column` counts the links from the
// nearest one. A source is shared if more than one of the experts reaches it.
pub data Node {
  key id: Text,
  name: Text,
  kind: SourceKind? = none,
  is_shared: Bool = false,
  column: Int = 0,
  row: Int = 0,
}

// `from` relies on `to`, and both are positions in the map's nodes.
pub data Link { from: Int, to: Int }

pub data SourceMap { nodes: List<Node>, links: List<Link> }

pub fn of_experts(db: State, expert_ids: [Text]) -> SourceMap {
  claim succeeds == every id in expert_ids { db.experts.row(id) is not none }

  var nodes = nodes_of(db, expert_ids)
  links = links_among(db, nodes)
  assign_rows(edit nodes, links)
  SourceMap { nodes, links }
}

// The nodes are in order of their columns.
fn nodes_of(db: State, expert_ids: [Text]) -> List<Node> {
  var nodes = expert_ids.map(id => Node { id, name: experts.find(db, id).name })
  starts = expert_ids.map(id => experts.find(db, id).relies_on)
  trails = starts.map(ids => trace(db.sources, ids))
  for id, step in trace(db.sources, starts.flat_map(ids => ids)) {
    source = sources.label(db, id)
    is_shared = trails.count(trail => trail.has(id)) > 1
    nodes.push(Node { id, name: source.name, kind: source.kind, is_shared, column: step.depth + 1 })
  }

  nodes
}

fn links_among(db: State, nodes: [Node]) -> List<Link> {
  var positions = Map<Text, Int>(), links = List<Link>()
  for position, node in nodes { positions[node.id] = position }
  for from, node in nodes {
    relies_on = db.sources.get(node.id)?.relies_on else experts.find(db, node.id).relies_on
    for id in relies_on { links.push(Link { from, to: positions[id] }) }
  }

  links
}

// Each source hangs from one node in the column before it, which makes a tree for each expert.
// Every branch gets rows of its own, so independent experts are drawn in separate bands.
fn assign_rows(edit nodes: List<Node>, links: [Link]) {
  var parents = List<Int?>.filled(nodes.size, none)
  for link in reverse links {
    if nodes[link.from].column + 1 == nodes[link.to].column { parents[link.to] = link.from }
  }

  var heights = List.filled(nodes.size, 0)
  for i in reverse 0..nodes.size {
    heights[i] = max(heights[i], 1)
    if parents[i] is some(parent) { heights[parent] += heights[i] }
  }

  var next_row_under = Map<Int?, Int>()
  for i, parent in parents {
    first_row = if parent is some(above) { nodes[above].row } else { 0 }
    nodes[i].row = next_row_under.get(parent) else first_row
    next_row_under[parent] = nodes[i].row + heights[i]
  }
}
