// Lays out everything that some people rely on, in a grid for the page to draw.
import ./experts
import ./independence { is_on_record, own_sources, draws_on }
import ./records { Person, SourceKind }
import ./sources
import ./state { State }
import ./trails as tracing { trail_from }

// A person or a source. `kind` is none for a person, and `column` counts the links from the nearest
// one. A source is shared if more than one of the people reaches it.
pub data Node {
  key id: Text,  // An unlisted person has none, so theirs is empty.
  name: Text,
  kind: SourceKind? = none,
  is_shared: Bool = false,
  column: Int = 0,
  row: Int = 0,
}

// `from` relies on `to`, and both are positions in the map's nodes.
pub data Link { from: Int, to: Int }

pub data SourceMap { nodes: List<Node>, links: List<Link> }

// Whether the map has a box for these people and each source that they reach, an arrow for each
// link from one of those, and nothing else. It says nothing of where the boxes go.
pub spec fn SourceMap.shows(self, db: State, people: [Person]) -> Bool {
  has_all_nodes(db, people, @nodes)
    and (every position, node in @nodes { node.is_on_record(db, people, position) })
    and (every from in 0..@nodes.size { has_links_from(db, people, @nodes, @links, from) })
    and (every link in @links { link.is_on_record(db, people, @nodes) })
}

spec fn has_all_nodes(db: State, people: [Person], nodes: [Node]) -> Bool {
  nodes.size >= people.size and every id: Text {
    is_reached = people.any(person => draws_on(db, person, id))
    nodes.any(node => node.id == id and node.kind is not none) == is_reached
  }
}

// The people come first, in their own order.
spec fn Node.is_on_record(self, db: State, people: [Person], position: Int) -> Bool {
  if people.get(position) is some(person) {
    return @kind is none and not @is_shared and match person {
      :listed(id) => @id == id and db.experts.row(id)?.name == @name
      :unlisted(unlisted) => @id == "" and unlisted.name == @name
    }
  }

  source = db.sources.row(@id) else return false
  reached_by = people.count(person => draws_on(db, person, @id))
  @name == source.name and @kind == source.kind and @is_shared == (reached_by > 1)
}

spec fn relies_on(db: State, people: [Person], nodes: [Node], from: Int, source_id: Text) -> Bool {
  if people.get(from) is some(person) { return own_sources(db, person).has(source_id) }
  node = nodes.get(from) else return false
  db.sources.row(node.id) is some(source) and source.relies_on.has(source_id)
}

spec fn has_link(nodes: [Node], links: [Link], from: Int, source_id: Text) -> Bool {
  any link in links { link.from == from and nodes.get(link.to)?.id == source_id }
}

spec fn has_links_from(
  db: State,
  people: [Person],
  nodes: [Node],
  links: [Link],
  from: Int,
) -> Bool {
  every id: Text {
    if relies_on(db, people, nodes, from, id) { has_link(nodes, links, from, id) }
  }
}

spec fn Link.is_on_record(self, db: State, people: [Person], nodes: [Node]) -> Bool {
  to = nodes.get(@to) else return false
  to.kind is not none and relies_on(db, people, nodes, @from, to.id)
}

pub fn of_people(db: State, people: [Person]) -> SourceMap {
  claim succeeds == every person in people { is_on_record(db, person) }
  claim if succeeds { result.shows(db, people) }

  var nodes = nodes_of(db, people)
  links = links_among(db, people, nodes)
  assign_rows(edit nodes, links)
  SourceMap { nodes, links }
}

// The nodes are in order of their columns.
fn nodes_of(db: State, people: [Person]) -> List<Node> {
  claim succeeds == every person in people { is_on_record(db, person) }
  claim if succeeds { has_all_nodes(db, people, result) }
  claim if succeeds {
    every position, node in result { node.is_on_record(db, people, position) }
  }

  var nodes = people.map(person => Node {
    id: if person is :listed(id) { id } else { "" },
    name: experts.name_of(db, person),
  })

  starts = people.map(person => sources_of(db, person))
  trails = starts.map(ids => trail_from(db.sources, ids))
  for id, step in trail_from(db.sources, starts.flat_map(ids => ids)) {
    source = sources.label(db, id)

    // Each trail has just what its person reaches, so counting trails counts people.
    prove every i, trail in trails { trail.has(id) == draws_on(db, people[i], id) }
    prove trails.count(trail => trail.has(id)) == people.count(person => draws_on(db, person, id))
    is_shared = trails.count(trail => trail.has(id)) > 1
    nodes.push(Node { id, name: source.name, kind: source.kind, is_shared, column: step.depth + 1 })
  }

  nodes
}

fn links_among(db: State, people: [Person], nodes: [Node]) -> List<Link> {
  claim every link in result { link.is_on_record(db, people, nodes) }
  claim every from in 0..nodes.size { has_links_from(db, people, nodes, result, from) }

  positions = source_positions(nodes)
  var links = List<Link>()
  for from, node in nodes {
    invariant every earlier in 0..from { has_links_from(db, people, nodes, links, earlier) }

    ids = if people.get(from) is some(person) {
      sources_of(db, person)
    } else {
      db.sources.get(node.id)?.relies_on else panic("each node was made from a row")
    }

    links += ids.map(id => Link { from, to: positions[id] })
  }

  links
}

fn source_positions(nodes: [Node]) -> Map<Text, Int> {
  claim every id, position in result {
    nodes.get(position) is some(node) and node.id == id and node.kind is not none
  }

  var positions = Map<Text, Int>()
  for position, node in nodes {
    if node.kind is not none { positions[node.id] = position }
  }

  positions
}

fn sources_of(db: State, person: Person) -> List<Text> {
  claim result == own_sources(db, person)

  match person {
    :listed(id) => db.experts.get(id)?.relies_on else panic("each node was made from a row")
    :unlisted(unlisted) => unlisted.relies_on
  }
}

// Each source hangs from one node in the column before it, which makes a tree for each expert.
// Every branch gets rows of its own, so independent experts are drawn in separate bands.
fn assign_rows(edit nodes: List<Node>, links: [Link]) {
  claim nodes.size == old nodes.size
  claim every i, node in nodes { node == Node { ..(old nodes)[i], row: node.row } }

  var parents = List<Int?>.filled(nodes.size, none)
  for link in reverse links {
    if nodes[link.from].column + 1 == nodes[link.to].column { parents[link.to] = link.from }
  }

  var heights = List.filled(nodes.size, 0)
  for i in reverse 0..nodes.size {
    heights[i] = max(heights[i], 1)
    if parents[i] is some(parent) { heights[parent] += heights[i] }
  }

  var next_row_under = Map<Int?, Int>()
  for i, parent in parents {
    first_row = if parent is some(above) { nodes[above].row } else { 0 }
    nodes[i].row = next_row_under.get(parent) else first_row
    next_row_under[parent] = nodes[i].row + heights[i]
  }
}
