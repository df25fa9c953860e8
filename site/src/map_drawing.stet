// Draws experts on the left, and all that they rely on to the right of them.
import extra/zoomable { Zoomable }
import ../../src/source_map { Node, SourceMap }
import ./source_parts { KindIcon }

const box_width = 168
const box_height = 56
const column_width = 240
const row_height = 92
const margin = 4

// How far a curve keeps from the column that it leaves, so as to clear the detours' lanes.
const lanes_width = 36

pub view MapDrawing(map: SourceMap) {
  live width = (map.nodes.map(node => left(node)).max() else 0) + column_width
  live height = (map.nodes.map(node => top(node)).max() else 0) + row_height

  <figure class="source-map">
    <Zoomable label="Map of sources" style.max-width="{@width}px">
      <svg viewBox="0 0 {@width} {@height}" class="sheet">
        for i, link in map.links key i {
          <Arrow from={map.nodes[link.from]} to={map.nodes[link.to]}/>
        }
        for node in map.nodes { <NodeBox node={node}/> }
      </svg>
    </Zoomable>
    <figcaption>
      "Each arrow means “relies on”. A dashed one leads back to an earlier column, as in a loop."
      if map.nodes.any(node => node.is_shared) {
        " Both experts reach the sources that are outlined in red."
      }
    </figcaption>
  </figure>
}

view NodeBox(node: Node) {
  <foreignObject x={left(node)} y={top(node)} width={box_width} height={box_height}>
    if node.kind is some(kind) {
      <a class="node" class.shared={node.is_shared} href="/sources/{node.id}" title={node.name}>
        <KindIcon kind={kind}/><span>{node.name}</span>
      </a>
    } else if node.id.is_empty() {
      <div class="node person" title={node.name}><span>{node.name}</span></div>
    } else {
      <a class="node person" href="/experts/{node.id}"><span>{node.name}</span></a>
    }
  </foreignObject>
}

view Arrow(from: Node, to: Node) {
  (start_x, start_y, end_y) = (left(from) + box_width, middle(from), middle(to))

  <g
    class="arrow"
    class.shared={to.is_shared}
    role="img"
    aria-label="{from.name} relies on {to.name}"
  >
    if to.column > from.column {
      (bend_x, end_x) = (start_x + lanes_width, left(to) - 8)
      <path d="M {start_x} {start_y} H {bend_x} C {end_x} {start_y} {bend_x} {end_y} {end_x} {end_y}"/>
      <path class="head" d="M {end_x} {end_y - 4} l 8 4 l -8 4 z"/>
    } else {
      <Detour from={from} to={to}/>
    }
  </g>
}

// Dashed and solid detours each have a lane of their own, from end to end. It leaves a box's foot
// `start` from the middle, runs `below` that row and `beside` the other box's column, and arrives
// `end` from the middle of that box's side.
table Lane | start: Int | below: Int | beside: Int | end: Int {
  solid    | 16         | 12         | 28          | -16
  dashed   | -16        | 24         | 16          | 16
}

// An arrow that doesn't lead to the next column keeps to the gaps, so that it crosses no box.
view Detour(from: Node, to: Node) {
  lane: Lane = if to.column < from.column { :dashed } else { :solid }
  (start_x, start_y) = (left(from) + box_width / 2 + lane.start, top(from) + box_height)
  side_x = left(to) + box_width
  (end_x, end_y) = (side_x + 8, middle(to) + lane.end)

  <path
    class.back={lane is :dashed}
    d="M {start_x} {start_y} v {lane.below} H {side_x + lane.beside} V {end_y} H {end_x}"
  />
  <path class="head" d="M {end_x} {end_y - 4} l -8 4 l 8 4 z"/>
}

fn left(node: Node) -> Int { margin + node.column * column_width }
fn top(node: Node) -> Int { margin + node.row * row_height }
fn middle(node: Node) -> Int { top(node) + box_height / 2 }
