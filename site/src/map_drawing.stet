// Draws experts on the left, and all that they rely on to the right of them.
import extra/zoomable { Zoomable }
import ../../src/source_map { Node, SourceMap }
import ./map_layout { Frame, Line, MapLayout, Point, box_width, head_length, spacing }
import ./source_parts { KindIcon }

const radius = spacing / 2

pub view MapDrawing(map: SourceMap) {
  live layout = MapLayout(map)

  <figure class="source-map">
    <Zoomable label="Map of sources" style.max-width="{@layout.width}px">
      <svg viewBox="0 0 {@layout.width} {@layout.height}" class="sheet">
        for i, link in map.links key i {
          <Arrow from={map.nodes[link.from]} to={map.nodes[link.to]} line={@layout.lines[i]}/>
        }
        for i, fork in @layout.forks() key i {
          <circle class="fork" cx={fork.x} cy={fork.y} r="4"/>
        }
        for i, node in map.nodes { <NodeBox node={node} frame={@layout.frames[i]}/> }
      </svg>
    </Zoomable>
    <figcaption>
      "Each arrow means “relies on”. A dashed one leads back to an earlier column, as in a loop."
      " Lines branch at a curve or a dot, and otherwise only cross."
      if map.nodes.any(node => node.is_shared) {
        " Both experts reach the sources that are outlined in red."
      }
    </figcaption>
  </figure>
}

view NodeBox(node: Node, frame: Frame) {
  <foreignObject x={frame.left} y={frame.top} width={box_width} height={frame.height}>
    if node.kind is some(kind) {
      <a class="node" class.shared={node.is_shared} href="/sources/{node.id}" title={node.name}>
        <KindIcon kind={kind}/><span>{node.name}</span>
      </a>
    } else if node.id.is_empty() {
      <div class="node person" title={node.name}><span>{node.name}</span></div>
    } else {
      <a class="node person" href="/experts/{node.id}"><span>{node.name}</span></a>
    }
  </foreignObject>
}

view Arrow(from: Node, to: Node, line: Line) {
  end = line.points[line.points.size - 1]
  length = if to.column > from.column { head_length } else { -head_length }

  <g
    class="arrow"
    class.shared={to.is_shared}
    role="img"
    aria-label="{from.name} relies on {to.name}"
  >
    <path class.back={line.is_back} d={path_through(line.points)}/>
    <path class="head" d="M {end.x} {end.y - 4} l {length} 4 l {-length} 4 z"/>
  </g>
}

// The corners are round, so that a line that branches doesn't look like two that cross.
fn path_through(points: [Point]) -> Text {
  (start, end) = (points[0], points[points.size - 1])
  var path = "M {start.x} {start.y}"
  for i in 1..points.size - 1 {
    corner = points[i]
    (before, after) = (step_from(corner, points[i - 1]), step_from(corner, points[i + 1]))
    path += " L {before.x} {before.y} Q {corner.x} {corner.y} {after.x} {after.y}"
  }

  path + " L {end.x} {end.y}"
}

fn step_from(corner: Point, toward: Point) -> Point {
  Point {
    x: toward.x.clamp(corner.x - radius, corner.x + radius),
    y: toward.y.clamp(corner.y - radius, corner.y + radius),
  }
}
