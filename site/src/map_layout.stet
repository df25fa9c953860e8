// Where a map's boxes and lines go. Lines from different boxes never join, and meet only where they
// cross at right angles. So the gaps and the boxes grow until every line has room of its own.
import ../../src/source_map { Link, SourceMap }

pub const box_width = 168
pub const head_length = 8
pub const spacing = 10  // between lines that run the same way

const margin = 4
const min_box_height = 56
const lane_inset = 36   // from a column to the nearest upright line
const track_inset = 13  // from a row to the nearest line that runs under it

pub data Point { x: Int, y: Int }
pub data Frame { left: Int, top: Int, height: Int }

// `points` has its two ends, and the corners between them.
pub data Line { points: List<Point>, is_back: Bool }

// These are in the order of the map's nodes and its links.
pub data MapLayout { width: Int, height: Int, frames: List<Frame>, lines: List<Line> }

// A line leaves the middle of its box's right side, runs up or down a lane in the gap there, and
// turns in at a level of its own. One that leads back to an earlier column leaves by the box's
// foot, and first runs along a track under its row, to the gap on the right of that column.
pub fn MapLayout.new(map: SourceMap) -> MapLayout {
  (levels, reach) = levels_of(map)
  (lanes, tracks) = channels_of(map)
  (columns, rows) = (map.nodes.map(it => it.column), map.nodes.map(it => it.row))

  var lefts = List<Int>(), width = margin
  for column in 0..=(columns.max() else 0) {
    lefts.push(width)
    width += box_width + 2 * lane_inset + spacing * max(0, lanes.count_in(column) - 1)
  }

  var bands = List<Frame>(), height = margin
  for row in 0..=(rows.max() else 0) {
    box_height = max(min_box_height, 2 * (spacing * (reach.get(row) else 0) + head_length))
    bands.push(Frame { left: 0, top: height, height: box_height })
    height += box_height + 2 * track_inset + spacing * max(1, tracks.count_in(row) - 1)
  }

  frames = map.nodes.map(node => Frame { ..bands[node.row], left: lefts[node.column] })
  lines = List.filled_by(map.links.size, i => {
    link = map.links[i]
    (from, to, gap) = (frames[link.from], frames[link.to], gap_of(map, link))
    end = Point {
      x: if columns[link.to] > gap { to.left - head_length } else { to.right() + head_length },
      y: to.middle() + spacing * levels[i],
    }

    side = Point { x: from.right(), y: from.middle() }
    if is_straight(map, link) { return Line { points: [side, end], is_back: false } }

    var points: List<Point> = [side]
    if is_back(map, link) {
      foot = Point { x: from.left + box_width / 2, y: from.top + from.height }
      track = tracks.place_of(rows[link.from], link.from)
      points = [foot, Point { ..foot, y: foot.y + track_inset + spacing * track }]
    }

    x = lefts[gap] + box_width + lane_inset + spacing * lanes.place_of(gap, link.from)
    points += [Point { x, y: points[points.size - 1].y }, Point { x, y: end.y }, end]
    Line { points, is_back: is_back(map, link) }
  })

  MapLayout { width, height, frames, lines }
}

// Where a box's lines part to go both up and down a lane. Unmarked, that could be read as one line
// between the boxes at its ends.
pub fn MapLayout.forks(self) -> List<Point> {
  var going_up = Set<Point>(), going_down = Set<Point>()
  for line in @lines {
    [.., entry, exit, _] = line.points else continue
    if exit.y < entry.y { going_up.add(entry) } else { going_down.add(entry) }
  }

  going_up.into_list().filter(point => going_down.has(point))
}

fn Frame.right(self) -> Int { @left + box_width }
fn Frame.middle(self) -> Int { @top + @height / 2 }

fn is_back(map: SourceMap, link: Link) -> Bool {
  map.nodes[link.to].column < map.nodes[link.from].column
}

fn is_straight(map: SourceMap, link: Link) -> Bool {
  (from, to) = (map.nodes[link.from], map.nodes[link.to])
  from.row == to.row and from.column < to.column
}

// A gap has the number of the column on its left.
fn gap_of(map: SourceMap, link: Link) -> Int {
  min(map.nodes[link.from].column, map.nodes[link.to].column)
}

// Returns how many steps below its box's middle each line arrives, and the most that each row needs
// either way. The boxes on both sides of a gap share its levels.
fn levels_of(map: SourceMap) -> (List<Int>, Map<Int, Int>) {
  var taken = Map<(Int, Int), Span>(), reach = Map<Int, Int>(), levels = List<Int>()
  for link in map.links {
    from = map.nodes[link.from]
    if not is_back(map, link) { taken[(from.column, from.row)] = Span { low: 0, high: 0 } }
  }

  for link in map.links {
    (gap, row) = (gap_of(map, link), map.nodes[link.to].row)
    level = if not is_straight(map, link) and taken.get((gap, row)) is some(span) {
      if map.nodes[link.from].row < row { span.low - 1 } else { span.high + 1 }
    } else {
      0
    }

    taken.get_or_insert((gap, row), Span { low: 0, high: 0 }).include(level)
    reach[row] = max(reach.get(row) else 0, level.abs())
    levels.push(level)
  }

  (levels, reach)
}

// Returns the lanes in each gap, and the tracks under each row.
fn channels_of(map: SourceMap) -> (Channels, Channels) {
  var lanes = Map<(Int, Int), Span>(), tracks = Map<(Int, Int), Span>()
  for link in map.links {
    if is_straight(map, link) { continue }
    (from, to) = (map.nodes[link.from], map.nodes[link.to])
    lanes.get_or_insert((gap_of(map, link), link.from), Span(from.row)).include(to.row)
    if is_back(map, link) {
      tracks.get_or_insert((from.row, link.from), Span(from.column)).include(to.column)
    }
  }

  (Channels(lanes), Channels(tracks))
}

data Span { low: Int, high: Int }

fn Span.new(only: Int) -> Span { Span { low: only, high: only } }

fn Span.include(edit self, number: Int) { (@low, @high) = (min(@low, number), max(@high, number)) }

// The places side by side in each gap, or under each row. A box has one for all its lines there,
// and another box may only have that place further along.
type Channels {
  places: Map<(Int, Int), Int> = Map(),  // by channel and box
  ends: Map<Int, List<Int>> = Map(),     // how far each of a channel's places is taken
}

// Each key of `needs` is a channel and a box.
fn Channels.new(needs: Map<(Int, Int), Span>) -> Channels {
  var channels = Channels {}
  for key in needs.keys().sorted_by(it => needs[it].low) {
    edit ends = channels.ends.get_or_insert(key.0, [])
    Span { low, high } = needs[key]
    place = ends.find_where(end => end < low) else ends.size
    if place < ends.size { ends[place] = high } else { ends.push(high) }
    channels.places[key] = place
  }

  channels
}

fn Channels.count_in(self, channel: Int) -> Int { @ends.get(channel)?.size else 0 }
fn Channels.place_of(self, channel: Int, box: Int) -> Int { @places[(channel, box)] }
