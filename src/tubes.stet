// Tells scaffold tubes from the lines that a scan leaves on a far wall. A row of either is a row of
// narrow things that make no surface, but a tube is round.

import vectors { vec3 }
import ./shapes { Point }

// Where the upright tubes are, and the level ones that run along a wall.
pub type Tubes { props: Set<Cell>, rails: Set<Cell> }

// The points are relative to the wall's face, with x along it and y across it.
pub fn Tubes.among(points: [Point], max_distance: F64) -> Tubes {
  props = find_props(points, max_distance)
  rest = points.filter(point => not props.has(cell_of(point)))
  Tubes { props, rails: find_props(rest.map(on_its_side), max_distance) }
}

pub fn Tubes.has(self, point: Point) -> Bool {
  @props.has(cell_of(point)) or @rails.has(cell_of(on_its_side(point)))
}

// Returns them with a cell's width more all around.
pub fn Tubes.widened(self) -> Tubes {
  Tubes {
    props: Set.of(@props.keys().flat_map(cells_around)),
    rails: Set.of(@rails.keys().flat_map(cells_around)),
  }
}

// Returns a cell and the eight that touch it in its slice.
fn cells_around(cell: Cell) -> List<Cell> {
  List.filled_by(9, i => (cell.0 + i / 3 - 1, cell.1 + i % 3 - 1, cell.2))
}

fn on_its_side(point: Point) -> Point { vec3(point.z, point.y, point.x) }

// Points are sorted into cells of this size on the plan, in slices of this height.
const cell_size = 0.025
const slice_height = 0.2

// The position of a cell along the wall and across it, and its slice.
type Cell = (Int, Int, Int)

// Where a rail or a brace joins a prop, the two aren't narrow. So a prop that's found in one slice
// is taken to run on for this many above and below.
const slices_bridged = 4

fn find_props(points: [Point], max_distance: F64) -> Set<Cell> {
  clusters = round_clusters(points, max_distance)
  round = Set.of(clusters.flatten())

  var on_props = Set<Cell>()
  for cluster in clusters {
    // A prop is round in another slice too, and the ledge under a slipped top isn't.
    if not cluster.any(cell => slices_around(cell).any(near => near != cell and round.has(near))) {
      continue
    }

    for cell in cluster { on_props.extend(slices_around(cell)) }
  }

  on_props
}

fn slices_around(cell: Cell) -> List<Cell> {
  List.filled_by(2 * slices_bridged + 1, i => (cell.0, cell.1, cell.2 + i - slices_bridged))
}

// Returns the cells of each thing that looks like a prop in its own slice.
fn round_clusters(points: [Point], max_distance: F64) -> List<List<Cell>> {
  cells = points.group_by(cell_of)
  var visited = Set<Cell>(), clusters = List<List<Cell>>()
  for start, _ in cells {
    if not visited.add(start) { continue }

    cluster = connected(cells, start, edit visited)
    section = cluster.flat_map(cell => copy cells.get(cell) else panic("its cells have points"))
    if is_prop(section, max_distance) { clusters.push(cluster) }
  }

  clusters
}

fn cell_of(point: Point) -> Cell {
  (count_of(point.x, cell_size), count_of(point.y, cell_size), count_of(point.z, slice_height))
}

fn count_of(length: F64, size: F64) -> Int {
  (length / size).floor().to_int() else panic("a zone's size is finite")
}

// Returns the cells of one slice that are joined to `start`, and marks them as visited.
fn connected(cells: Map<Cell, List<Point>>, start: Cell, edit visited: Set<Cell>) -> List<Cell> {
  var cluster: List<Cell> = [start], next = 0
  while next < cluster.size {
    for near in cells_around(cluster[next]) {
      if cells.has(near) and visited.add(near) { cluster.push(near) }
    }

    next += 1
  }

  cluster
}

// The default search finds anything wider as a cylinder.
pub const max_tube_width = 0.12

// Whether both halves of a slice are round. A line of the scan that crosses a step looks so in one.
fn is_prop(take section: List<Point>, max_distance: F64) -> Bool {
  section.sort_by(point => point.z)
  half = section.size / 2
  is_round(copy section[..half], max_distance) and is_round(copy section[half..], max_distance)
}

const min_points = 6

// Whether a cluster is narrow, and isn't all at one depth. A line of the scan is, and so is a
// sliver of wall between shadows.
fn is_round(take section: List<Point>, max_distance: F64) -> Bool {
  if section.size < min_points { return false }

  section.sort_by(point => point.x)
  if section[section.size - 1].x - section[0].x > max_tube_width { return false }

  // Seen from the front, its middle stands out from its sides, by less than noise can span.
  if depth_of_thirds(section) > 0.4 * max_distance { return true }

  // Seen from along the wall, its lines are one behind another.
  section.sort_by(point => point.y)
  depth_of_thirds(section) > max_distance
}

// Returns how far apart the median depths of the points' three thirds are.
fn depth_of_thirds(points: [Point]) -> F64 {
  depths = List
    .filled_by(3, i => {
      third = points[i * points.size / 3..(i + 1) * points.size / 3]
      third.map(point => point.y).sorted()[third.size / 2]
    })
    .sorted()

  depths[2] - depths[0]
}
