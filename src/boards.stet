// Tells a column from the boards on it, which have its label where they're within `max_distance`.
// Each ring of a column is round, even if it's wrapped or has slipped, and a board stands out.

import math { tau }
import vectors { vec3 }
import ./scan { Scan }
import ./shapes { Cylinder, Point }
import ./spread { centroid }

// A thin scan is cut into fewer rings, so that the noise in each patch still averages out.
const points_per_ring = 1000
const max_ring_count = 32

// A circle through a part of a ring may run over boards, so it has to have the radius of the whole
// rings, to within this.
const max_radius_change = 0.0015

// Returns the points that are on a round part of their ring, and aren't next to a board.
pub fn bare_points(scan: Scan, cylinder: Cylinder, points: [Point]) -> List<Point> {
  // A patch is wider than the noise, unless that leaves a thin column too few of them.
  girth = tau * cylinder.radius
  width = max(girth / 64.0, min(2.0 * scan.search.max_distance, girth / 24.0))
  rings = unroll(cylinder, points).map(ring => cut_into_patches(cylinder, ring, width))
  if rings.all(ring => ring.size < min_patches) { return copy points }

  squares = rings.sum(ring => ring.sum(patch => patch.squares))
  freedom = rings.sum(ring => ring.sum(patch => patch.points.size - 1))
  arcs = rings.filter_map(ring => round_part(ring, noise: squares / F64(max(freedom, 1))))

  most = arcs.map(arc => arc.patches.size).max() else return []
  whole = arcs.filter(arc => arc.is_whole(most))
  radii = (if whole.is_empty() { arcs } else { whole }).map(arc => arc.radius).sorted()
  arcs
    .filter(
      arc => arc.is_whole(most) or (arc.radius - radii[radii.size / 2]).abs() <= max_radius_change
    )
    .flat_map(arc => arc.points_clear_of_boards(width))
}

// A point, and how far it is around the column.
data Placed { point: Point, along: F64 }

// Returns the rings that have points, each in order around the column, from its least seen side.
fn unroll(cylinder: Cylinder, points: [Point]) -> List<List<Placed>> {
  front = cylinder.spoke(centroid(points))
  side = cylinder.axis.cross(front)
  levels = points.map(point => point.z)
  bottom = levels.min() else panic("a column has points")
  top = levels.max() else panic("a column has points")

  count = (points.size / points_per_ring).clamp(1, max_ring_count)
  var rings = List.filled(count, List<Placed>())
  for point in points {
    spoke = cylinder.spoke(point)
    along = spoke.dot(side).atan2(spoke.dot(front)) * cylinder.radius
    share = (point.z - bottom) / (top - bottom)
    rings[(share * F64(count)).to_int_clamped(0, count - 1)].push(Placed { point, along })
  }

  for edit ring in rings { ring.sort_by(placed => placed.along) }
  rings.retain(ring => not ring.is_empty())
  rings
}

fn cut_into_patches(cylinder: Cylinder, ring: [Placed], width: F64) -> List<Patch> {
  cut_at_gaps(ring.map(placed => placed.along), width)
    .map(((start, end)) => Patch.of(cylinder, ring[start..end]))
}

// Cuts sorted places into runs of about this width, and returns where each starts and ends. Each
// cut is at the widest gap near where it's due. Noise runs along the rays, so one that split a line
// of the scan would put the line's near points in one run and its far ones in the next.
pub fn cut_at_gaps(places: [F64], width: F64) -> List<(Int, Int)> {
  var runs = List<(Int, Int)>(), start = 0
  while start < places.size {
    first = places.partition_point(place => place <= places[start] + 0.5 * width)
    last = places.partition_point(place => place <= places[start] + 1.5 * width)
    var end = last
    if last < places.size {
      for i in first..last {
        if places[i] - places[i - 1] > places[end] - places[end - 1] { end = i }
      }
    }

    runs.push((start, end))
    start = end
  }

  runs
}

// A short length of a ring. On any circle, `out` is a linear function of `place`.
data Patch {
  points: List<Point>,
  from: F64,
  to: F64,

  // The mean of (1, x, y), where x and y are from the axis, and counted in radii.
  place: Point,

  // How far its points stand out from the cylinder: the mean, and the sum of squares about that.
  out: F64,
  squares: F64,
}

fn Patch.of(cylinder: Cylinder, part: [Placed]) -> Patch {
  spokes = part.map(placed => cylinder.spoke(placed.point) / cylinder.radius)
  outs = spokes.map(spoke => (spoke.length_squared() - 1.0) * cylinder.radius / 2.0)
  (middle, out) = (centroid(spokes), outs.sum() / F64(outs.size))
  Patch {
    points: part.map(placed => placed.point),
    from: part[0].along,
    to: part[part.size - 1].along,
    place: vec3(1.0, middle.x, middle.y),
    out,
    squares: outs.sum(own => (own - out).powi(2)),
  }
}

// The patches of a ring that lie on a circle, and those that stand out from it. `radius` is how
// much larger the circle's is than the cylinder's.
data Arc { patches: List<Patch>, boards: List<Patch>, radius: F64 }

// Whether it's bare, and about as much of it was seen as of the best seen ring.
fn Arc.is_whole(self, most: Int) -> Bool { @boards.is_empty() and 3 * @patches.size >= 2 * most }

// The edge of a board may be too little of the next patch to show.
fn Arc.points_clear_of_boards(self, margin: F64) -> List<Point> {
  @patches
    .filter(
      patch => @boards.all(board => max(patch.from - board.to, board.from - patch.to) >= margin)
    )
    .flat_map(patch => patch.points)
}

// Any three patches lie on a circle.
const min_patches = 4

// Fewer points than this that stand out are dust, or the floor.
const min_board_points = 5

// Noise alone puts a patch this many standard deviations from its circle once in 2,000 times.
const max_deviations = 3.5

// Drops the patch that stands out most until the rest lie on a circle. `noise` is a point's
// variance.
fn round_part(take patches: List<Patch>, noise: F64) -> Arc? {
  var boards = List<Patch>()
  while patches.size >= min_patches {
    (radius, deviations) = fit_circle(patches, noise)
    if deviations.all(deviation => deviation.abs() <= max_deviations) {
      return Arc { patches, boards, radius }
    }

    // Beside a board the column seems to stand in. But where a top has slipped, one end of a ring
    // may really do so, since it's the part below or the ceiling.
    worst = try deviations.find_max_by(deviation => deviation.abs())
    is_at_end = worst == 0 or worst == patches.size - 1
    patch = patches.remove(
      if is_at_end { worst } else { try deviations.find_max_by(deviation => deviation) }
    )
    if patch.points.size >= min_board_points { boards.push(patch) }
  }

  none
}

// However many points a patch has, bare concrete is uneven by about this much.
pub const unevenness = 0.0003

// Returns the circle's radius, as in an Arc, and how many standard deviations each patch stands out
// from the circle of the others. A patch at the end of an arc pulls its own fit almost onto itself.
fn fit_circle(patches: [Patch], noise: F64) -> (F64, List<F64>) {
  variances = patches.map(patch => noise / F64(patch.points.size) + unevenness.powi(2))
  var a = Point.zero(), b = Point.zero(), c = Point.zero(), target = Point.zero()
  for i, patch in patches {
    weighted = patch.place / variances[i]
    a += weighted
    b += weighted * patch.place.y
    c += weighted * patch.place.z
    target += weighted * patch.out
  }

  circle = solve(a, b, c, target)
  deviations = List.filled_by(patches.size, i => {
    place = patches[i].place
    (patches[i].out - place.dot(circle)) / (variances[i] - place.dot(solve(a, b, c, place))).sqrt()
  })

  (circle.x, deviations)
}

// Returns the multiples of a, b and c that add up to the target, by Cramer's rule.
pub fn solve(a: Point, b: Point, c: Point, target: Point) -> Point {
  vec3(target.dot(b.cross(c)), target.dot(c.cross(a)), target.dot(a.cross(b))) / a.dot(b.cross(c))
}
