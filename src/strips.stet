// Cuts what's near a wall's face into narrow upright strips, and thins each one, so that the far
// end of a wall has as much say as the end beside the scanner.

import random
import vectors { vec3 }
import ./scan { Scan, is_facing, min_alignment_cosine }
import ./shapes { PlanPoint, Plane, Point }
import ./tubes { Tubes, max_tube_width }

// The space in which a face is looked for, which is `reach` to either side of where it's designed.
// `corner` is the foot of the face's start.
pub data Zone {
  corner: Point,
  forward: PlanPoint,
  length: F64,
  height: F64,
  reach: F64,

  // For a face that's out of place, how far to the left of its design it's looked for.
  shift: F64 = 0.0,
}

// Returns a vector as its parts along the face, to its left and up it.
pub fn Zone.turn(self, vector: Point) -> Point {
  vec3(vector.xy().dot(@forward), vector.xy().dot(@forward.perpendicular()), vector.z)
}

pub fn Zone.relative(self, point: Point) -> Point { @turn(point - @corner) }

// Whether a relative point is in it. It leaves out this margin at the foot and the head, where the
// floor and the ceiling are.
fn Zone.holds(self, at: Point, margin: F64) -> Bool {
  0.0 <= at.x <= @length and (at.y - @shift).abs() < @reach and margin < at.z < @height - margin
}

pub const strips_per_meter = 20.0

pub fn strip_at(along: F64) -> Int { whole_part(along * strips_per_meter) }

// Returns which of this many levels a relative point is at.
pub fn Zone.level_of(self, point: Point, levels: Int) -> Int {
  whole_part(point.z / @height * F64(levels))
}

fn whole_part(value: F64) -> Int { value.floor().to_int() else panic("a zone's size is finite") }

// What lies on one upright line in a strip of the face, relative to the zone. A sheet and the wall
// above it are two Strips with one number.
pub data Strip {
  // Its place along the face, counted in strips.
  number: Int,

  // The line, as a plane that runs along the face.
  profile: Plane,
  points: List<Point>,

  // It's false if it's only a few short pieces, as where tubes cross the strip.
  is_solid: Bool,

  // Whether a solid part of it has the strip to itself. The round side of a prop doesn't, so it
  // isn't taken for a sight of the wall.
  is_alone: Bool,
}

// Returns how far it is from a plane, as a root mean square that leaves out its points' noise.
pub fn Strip.distance_from(self, plane: Plane) -> F64 {
  squares = @points.sum(point => plane.distance(point).powi(2) - @profile.distance(point).powi(2))
  (max(squares, 0.0) / F64(@points.size)).sqrt()
}

// Returns it as two strips if it took in a step, and otherwise as it is.
pub fn Strip.split(self, max_distance: F64) -> List<Strip> {
  step = @points.filter(point => @profile.distance(point) > max_distance)
  if step.size < min_points { return [self] }

  rest = @points.filter(point => @profile.distance(point) <= max_distance)
  [Strip { ..self, points: rest }, Strip { ..self, points: step }]
}

// The search may take a narrow part of a face for a cylinder. A pipe or a duct is smaller than
// this.
pub const min_flat_radius = 1.0

// Returns the strips in order of their numbers. Clutter is looked at too, since the search finds no
// surface where the scan's lines are far apart.
pub fn Zone.strips(self, scan: Scan) -> List<Strip> {
  max_distance = scan.search.max_distance
  pieces = scan.select(
    shape => is_facing(shape, @forward.perpendicular())
      or (shape is :cylinder(cylinder) and cylinder.radius >= min_flat_radius),
    point => @holds(@relative(point), max_distance),
  )
  on_surfaces = pieces.flat_map(piece => piece.points.map(point => @relative(point)))

  // The zone's edge could leave a sliver of a tube, which wouldn't look round.
  wider = Zone { ..self, reach: @reach + max_tube_width }
  clutter = scan.clutter.filter_map(point => {
    at = @relative(point)
    if wider.holds(at, max_distance) { at } else { none }
  })

  // The front of a tube that's flush with the face has the face's label, and only its sides are
  // clutter.
  tubes = Tubes.among(clutter, max_distance)
  near_tubes = tubes.widened()
  points = on_surfaces.filter(at => not near_tubes.has(at))
    + clutter.filter(at => @holds(at, max_distance) and not tubes.has(at))

  var samples = @thin(points, scan.search.seed)
  samples.sort_by(point => (strip_at(point.x), point.z))
  samples.chunks_by(point => strip_at(point.x)).flat_map(column => @layers(scan, column))
}

const cells_per_strip = 128

// Keeps one point of each cell at random. The first in the scan's order is
// often one that noise moved into the cell, and those add up to a false lean.
fn Zone.thin(self, take points: List<Point>, seed: u64) -> List<Point> {
  var rng = random.new(seed)
  rng.shuffle(edit points)

  var samples = List<Point>(), filled = Set<(Int, Int)>()
  for at in points {
    if filled.add((strip_at(at.x), @level_of(at, cells_per_strip))) { samples.push(at) }
  }

  samples
}

// A line with fewer points, or less of its strip's, is dust or the tubes that cross the strip.
const min_points = 3
const min_layer_share = 0.1

// Sorts the points of one strip, which are in order of height, onto lines.
fn Zone.layers(self, scan: Scan, column: [Point]) -> List<Strip> {
  max_distance = scan.search.max_distance

  // However coarse the search, a band of over a tenth of the height has to be solid.
  min_run = scan.max_gap().clamp(4.0 * @height / F64(cells_per_strip), @height / 12.0)

  var strips = List<Strip>(), rest = copy column
  while best_profile(rest, max_distance / 2.0) is some(profile) {
    band = band_around(profile, rest, max_distance)
    points = rest.filter(point => profile.distance(point) <= band)
    if points.size < min_points or F64(points.size) < min_layer_share * F64(column.size) { break }

    rest.retain(point => profile.distance(point) > band)
    runs = column.split_where(point => profile.distance(point) > band)
    strips.push(Strip {
      number: strip_at(points[0].x),
      profile,
      points,
      is_solid: has_run(points, min_run),
      is_alone: runs.any(run => has_run(run, min_run)),
    })
  }

  strips
}

// Noise would put half of a step that's about `max_distance` deep in the line, and the rest would
// be too few for a line of their own. So a step that's only just outside is taken in, and reads as
// lean.
fn band_around(profile: Plane, points: [Point], max_distance: F64) -> F64 {
  wide = 2.0 * max_distance
  outside =
    points.map(point => profile.distance(point)).filter(distance => max_distance < distance <= wide)
  if outside.sum() < 1.3 * max_distance * F64(outside.size) { wide } else { max_distance }
}

// Whether points that are in order of height rise this far without a gap that's as large.
fn has_run(points: [Point], height: F64) -> Bool {
  var foot = 0
  for i in 1..points.size {
    if points[i].z - points[i - 1].z > height { foot = i }
    if points[i].z - points[foot].z >= height { return true }
  }

  false
}

// Tries the line through each point and the one that's a third of the points above it, and returns
// the one that fits best. Points that are further than `band` from it all count the same.
fn best_profile(points: [Point], band: F64) -> Plane? {
  step = points.size.ceil_div(3)
  var lines = List<Plane>()
  for i in step..points.size {
    rise = points[i] - points[i - step]
    normal = vec3(0.0, rise.z, -rise.y).normalize() else continue
    if normal.y >= min_alignment_cosine { lines.push(Plane { center: points[i], normal }) }
  }

  try lines.min_by(line => points.sum(point => min(line.distance(point), band).powi(2)))
}
