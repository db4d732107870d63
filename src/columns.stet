// Measures a round column against its design.

part terms/columns

import math { pi, tau }
import ./boards { bare_points }
import ./coverage { Coverage, Sheet, Spot, coverage }
import ./fitting { max_chance_gain, refine_axis, refine_cylinder }
import ./scan { Scan, is_among, min_alignment_cosine }
import ./search { Search }
import ./shapes { Cylinder, PlanPoint, Point, Shape, is_coordinate }
import ./thinning { thin }
import ./verdicts { Criteria, Deviation, Finding, Measurement, judge, not_found }

// An upright, round column as it was designed. `bottom` and `top` are the levels of its two ends.
pub data Column { center: PlanPoint, radius: F64, bottom: F64, top: F64 }

// A column whose radius isn't searched for could never be found.
pub fn Column.is_valid(self, search: Search) -> Bool {
  [@center.x, @center.y, @bottom, @top].all(value => is_coordinate(value))
    and @bottom < @top
    and search.min_radius <= @radius <= search.max_radius
}

// A cylinder whose radius is off by more than this fraction is something else, like a duct.
const radius_tolerance = 0.1

// The bands have been cut off it, so its designed bottom is `foot_band` below its own.
pub fn Column.check(self, scan: Scan, criteria: Criteria) -> Finding {
  claim if criteria.is_valid() { result.follows(criteria) }
  claim @was_seen(scan, criteria, result.seen)
  claim result.is_plain()

  // No two things of this size fit in one place, so every piece that matches is part of the column.
  // Fitting only those that agree would pass a column whose top has slipped.
  pieces = scan.select(shape => @could_be(shape), point => @bottom <= point.z <= @top)
  largest = pieces.max_by(piece => piece.points.size) else return not_found
  :cylinder(guess) = largest.shape else panic("only cylinders were selected")
  points = pieces.flat_map(piece => piece.points)

  fit = refine_cylinder(guess, points)
  cylinder = fit else guess
  spots = points.map(point => @spot(cylinder, point))
  seen = coverage(spots, @sheet(), scan.max_gap(), criteria.min_girth_seen)
  prove every point in points { @owns(scan, point) }
  prove @is_seen_at(scan, criteria, seen, points, cylinder)
  is_regular = fit is not none
    and scan.is_close_fit(:cylinder(cylinder), points)
    and not scan.pieces.any(piece => @is_dislodged(scan, cylinder, piece.shape))
  measurement = if is_regular { @measure_bare(scan, criteria, cylinder, points) } else { none }
  judge(seen, measurement, criteria)
}

// Measures it without the boards that are on it. What they hide is unseen, and what's left out may
// be a part of the column. So if they change the figures, it returns none unless enough of the
// column is bare, and the verdict is the same either way.
fn Column.measure_bare(
  self,
  scan: Scan,
  criteria: Criteria,
  cylinder: Cylinder,
  own: [Point],
) -> Measurement? {
  points = own + @missed_points(scan, cylinder, own)
  whole = try @measure_evenly(scan, criteria, cylinder, points)
  bare = bare_points(scan, cylinder, points)
  measured = try @measure_evenly(scan, criteria, cylinder, bare)
  if measured.is_same_as(whole) { return whole }

  spots = bare.map(point => @spot(cylinder, point))
  seen = coverage(spots, @sheet(), scan.max_gap(), criteria.min_girth_seen)
  is_seen = judge(seen, measured, criteria).verdict is not :unmeasured(_)
  if is_seen and measured.passes(criteria) == whole.passes(criteria) { measured } else { none }
}

// Most of the points are level with the scanner, so a fit to them all can miss a top that has
// slipped. This fits them again, evenly thinned, and returns none if they aren't one cylinder.
fn Column.measure_evenly(
  self,
  scan: Scan,
  criteria: Criteria,
  cylinder: Cylinder,
  points: [Point],
) -> Measurement? {
  samples = thin(points, @sheet(), point => @spot(cylinder, point))
  even = try refine_cylinder(cylinder, samples)
  if scan.is_close_fit(:cylinder(even), samples) {
    @measure_axis(criteria, even, samples)
  } else {
    none
  }
}

// Seen from one side, a taper or a thin wrapping tilts a fit that has one radius. Giving each ring
// a radius of its own cures that, but that fit is noisier, and is tilted more by a board that
// touches the column. So it's only used if it's clearly better, and none is returned if the verdict
// would depend on which was used.
fn Column.measure_axis(self, criteria: Criteria, even: Cylinder, samples: [Point]) -> Measurement? {
  rings = @rings(samples)
  centered = try refine_axis(even, rings)
  (before, after) = (off_center(even, rings), off_center(centered, rings))
  plain = @measure(criteria, even)
  if before - after <= max_chance_gain * after / F64(samples.size) { return plain }

  measured = @measure(criteria, centered)
  if measured.passes(criteria) == plain.passes(criteria) { measured } else { none }
}

// Returns the sum of the squares of the points' distances from their own rings' circles about an
// axis.
fn off_center(cylinder: Cylinder, rings: [List<Point>]) -> F64 {
  rings.filter(ring => not ring.is_empty()).sum(ring => {
    radii = ring.map(point => cylinder.spoke(point).length())
    mean = radii.sum() / F64(radii.size)
    radii.sum(radius => (radius - mean).powi(2))
  })
}

fn Column.sheet(self) -> Sheet {
  Sheet { girth: tau * @radius, height: @top - @bottom, is_ring: true }
}

fn Column.spot(self, cylinder: Cylinder, point: Point) -> Spot {
  spoke = cylinder.spoke(point)
  Spot { along: (spoke.y.atan2(spoke.x) + pi) * @radius, up: point.z - @bottom }
}

// A part that has slipped further than this is clear of the rest, and is found as a cylinder.
const reach = 0.06

const ring_count = 32

// A ring hasn't slipped if no more of its points than this are off the rest's cylinder.
const max_dust_share = 0.05

// A ring that tilts over 8 degrees from the rest was fitted across an edge, like a wrapping's top.
const min_parallel_cosine = 0.99

// A part that has slipped a little crosses the cylinder of the rest, which takes a share of it. The
// search may leave the remainder as clutter, or take it for other shapes. So each ring of the
// column is fitted by itself, and this returns what else lies on those that are shaped like the
// rest.
fn Column.missed_points(self, scan: Scan, cylinder: Cylinder, own: [Point]) -> List<Point> {
  pieces = scan.select(
    shape => not @could_be(shape)
      and cylinder.spoke(shape.center()).length() < 2.0 * @radius + reach,
    point => @is_beside(cylinder, point),
  )
  others = pieces.flat_map(piece => piece.points)
    + scan.clutter.filter(point => @is_beside(cylinder, point))

  max_distance = scan.search.max_distance
  own_rings = @rings(own)
  var missed = List<Point>()
  for i, points in @rings(others) {
    all = own_rings[i] + points
    off_count = points.count(point => cylinder.distance(point) > max_distance)
    if F64(off_count) <= max_dust_share * F64(all.size) { continue }

    ring = fit_most(cylinder, all, max_distance / 3.0) else continue
    has_slipped = cylinder.spoke(ring.center).length() > max_distance / 2.0
      and (ring.radius - cylinder.radius).abs() <= max_distance / 2.0
      and ring.axis.dot(cylinder.axis).abs() >= min_parallel_cosine

    if has_slipped {
      missed += points.filter(point => ring.distance(point) <= max_distance)
    }
  }

  missed
}

fn Column.is_beside(self, cylinder: Cylinder, point: Point) -> Bool {
  @bottom <= point.z <= @top and cylinder.distance(point) < reach
}

fn Column.rings(self, points: [Point]) -> List<List<Point>> {
  var rings = List.filled(ring_count, List<Point>())
  for point in points {
    share = (point.z - @bottom) / (@top - @bottom)
    rings[(share * ring_count).to_int_clamped(0, ring_count - 1)].push(point)
  }

  rings
}

// Dust and tubes may have this share of a ring's points.
const max_dropped_share = 0.2

// Drops the points that are furthest out until the rest lie on one cylinder, and returns that.
fn fit_most(guess: Cylinder, take points: List<Point>, max_roughness: F64) -> Cylinder? {
  min_count = (1.0 - max_dropped_share) * F64(points.size)
  var cylinder = guess
  while F64(points.size) >= min_count {
    cylinder = try refine_cylinder(cylinder, points)
    if Shape.cylinder(cylinder).roughness(points) <= max_roughness { return cylinder }

    points.sort_by(point => cylinder.distance(point))
    points.truncate(points.size * 19 / 20)
  }

  none
}

// Whether it's a cylinder like this column, with its axis inside the column.
fn Column.could_be(self, shape: Shape) -> Bool {
  :cylinder(cylinder) = shape else return false
  level = cylinder.center.z.clamp(@bottom, @top)
  @is_like(cylinder) and (axis_at(cylinder, level) - @center).length() < @radius
}

// Whether it's a part of the column that has slipped too far to be fitted with the rest. A neighbor
// can't overlap the rest, as this does.
fn Column.is_dislodged(self, scan: Scan, rest: Cylinder, shape: Shape) -> Bool {
  :cylinder(cylinder) = shape else return false
  overlap = rest.radius + cylinder.radius - rest.spoke(cylinder.center).length()
  @is_like(cylinder)
    and not @could_be(shape)
    and @bottom < cylinder.center.z < @top
    and overlap > scan.search.max_distance
}

// Whether it's about this size, and roughly upright.
fn Column.is_like(self, cylinder: Cylinder) -> Bool {
  cylinder.axis.z.abs() >= min_alignment_cosine
    and (cylinder.radius - @radius).abs() <= radius_tolerance * @radius
}

fn Column.measure(self, criteria: Criteria, cylinder: Cylinder) -> Measurement {
  Measurement {
    lean: Deviation.of(slope(cylinder)),
    offset: Deviation.of(axis_at(cylinder, @bottom - criteria.foot_band) - @center),
  }
}

fn slope(cylinder: Cylinder) -> PlanPoint { cylinder.axis.xy() / cylinder.axis.z }

fn axis_at(cylinder: Cylinder, level: F64) -> PlanPoint {
  cylinder.center.xy() + slope(cylinder) * (level - cylinder.center.z)
}
