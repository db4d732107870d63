// Finds one face of a rectangular column. It goes by the points and not by the search's planes,
// since those run on into a flush wall, and miss a narrow face.

part terms/faces

import random
import vectors { vec3 }
import ./coverage { Coverage, Sheet, Spot, coverage }
import ./outlines { Outline, Side, next, previous }
import ./reliefs { Relief, Sample, place_of }
import ./scan { Scan, is_among, is_facing }
import ./search { Search }
import ./shapes { Plane, Point }
import ./spread { Spread }
import ./strips { Zone, min_flat_radius }
import ./thinning { thin }
import ./tubes { Tubes }
import ./verdicts { Criteria }

// A face that's irregular or flat counts.
pub type State = unseen | irregular | flat(Plane)

// `points` are what was seen of it.
pub data Face { state: State, points: List<Point> }

pub fn Face.counts(self) -> Bool { @state is not :unseen }

// Where a face is looked for: between its neighbors' planes, as far as those are known. So a column
// that's out of place is followed, and a wall that carries on from its face is left out.
pub data Window { zone: Zone, start: Plane, end: Plane, is_start_found: Bool, is_end_found: Bool }

pub fn Window.of(outline: Outline, side: Side) -> Window {
  Window {
    zone: outline.design[side],
    start: outline.plane(previous(side)),
    end: outline.plane(next(side)),
    is_start_found: outline.found[previous(side)] is not none,
    is_end_found: outline.found[next(side)] is not none,
  }
}

// Returns how far a point is from the nearer end, which is negative outside.
fn Window.inset(self, point: Point) -> F64 { -max(@start.height_of(point), @end.height_of(point)) }

pub fn Window.spot(self, point: Point) -> Spot {
  Spot { along: min(-@start.height_of(point), @zone.length), up: point.z - @zone.corner.z }
}

// What's within reach of a face's designed plane. Tubes, pipes and walls that run into it are no
// sight of the face. But a fit needs them all, since they take the face's noisiest points.
pub data Near { all: List<Point>, sights: List<Point> }

pub fn Near.of(scan: Scan, zone: Zone) -> Near {
  claim every point in result.sights { is_within_reach(scan, zone, point) }

  on_planes = scan.points_on(shape => is_facing(shape, zone.forward.perpendicular()))

  // The search may take a narrow or bent face for a cylinder. A pipe's axis is outside the column.
  on_cylinders = scan.points_on(
    shape => shape is :cylinder(cylinder)
      and (cylinder.radius >= min_flat_radius or zone.relative(cylinder.center).y < 0.0)
  )

  loose = on_cylinders + scan.clutter
  tubes = Tubes.among(loose.map(point => zone.relative(point)), scan.search.max_distance)
  sights = on_planes + loose.filter(point => not tubes.has(zone.relative(point)))
  prove every point in loose { scan.has(point) }
  prove every point in sights { scan.has(point) }

  reach = zone.reach + scan.search.max_distance  // Otherwise it would cut into a face's noise.
  Near {
    all: scan.points().filter(point => zone.relative(point).y.abs() < reach),
    sights: sights.filter(point => zone.relative(point).y.abs() < reach),
  }
}

// Returns about where the face is, if it counts.
pub fn Window.locate(self, scan: Scan, criteria: Criteria, near: Near) -> Plane? {
  points = near.sights.filter(point => @inset(point) >= 0.0)
  if @is_seen(scan, criteria, points) { @rough_plane(scan, points) } else { none }
}

pub fn Window.face(self, scan: Scan, criteria: Criteria, near: Near) -> Face {
  claim every point in result.points { is_among(point, near.sights) }
  claim if result.state is not :unseen { @is_shown_enough(scan.search, criteria, result.points) }

  points = near.sights.filter(point => @inset(point) >= 0.0)
  rough = @rough_plane(scan, points) else return Face { state: :unseen, points: [] }
  on_plane = points.filter(point => rough.distance(point) <= scan.search.max_distance)
  unseen = Face { state: :unseen, points: on_plane }
  if not @is_seen(scan, criteria, points) { return unseen }

  all = near.all.filter(point => @inset(point) >= 0.0)
  var relief = @relief(scan, rough, all) else return unseen
  if not relief.has_enough_lines() { return unseen }

  plane = @flat_plane(scan, criteria, rough, edit relief, all)
    else return Face { state: :irregular, points }
  if @is_seen(scan, criteria, on_plane) {
    Face { state: :flat(plane), points: on_plane }
  } else {
    unseen
  }
}

// A gap that's seen is at most a twelfth of a sheet. This one is three times the face's width, so
// that a narrow face still counts at a slant, and yet two lines of the scan don't make a third of
// it.
fn Window.is_seen(self, scan: Scan, criteria: Criteria, points: [Point]) -> Bool {
  claim if result { @is_shown_enough(scan.search, criteria, points) }

  sheet = Sheet { girth: 3.0 * @zone.length, height: @zone.height, is_ring: false }
  min_girth = criteria.min_girth_seen / 3.0
  seen = coverage(points.map(point => @spot(point)), sheet, scan.max_gap(), min_girth)
  seen.girth >= min_girth and seen.height >= criteria.min_height_seen
}

fn Window.thin(self, points: [Point]) -> List<Point> {
  sheet = Sheet { girth: @zone.length, height: @zone.height, is_ring: false }
  thin(points, sheet, point => @spot(point))
}

pub const max_chamfer = 0.025

// If a third of the samples are on the face, all of these miss it about once in 2,000 times.
const trials = 200
const samples_per_trial = 400

// A board is in front of a face, so a sample that's behind a plane outweighs one that's on it.
const behind_weight = 2.0

// Tries planes through three samples at random, and refits the best to the samples that are on it.
// Returns none if its middle is out of reach.
fn Window.rough_plane(self, scan: Scan, points: [Point]) -> Plane? {
  var samples = @thin(points.filter(point => @inset(point) > max_chamfer))
  var rng = random.new(scan.search.seed)
  if samples.is_empty() { return none }

  rng.shuffle(edit samples)
  planes = List
    .filled_by(trials, _ => List.filled_by(3, _ => samples[rng.below(samples.size)]))
    .filter_map(three => @plane_through(three))

  band = scan.search.max_distance / 2.0
  best = try planes.max_by(plane => samples.first_items(samples_per_trial).sum(sample => {
    height = plane.height_of(sample) / band
    if height < -2.0 { -behind_weight } else { max(1.0 - height * height, 0.0) }
  }))

  plane = try @plane_through(samples.filter(sample => best.distance(sample) <= band))
  if @zone.relative(plane.center).y.abs() < @zone.reach { plane } else { none }
}

// Returns the plane of least squares with its normal outward, if it faces roughly as designed.
fn Window.plane_through(self, points: [Point]) -> Plane? {
  if points.is_empty() { return none }

  plane = try Spread.of(points).plane()
  outward = @zone.forward.perpendicular()
  if not is_facing(:plane(plane), outward) { return none }
  Plane { ..plane, normal: plane.normal * F64(1.0).copysign(plane.normal.xy().dot(outward)) }
}

// Returns what's between the chamfers.
fn Window.relief(self, scan: Scan, rough: Plane, points: [Point]) -> Relief? {
  max_distance = scan.search.max_distance
  inner = @drawn_in(points.filter(point => rough.height_of(point) <= max_distance))
  samples = points.map(point => Sample {
    at: @relative(rough, point),
    inset: inner.inset(point) - max_chamfer - max_distance / 2.0,
  })

  Relief.of(samples, @zone.height, max_distance)
}

// With more of a face covered than this, what's bare has to count by itself.
const max_covered_share = 0.1

// Returns the plane of what's bare, or none if the points aren't one flat face with boards on it.
fn Window.flat_plane(
  self,
  scan: Scan,
  criteria: Criteria,
  rough: Plane,
  edit relief: Relief,
  points: [Point],
) -> Plane? {
  fit = try relief.fit_bare()
  bare = points.filter(point => relief.is_bare_at(@relative(rough, point)))
  if relief.has_recess() or relief.has_band() or not relief.has_enough_bare_lines() { return none }
  if relief.covered_share() > max_covered_share and not @is_seen(scan, criteria, bare) {
    return none
  }

  // The fit says how far the face is out from the rough plane, at each place on it.
  slope = rough.normal + @start.normal * fit.y - vec3(0.0, 0.0, fit.z)
  out = fit.dot(place_of(@relative(rough, rough.center)))
  plane = Plane {
    center: rough.center + slope * (out / slope.length_squared()),
    normal: try slope.normalize(),
  }

  if not bare.is_empty() and scan.is_close_fit(:plane(plane), bare) { plane } else { none }
}

// Returns how far a point is along the face, out from a plane, and up.
fn Window.relative(self, plane: Plane, point: Point) -> Point {
  vec3(-@start.height_of(point), plane.height_of(point), point.z - @zone.corner.z)
}

// Where a neighbor wasn't found, the column may be narrower than designed, and then its chamfer is
// at the last of these points.
fn Window.drawn_in(self, points: [Point]) -> Window {
  Window {
    ..self,
    start: if @is_start_found { @start } else { moved_to_last(@start, points) },
    end: if @is_end_found { @end } else { moved_to_last(@end, points) },
  }
}

// The last one in 200 may be dust.
fn moved_to_last(plane: Plane, points: [Point]) -> Plane {
  heights = points.map(point => plane.height_of(point)).sorted()
  last = heights.get(heights.size - 1 - heights.size / 200) else return plane
  Plane { ..plane, center: plane.center + plane.normal * last }
}
