// Measures a rectangular column against its design, from two or more of its faces.

part terms/rectangles

import vectors { vec2 }
import ./coverage { Coverage, Sheet, Spot, coverage }
import ./faces { Face, Near, Window, is_near_plane }
import ./outlines { Outline, Side, for_each_side, next, sides }
import ./scan { Scan, is_among, min_alignment_cosine }
import ./shapes { PlanPoint, Point, Shape, is_coordinate }
import ./solidity { is_solid }
import ./strips { Zone }
import ./tubes { max_tube_width }
import ./verdicts { Criteria, Finding, judge, not_found }
import ./walls { reach_for }

// An upright, rectangular column as it was designed. `angle` is the direction of its width, in
// degrees counterclockwise from east, and `bottom` and `top` are the levels of its two ends.
pub data Rectangle { center: PlanPoint, width: F64, depth: F64, angle: F64, bottom: F64, top: F64 }

pub fn Rectangle.is_valid(self) -> Bool {
  [@center.x, @center.y, @width, @depth, @angle, @bottom, @top].all(value => is_coordinate(value))
    and @width > 0.0
    and @depth > 0.0
    and @bottom < @top
}

// The bands have been cut off it, so its designed bottom is `foot_band` below its own.
pub fn Rectangle.check(self, scan: Scan, criteria: Criteria) -> Finding {
  claim if criteria.is_valid() { result.follows(criteria) }
  claim @was_seen(scan, criteria, result.seen)
  claim if criteria.is_valid() { @is_judged_right(scan, criteria, result) }

  survey = @survey(scan, criteria)
  seen = @seen(scan, criteria, survey)
  if seen.girth == 0.0 { return not_found }

  outline = survey.outline
  is_regular = survey.is_solid and survey.faces.all(face => face.state is not :irregular)
  finding = judge(seen, if is_regular { outline.measure() } else { none }, criteria)
  if finding.verdict is :unmeasured(:too_little_girth | :too_little_height) { return finding }
  if not sides.any(side => survey.faces[side].counts() and survey.faces[next(side)].counts()) {
    return Finding { verdict: :unmeasured(:one_direction), seen }
  }

  if not is_regular { return finding }
  Finding {
    ..finding,
    twist: outline.twist(),
    built_width: outline.size(0),
    built_depth: outline.size(1),
  }
}

// The faces were looked for between the planes of `rough`, and `outline` has the flat ones' planes.
data Survey { rough: Outline, faces: List<Face>, outline: Outline, is_solid: Bool }

fn Rectangle.survey(self, scan: Scan, criteria: Criteria) -> Survey {
  claim @is_surveyed(scan, criteria, result)

  design = for_each_side(side => @zone(criteria, side))
  nearby = @surroundings(scan, criteria)
  near = design.map(zone => Near.of(nearby, zone))

  // Each face ends at its neighbors, so they're all found roughly before any is measured.
  rough = Outline {
    design,
    found: for_each_side(side => {
      Window.of(Outline { design }, side).locate(nearby, criteria, near[side])
    }),
  }

  faces = sides.map(side => Window.of(rough, side).face(nearby, criteria, near[side]))
  outline = Outline {
    design,
    found: for_each_side(side => if faces[side].state is :flat(plane) { plane } else { none }),
    foot_band: criteria.foot_band,
  }

  Survey { rough, faces, outline, is_solid: is_solid(nearby, outline) }
}

// Returns the direction of its width.
fn Rectangle.axis(self) -> PlanPoint { vec2(@angle.to_radians().cos(), @angle.to_radians().sin()) }

// Returns where a face is designed, and how far from there it's looked for.
fn Rectangle.zone(self, criteria: Criteria, side: Side) -> Zone {
  claim identical(result, @stated_zone(criteria, side))

  (x, y) = (@axis(), @axis().perpendicular())
  (outward, across, length) = match side {
    0 => (x, @width, @depth)
    1 => (-y, @depth, @width)
    2 => (-x, @width, @depth)
    3 => (y, @depth, @width)
  }

  forward = -outward.perpendicular()
  Zone {
    corner: Point.of(@center + (outward * across - forward * length) / 2.0, @bottom),
    forward,
    length,
    height: @top - @bottom,
    reach: reach_for(across, criteria),
  }
}

// Returns the part of the scan that's around it, without the floor and the ceiling. It reaches a
// tube's width beyond where a face could be, since a sliver of a tube wouldn't look round.
fn Rectangle.surroundings(self, scan: Scan, criteria: Criteria) -> Scan {
  claim identical(result.search, scan.search)
  claim every point: Point {
    if result.has(point) { scan.has(point) and @spans(scan, point) }
  }

  axis = @axis()
  half = vec2(
    @width / 2.0 + reach_for(@width, criteria) + max_tube_width,
    @depth / 2.0 + reach_for(@depth, criteria) + max_tube_width,
  )

  margin = scan.search.max_distance
  middle = Point.of(@center, (@bottom + @top) / 2.0)
  radius = Point.of(half, (@top - @bottom) / 2.0).length() + margin
  scan.part(
    shape => not is_level(shape) and shape.distance(middle) <= radius,
    point => {
      from_center = point.xy() - @center
      from_center.dot(axis).abs() < half.x
        and from_center.cross(axis).abs() < half.y
        and @bottom + margin < point.z < @top - margin
    },
  )
}

fn is_level(shape: Shape) -> Bool {
  shape is :plane(plane) and plane.normal.z.abs() >= min_alignment_cosine
}

// Unrolls the four faces into one ring.
fn Rectangle.seen(self, scan: Scan, criteria: Criteria, survey: Survey) -> Coverage {
  claim @is_shown(scan, criteria, survey, result)

  spots = survey.spots(0, 0.0)
    + survey.spots(1, @depth)
    + survey.spots(2, @depth + @width)
    + survey.spots(3, 2.0 * @depth + @width)

  sheet = Sheet { girth: 2.0 * (@width + @depth), height: @top - @bottom, is_ring: true }
  coverage(spots, sheet, scan.max_gap(), criteria.min_girth_seen)
}

fn Survey.spots(self, side: Side, start: F64) -> List<Spot> {
  window = Window.of(@rough, side)
  @faces[side].points.map(point => {
    spot = window.spot(point)
    Spot { ..spot, along: start + spot.along }
  })
}
