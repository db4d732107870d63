// Measures a straight wall against its design, from either or both of its faces.

import ./coverage { Sheet, Spot, coverage }
import ./scan { Piece, Scan, is_facing }
import ./shapes { PlanPoint, Plane, Point, Shape, is_coordinate }
import ./spread { Spread, centroid }
import ./verdicts { Criteria, Deviation, Finding, Measurement, judge, not_found }

// An upright, straight wall as it was designed. `start` and `end` are the ends of its center line,
// and `bottom` and `top` are the levels of its foot and head.
pub data Wall { start: PlanPoint, end: PlanPoint, thickness: F64, bottom: F64, top: F64 }

pub fn Wall.is_valid(self) -> Bool {
  [@start.x, @start.y, @end.x, @end.y, @thickness, @bottom, @top].all(value => is_coordinate(value))
    and @length() > 0.0
    and @thickness > 0.0
    and @bottom < @top
}

fn Wall.length(self) -> F64 { (@end - @start).length() }
fn Wall.forward(self) -> PlanPoint { (@end - @start) / @length() }
fn Wall.leftward(self) -> PlanPoint { @forward().perpendicular() }

// Returns the finding of the face that stands worse, or if neither was measured, was seen better.
pub fn Wall.check(self, scan: Scan, criteria: Criteria) -> Finding {
  claim if criteria.is_valid() { result.follows(criteria) }

  half = @thickness / 2.0
  left = @check_face(scan, criteria, near: half, designed: half)
  right = @check_face(scan, criteria, near: -half, designed: -half)
  is_left = weight(left, criteria) >= weight(right, criteria)
  (chosen, other) = if is_left { (left, right) } else { (right, left) }
  if other.verdict is not :unmeasured(_) { return chosen }

  // A wall that was built on the wrong side of its line has one face just where the other should
  // be. Its second face, a thickness further on, gives it away.
  side = if is_left { half } else { -half }
  beyond = @check_face(scan, criteria, near: 3.0 * side, designed: side)
  is_shifted = chosen.verdict is not :unmeasured(_) and beyond.verdict is :failed(_)
  if is_shifted { beyond } else { chosen }
}

fn weight(finding: Finding, criteria: Criteria) -> (Int, F64) {
  match finding.verdict {
    :failed(measured) => (3, share_of_tolerance(measured, criteria))
    :passed(measured) => (2, share_of_tolerance(measured, criteria))
    :unmeasured(:not_found) => (0, 0.0)
    :unmeasured(_) => (1, finding.seen.height + finding.seen.girth)
  }
}

fn share_of_tolerance(measured: Measurement, criteria: Criteria) -> F64 {
  max(measured.lean.amount / criteria.max_lean, measured.offset.amount / criteria.max_offset)
}

// Scaffolding stands further than this from a wall.
const usual_reach = 0.1

// Planes that are near a face and aren't part of it, such as a board or a recess, are ignored up to
// this share of the points. Past that, there's no telling which of them is the wall.
const max_stray_share = 0.1

// Looks for a face at `near`, and compares it with one at `designed`. Both are distances to the
// left of the center line.
fn Wall.check_face(self, scan: Scan, criteria: Criteria, near: F64, designed: F64) -> Finding {
  claim if criteria.is_valid() { result.follows(criteria) }

  reach = min(@thickness / 2.0, max(usual_reach, 2.0 * criteria.max_offset))
  pieces = @pieces_near(scan, near, reach)
  if pieces.is_empty() { return not_found }

  found_count = pieces.sum(piece => piece.points.size)
  points = largest_flat_part(scan, pieces)
  forward = @forward()
  spots =
    points.map(point => Spot { along: (point.xy() - @start).dot(forward), up: point.z - @bottom })
  sheet = Sheet { girth: @length(), height: @top - @bottom, is_ring: false }
  seen = coverage(spots, sheet, scan.max_gap(), criteria.min_girth_seen)

  plane = Spread.of(points).plane() else return judge(seen, none, criteria)
  is_regular = scan.is_close_fit(:plane(plane), points)
    and F64(found_count - points.size) <= max_stray_share * F64(found_count)

  judge(seen, if is_regular { @measure(plane, designed) } else { none }, criteria)
}

// Returns the roughly parallel planes whose middles are within reach, cut to the wall's outline.
fn Wall.pieces_near(self, scan: Scan, near: F64, reach: F64) -> List<Piece> {
  (forward, leftward, length) = (@forward(), @leftward(), @length())
  var pieces = scan.select(
    shape => is_facing(shape, leftward),
    point => @bottom <= point.z <= @top and 0.0 <= (point.xy() - @start).dot(forward) <= length,
  )

  pieces.retain(
    piece => ((centroid(piece.points).xy() - @start).dot(leftward) - near).abs() < reach
  )
  pieces
}

// Starts from the largest piece, and adds each other one that lies in a plane with those so far.
fn largest_flat_part(scan: Scan, take pieces: List<Piece>) -> List<Point> {
  pieces.sort_by(piece => -piece.points.size)

  var points = List<Point>()
  for piece in pieces {
    size_before = points.size
    points.extend(piece.points)
    is_in_plane = size_before == 0
      or (Spread.of(points).plane() is some(plane)
        and scan.is_close_fit(:plane(plane), piece.points))

    if not is_in_plane { points.truncate(size_before) }
  }

  points
}

fn Wall.measure(self, plane: Plane, designed: F64) -> Measurement {
  leftward = @leftward()
  facing = plane.normal.xy().dot(leftward)
  at_start = (plane.center - Point.of(@start, @bottom)).dot(plane.normal) / facing - designed
  at_end = (plane.center - Point.of(@end, @bottom)).dot(plane.normal) / facing - designed

  Measurement {
    lean: Deviation.of(leftward * (-plane.normal.z / facing)),
    offset: Deviation.of(leftward * if at_start.abs() >= at_end.abs() { at_start } else { at_end }),
  }
}
