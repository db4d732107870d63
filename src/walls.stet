// Measures a straight wall against its design, from either or both of its faces.

part terms/walls

import ./coverage { Coverage, Sheet, Spot, coverage }
import ./scan { Piece, Scan, is_among, is_facing }
import ./shapes { PlanPoint, Plane, Point, Shape, is_coordinate }
import ./sights { Sight, is_seen_throughout, unseen_part }
import ./spread { Spread, centroid }
import ./stretches { find_second_faces, find_stretches }
import ./strips { Zone }
import ./thinning { thin }
import ./verdicts { Criteria, Deviation, Finding, Measurement, judge, not_found }
import ./views { View }

// An upright, straight wall as it was designed. `start` and `end` are the ends of its center line,
// and `bottom` and `top` are the levels of its foot and head.
pub data Wall { start: PlanPoint, end: PlanPoint, thickness: F64, bottom: F64, top: F64 }

pub fn Wall.is_valid(self) -> Bool {
  [@start.x, @start.y, @end.x, @end.y, @thickness, @bottom, @top].all(value => is_coordinate(value))
    and @length() > 0.0
    and @thickness > 0.0
    and @bottom < @top
}

fn Wall.length(self) -> F64 { (@end - @start).length() }
fn Wall.forward(self) -> PlanPoint { (@end - @start) / @length() }
fn Wall.leftward(self) -> PlanPoint { @forward().perpendicular() }

// Judges each face as a whole, and then by its stretches. A pass needs a sight of every 2 m.
// The bands have been cut off it, so its designed bottom is `foot_band` below its own.
pub fn Wall.check(self, scan: Scan, criteria: Criteria) -> Finding {
  claim if criteria.is_valid() { result.follows(criteria) }
  claim if criteria.is_valid() {
    (result.verdict is :passed(_)) == @deserves_pass(scan, criteria)
  }

  claim @was_seen(scan, criteria, result)
  claim result.is_plain()

  // It takes the face that stands worse, or if neither was measured, the one that was seen better.
  half = @thickness / 2.0
  left = @check_face(scan, criteria, near: half, designed: half)
  right = @check_face(scan, criteria, near: -half, designed: -half)
  is_left = weight(left.finding, criteria) >= weight(right.finding, criteria)
  (chosen, other) = if is_left {
    (left.finding, right.finding)
  } else {
    (right.finding, left.finding)
  }

  (left_view, right_view) = (@view(scan, criteria, half), @view(scan, criteria, -half))
  (left_sight, right_sight) = (Sight.of(left_view), Sight.of(right_view))
  var parts = measure_parts(scan, criteria, left_view, left)
    + measure_parts(scan, criteria, right_view, right)
    + @second_faces(scan, criteria, left_sight, right_sight)

  prove identical(left_view, @stated_view(scan, criteria, half))
  prove identical(right_view, @stated_view(scan, criteria, -half))
  prove if criteria.is_valid() {
    are_sound(parts, criteria)
      == (left.is_sound(scan, criteria, left_view)
        and right.is_sound(scan, criteria, right_view)
        and @has_no_misplaced_part(scan, criteria, left_sight, right_sight))
  }

  // A wall that was built on the wrong side of its line has one face just where the other should
  // be. Its second face, a thickness further on, gives it away.
  if other.verdict is :unmeasured(_) and chosen.verdict is not :unmeasured(_) {
    side = if is_left { half } else { -half }
    beyond = @check_face(scan, criteria, near: 3.0 * side, designed: side).finding
    if beyond.verdict is :failed(_) { return beyond }
    if beyond.verdict is :unmeasured(:irregular) { parts.push(none) }
  }

  finding = @judge_parts(scan, criteria, chosen, parts)
  if finding.verdict is :passed(_)
      and unseen_part(left_sight, right_sight, criteria) is some(place) {
    return Finding { ..finding, verdict: :unmeasured(:part_unseen), unseen_at: place }
  }

  finding
}

// Returns what's within reach of a face that's this far to the left of the center line.
fn Wall.view(self, scan: Scan, criteria: Criteria, side: F64) -> View {
  View.new(scan, Zone {
    corner: Point.of(@start + @leftward() * side, @bottom),
    forward: @forward(),
    length: @length(),
    height: @top - @bottom,
    reach: @reach(criteria),
  })
}

// Returns how each 2 m stands that's on the wrong side of its line, with none if it's irregular.
fn Wall.second_faces(
  self,
  scan: Scan,
  criteria: Criteria,
  left: Sight,
  right: Sight,
) -> List<Measurement?> {
  claim are_sound(result, criteria) == @has_no_misplaced_part(scan, criteria, left, right)

  find_second_faces(scan, left, right, @thickness, criteria)
    + find_second_faces(scan, right, left, -@thickness, criteria)
}

// Returns how each stretch of a face stands, with none for one that's irregular. A face that failed
// as a whole is one part, unless it isn't flat and has a stretch that shows what's out. A warped
// face is an irregular part too, since the other face may show only what's sound.
fn measure_parts(scan: Scan, criteria: Criteria, view: View, face: Face) -> List<Measurement?> {
  claim if face.finding.follows(criteria) {
    are_sound(result, criteria) == face.is_sound(scan, criteria, view)
  }

  stretches = find_stretches(scan, view, face.plane, criteria)
  var parts = stretches.map(stretch => stretch.measurement)
  if face.is_warped { parts.push(none) }

  :failed(whole) = face.finding.verdict else return parts
  is_flat = stretches.all(stretch => stretch.is_on_whole)
  if is_flat or worst_failure(parts, criteria) is none { [whole] } else { parts }
}

// Returns the finding on the wall as a whole, unless one of its parts is irregular or fails.
fn Wall.judge_parts(
  self,
  scan: Scan,
  criteria: Criteria,
  whole: Finding,
  parts: [Measurement?],
) -> Finding {
  spec is_sound = are_sound(parts, criteria)

  claim if whole.follows(criteria) { result.follows(criteria) }

  // No wall is passed while a part of it is out, and a wall with no such part keeps its finding.
  claim if whole.follows(criteria) and result.verdict is :passed(_) { is_sound }
  claim if is_sound { identical(result, whole) }
  claim if whole.is_plain() { result.is_plain() }

  claim identical(result.seen, whole.seen)
    or @was_seen_at(scan, criteria, result.seen, @thickness / 2.0)
    or @was_seen_at(scan, criteria, result.seen, -(@thickness / 2.0))

  worst = worst_failure(parts, criteria)
  if worst is none and parts.all(part => part is not none) { return whole }
  if worst is some(measured) and whole.verdict == :failed(measured) { return whole }

  // Such a wall lies in several planes, and `whole` only has what was seen of the largest.
  var views =
    [@thickness / 2.0, -(@thickness / 2.0)].map(side => @seen_of_all(scan, criteria, side))

  views.push(whole.seen)
  views.sort_by(seen => -seen.height - seen.girth)

  for seen in views {
    finding = judge(seen, worst, criteria)
    if finding.verdict is :failed(_) | :unmeasured(:irregular) { return finding }
  }

  whole  // It was seen too little.
}

fn Wall.seen_of_all(self, scan: Scan, criteria: Criteria, side: F64) -> Coverage {
  claim @was_seen_at(scan, criteria, result, side)

  points = @pieces_near(scan, criteria, side).flat_map(piece => piece.points)
  prove every point in points { @owns(scan, criteria, side, point) }
  @seen(scan, points, criteria.min_girth_seen)
}

fn worst_failure(parts: [Measurement?], criteria: Criteria) -> Measurement? {
  failures = parts.filter_map(part => part).filter(measured => not measured.passes(criteria))
  try failures.max_by(measured => share_of_tolerance(measured, criteria))
}

fn weight(finding: Finding, criteria: Criteria) -> (Int, F64) {
  match finding.verdict {
    :failed(measured) => (3, share_of_tolerance(measured, criteria))
    :passed(measured) => (2, share_of_tolerance(measured, criteria))
    :unmeasured(:not_found) => (0, 0.0)
    :unmeasured(_) => (1, finding.seen.height + finding.seen.girth)
  }
}

fn share_of_tolerance(measured: Measurement, criteria: Criteria) -> F64 {
  max(measured.lean.amount / criteria.max_lean, measured.offset.amount / criteria.max_offset)
}

// Scaffolding stands further than this from a wall.
const usual_reach = 0.1

// How far from its design a face is looked for.
pub fn reach_for(thickness: F64, criteria: Criteria) -> F64 {
  min(thickness / 2.0, max(usual_reach, 2.0 * criteria.max_offset))
}

fn Wall.reach(self, criteria: Criteria) -> F64 { reach_for(@thickness, criteria) }

// Planes that are near a face and aren't part of it, such as a board or a recess, are ignored up to
// this share of the points. Past that, there's no telling which of them is the wall.
const max_stray_share = 0.1

// A top that has slipped has few of the points if the scanner is close. So strays that run along
// this much of what was seen of the face are held to the same share of its height.
const min_band_girth = 2.0 / 3.0

// A face as a whole, and the plane that it was measured from.
data Face {
  finding: Finding,
  plane: Plane? = none,

  // Whether it's irregular in a way that a sheet against a part of it doesn't explain.
  is_warped: Bool = false,
}

// Looks for a face at `near`, and compares it with one at `designed`. Both are distances to the
// left of the center line.
fn Wall.check_face(self, scan: Scan, criteria: Criteria, near: F64, designed: F64) -> Face {
  claim if criteria.is_valid() { result.finding.follows(criteria) }
  claim @was_seen_at(scan, criteria, result.finding.seen, near)
  claim result.finding.is_plain()

  pieces = @pieces_near(scan, criteria, near)
  if pieces.is_empty() { return Face { finding: not_found } }

  (points, strays) = largest_flat_part(scan, pieces)
  seen = @seen(scan, points, criteria.min_girth_seen)

  // Most of the points are level with the scanner, so a fit to them all can miss the top.
  forward = @forward()
  samples = thin(points, @sheet(), point => @spot(forward, point))
  plane = Spread.of(samples).plane() else return Face { finding: judge(seen, none, criteria) }
  is_flat = scan.is_close_fit(:plane(plane), points)
  is_regular = is_flat
    and F64(strays.size) <= max_stray_share * F64(points.size + strays.size)
    and not @is_band(scan, strays, seen)

  finding =
    judge(seen, if is_regular { @measure(criteria, plane, designed) } else { none }, criteria)
  is_warped = finding.verdict is :unmeasured(:irregular)
    and (not is_flat or @is_band(scan, strays, @seen_of_all(scan, criteria, near)))
  Face { finding, plane, is_warped }
}

fn Wall.is_band(self, scan: Scan, strays: [Point], seen: Coverage) -> Bool {
  @seen(scan, strays, min_band_girth * seen.girth).height > max_stray_share
}

fn Wall.sheet(self) -> Sheet {
  Sheet { girth: @length(), height: @top - @bottom, is_ring: false }
}

fn Wall.spot(self, forward: PlanPoint, point: Point) -> Spot {
  Spot { along: (point.xy() - @start).dot(forward), up: point.z - @bottom }
}

fn Wall.seen(self, scan: Scan, points: [Point], min_girth: F64) -> Coverage {
  claim @is_shown(scan, min_girth, result, points)

  forward = @forward()
  coverage(points.map(point => @spot(forward, point)), @sheet(), scan.max_gap(), min_girth)
}

// Returns the roughly parallel planes whose middles are within reach, cut to the wall's outline.
fn Wall.pieces_near(self, scan: Scan, criteria: Criteria, near: F64) -> List<Piece> {
  claim every piece in result {
    every point in piece.points { @owns(scan, criteria, near, point) }
  }

  (forward, leftward, length, reach) = (@forward(), @leftward(), @length(), @reach(criteria))
  var pieces = scan.select(
    shape => is_facing(shape, leftward),
    point => @bottom <= point.z <= @top and 0.0 <= (point.xy() - @start).dot(forward) <= length,
  )

  pieces.retain(
    piece => ((centroid(piece.points).xy() - @start).dot(leftward) - near).abs() < reach
  )
  pieces
}

// Starts from the largest piece, and adds each other one that lies in a plane with those so far.
// Returns their points, and the points of the rest.
fn largest_flat_part(scan: Scan, take pieces: List<Piece>) -> (List<Point>, List<Point>) {
  claim every point in result.0 {
    any piece in old pieces { is_among(point, piece.points) }
  }

  pieces.sort_by(piece => -piece.points.size)

  var points = List<Point>(), strays = List<Point>()
  for piece in pieces {
    size_before = points.size
    points.extend(piece.points)
    is_in_plane = size_before == 0
      or (Spread.of(points).plane() is some(plane)
        and scan.is_close_fit(:plane(plane), piece.points))

    if not is_in_plane {
      points.truncate(size_before)
      strays.extend(piece.points)
    }
  }

  (points, strays)
}

fn Wall.measure(self, criteria: Criteria, plane: Plane, designed: F64) -> Measurement {
  (leftward, level) = (@leftward(), @bottom - criteria.foot_band)
  facing = plane.normal.xy().dot(leftward)
  at_start = (plane.center - Point.of(@start, level)).dot(plane.normal) / facing - designed
  at_end = (plane.center - Point.of(@end, level)).dot(plane.normal) / facing - designed

  Measurement {
    lean: Deviation.of(leftward * (-plane.normal.z / facing)),
    offset: Deviation.of(leftward * if at_start.abs() >= at_end.abs() { at_start } else { at_end }),
  }
}
