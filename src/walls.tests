import vectors { vec2, vec3 }
import ./scenes { east, error_of, far_away, noisy, north, origin, panel, scaffold, scanned, up }
import ./shapes { Cylinder }
import ./verdicts { Verdict }

// It runs east, so its faces are 0.1 to the north and the south.
const design = Wall {
  start: vec2(0.0, 0.0),
  end: vec2(3.0, 0.0),
  thickness: 0.2,
  bottom: 0.0,
  top: 3.0,
}

// Returns a whole face whose foot is this far north, and whose head is `tilt` further.
fn face(foot: F64, tilt: F64 = 0.0) -> List<Point> {
  panel(north * foot, east * 3.0, up * 3.0 + north * tilt)
}

fn verdict_on(points: [Point], seed: Int = 1) -> Verdict {
  design.check(scanned(points, seed), Criteria {}).verdict
}

test "lean and offset are measured from either face, whichever way the wall runs" {
  (forward, leftward) =
    each((east, north), (-north, east), (vec3(0.6, 0.8, 0.0), vec3(-0.8, 0.6, 0.0)))
  wall = Wall {
    start: far_away.xy(),
    end: (far_away + forward * 3.0).xy(),
    thickness: 0.2,
    bottom: far_away.z,
    top: far_away.z + 3.0,
  }

  foot = far_away + leftward * (each(0.1, -0.1) + 0.012)
  finding =
    wall.check(scanned(panel(foot, forward * 3.0, up * 3.0 - leftward * 0.006)), Criteria {})
  :passed(measured) = finding.verdict else panic("{finding}")
  expect error_of(measured.lean, leftward.xy() * -0.002) < 0.0001
  expect error_of(measured.offset, leftward.xy() * 0.012) < 0.0005
  expect finding.seen.height > 0.99 and finding.seen.girth > 0.97
}

test "a wall fails if either face leans" {
  side = each(0.1, -0.1)
  expect verdict_on(face(side) + face(-side, each(0.009, -0.009, 0.1))) is :failed(_)
}

test "a wall that's skewed on the plan is offset by its worse end" {
  (start, end) = each((0.0, 0.03), (0.03, 0.0))
  points = panel(north * (0.1 + start), east * 3.0 + north * (end - start), up * 3.0)
  expect verdict_on(points) is :failed(measured)
    and error_of(measured.offset, vec2(0.0, 0.03)) < 0.001
}

test "a wall on the wrong side of its line fails by the whole distance" {
  shift = each(0.2, -0.2, 0.12)
  expect verdict_on(face(shift + 0.1) + face(shift - 0.1)) is :failed(measured)
    and error_of(measured.offset, vec2(0.0, shift)) < 0.001
}

test "a wall on the wrong side of its line isn't passed for having a sheet on its far face" {
  side = each(1.0, -1.0)
  sheet = panel(vec3(1.0, 0.35 * side, 0.0), east * 1.2, up * 2.4)
  far = face(0.3 * side).filter(point => not (1.0 < point.x < 2.2 and point.z < 2.4))
  expect verdict_on(face(0.1 * side) + far + sheet) == :unmeasured(:irregular)
}

test "a wall that was barely seen is unmeasured" {
  expect verdict_on(panel(north * 0.1, east * 0.95, up * 3.0)) == :unmeasured(:too_little_girth)
  expect verdict_on(panel(north * 0.1, east * 3.0, up * 1.75)) == :unmeasured(:too_little_height)
}

test "pieces between shadows add up" {
  strips = [0.0, 1.2, 2.4].flat_map(x => panel(vec3(x, 0.1, 0.0), east * 0.5, up * 3.0))
  expect verdict_on(strips) is :passed(_)
}

test "a small board on the wall doesn't change its lean" {
  board = panel(vec3(1.0, 0.118, 2.2), east * 0.8, up * 0.8)
  expect verdict_on(face(0.1) + board) is :passed(measured) and measured.lean.amount < 0.0001
}

test "a wall with a step, or behind a large upright sheet, is irregular" {
  lower = panel(north * 0.1, east * 3.0, up * 2.3)
  upper = panel(vec3(0.0, 0.1 + each(0.02, -0.05), 2.3), east * 3.0, up * 0.7)
  expect verdict_on(lower + upper) == :unmeasured(:irregular)
}

// Checks a wall that's too short to have stretches. Most of its points are level with a scanner.
fn verdict_on_short(top: [Point]) -> Verdict {
  body = panel(north * 0.1, east * 0.6, up * 2.5)
    + panel(vec3(0.0, 0.1, 1.2), east * 0.6, up * 0.6).repeat(12)
  Wall { ..design, end: vec2(0.6, 0.0) }.check(scanned(body + top), Criteria {}).verdict
}

test "a slipped top counts, however few of the points it has" {
  slip = each(0.013, -0.02, 0.06)
  expect verdict_on_short(panel(vec3(0.0, 0.1 + slip, 2.5), east * 0.6, up * 0.5)) is :failed(_)
    | :unmeasured(:irregular)
}

test "a slipped top counts, whatever the search took it for" {
  length = each(0.6, 1.5, 3.0)
  var scan = scanned(panel(north * 0.1, east * length, up * 2.5))
  top = noisy(panel(vec3(0.0, 0.13, 2.5), east * length, up * 0.5))
  if each(true, false) {
    scan.clutter += top
  } else {
    shape = Shape.cylinder(Cylinder { center: vec3(0.0, 2.125, 2.75), axis: east, radius: 2.0 })
    scan.pieces.push(Piece { shape, points: top })
  }

  wall = Wall { ..design, end: vec2(length, 0.0) }
  expect wall.check(scan, Criteria {}).verdict == :unmeasured(:irregular)
}

test "a top that has slipped or bent on one face isn't cleared by the foot of the other" {
  (slip, bend) = each((0.03, 0.0), (0.0, 0.05))
  body = [0.1, -0.1].flat_map(side => panel(north * side, east * 1.5, up * 2.4))
  top = panel(vec3(0.0, 0.1 + slip, 2.4), east * 1.5, up * 0.6 + north * bend)
  wall = Wall { ..design, end: vec2(1.5, 0.0) }
  expect wall.check(scanned(body + top), Criteria {}).verdict == :unmeasured(:irregular)
}

test "a sheet against one face doesn't stop the other from passing the wall" {
  length = each(1.5, 3.0)
  sheet = panel(vec3(0.2, 0.14, 0.0), east * 0.7, up * 2.4)
  around = panel(north * 0.1, east * length, up * 3.0)
    .filter(point => not (0.2 < point.x < 0.9 and point.z < 2.4))
  behind = panel(north * -0.1, east * length, up * 3.0)

  wall = Wall { ..design, end: vec2(length, 0.0) }
  expect wall.check(scanned(around + sheet), Criteria {}).verdict == :unmeasured(:irregular)
  expect wall.check(scanned(around + sheet + behind), Criteria {}).verdict is :passed(_)
}

test "a board at the top that doesn't run along the wall isn't taken for a slip" {
  board = panel(vec3(0.0, 0.12, 2.5), east * 0.3, up * 0.5)
  expect verdict_on_short(board + panel(vec3(0.3, 0.1, 2.5), east * 0.3, up * 0.5)) is :passed(_)
}

test "a top that's bent too sharply to pass for a wall still counts against it" {
  lower = panel(north * 0.1, east * 3.0, up * 2.5)
  upper = panel(vec3(0.0, 0.1, 2.5), east * 3.0, up * 0.5 + north * 0.15)
  expect verdict_on(lower + upper, each(0..3)) == :unmeasured(:irregular)
}

test "a wall's lean isn't hidden by the plumb wall that it continues" {
  tilt = each(0.009, 0.012, 0.02)
  neighbor = panel(vec3(3.0, 0.1, 0.0), east * 6.0, up * 3.0)
  expect verdict_on(face(0.1, tilt) + neighbor, each(0..4)) is :failed(measured)
    and error_of(measured.lean, vec2(0.0, tilt / 3.0)) < 0.0001
}

test "scaffolding, another wall or the floor isn't taken for the wall" {
  other = each(scaffold(north * 0.1), face(0.3), face(1.0), panel(-north, east * 3.0, north * 2.0))
  expect verdict_on(other) == :unmeasured(:not_found)
}

// Checks a wall that's 7 m long and runs southwest, far from the origin. Each part is a length of a
// face, given as where it starts and ends, and how far to the left its foot and its head are.
fn check_long(parts: [(F64, F64, F64, F64)]) -> Finding {
  wall = Wall {
    start: far_away.xy(),
    end: (far_away + southwest * 7.0).xy(),
    thickness: 0.2,
    bottom: far_away.z,
    top: far_away.z + 2.0,
  }

  points = parts.flat_map(((from, to, foot, head)) => {
    corner = far_away + southwest * from + southeast * foot
    panel(corner, southwest * (to - from), up * 2.0 + southeast * (head - foot))
  })

  wall.check(scanned(points), Criteria {})
}

const southwest: Point = vec3(-0.6, -0.8, 0.0)
const southeast: Point = vec3(0.8, -0.6, 0.0)

test "a wall fails by its worst stretch, and all of its pours count as seen" {
  finding = check_long([(0.0, 2.3, 0.1, 0.1), (2.3, 4.6, 0.13, 0.13), (4.6, 7.0, 0.06, 0.06)])
  :failed(measured) = finding.verdict else panic("{finding}")
  expect error_of(measured.offset, southeast.xy() * -0.04) < 0.001
  expect finding.seen.girth > 0.95
}

test "a stretch counts on a face that was otherwise unseen" {
  expect check_long([(0.0, 7.0, 0.1, 0.1), (3.0, 5.0, -0.1, -0.11)]).verdict is :failed(measured)
    and error_of(measured.lean, southeast.xy() * -0.005) < 0.0005
}

test "a wall that was seen too little stays unmeasured, though a stretch is out" {
  expect check_long([(3.0, 5.1, 0.14, 0.14)]).verdict == :unmeasured(:too_little_girth)
}

test "a stretch that's out of reach counts as unseen" {
  finding = check_long([(0.0, 4.8, 0.1, 0.1), (4.8, 7.0, 0.21, 0.21)])
  expect finding.verdict == :unmeasured(:part_unseen) and finding.seen.girth < 0.7
  expect finding.unseen_at is some(place) and 5.7 < place <= 6.0
}

test "a part that's hidden on one face may be seen on the other" {
  expect check_long([(0.0, 4.0, 0.1, 0.1), (3.0, 7.0, -0.1, -0.1)]).verdict is :passed(_)
}

test "a wall that fails stays failed, though a part of it wasn't seen" {
  finding = check_long([(0.0, 4.0, 0.13, 0.13)])
  expect finding.verdict is :failed(_) and finding.unseen_at is none
}

// Returns both faces of a wall whose last 2.5 m is this far to the left.
fn with_end_at(offset: F64) -> List<(F64, F64, F64, F64)> {
  [0.1, -0.1].flat_map(side => [(0.0, 4.5, side, side), (4.5, 7.0, side + offset, side + offset)])
}

test "a part that's about a thickness out fails by the whole distance" {
  offset = each(0.2, -0.2, 0.14, -0.26)
  expect check_long(with_end_at(offset)).verdict is :failed(measured)
    and error_of(measured.offset, southeast.xy() * offset) < 0.001
}

test "that part is irregular if its second face isn't flat" {
  ribs = List.filled_by(5, i => {
    (from, out) = (4.5 + 0.5 * F64(i), if i % 2 == 0 { 0.28 } else { 0.32 })
    (from, from + 0.5, out, out)
  })

  expect check_long([(0.0, 7.0, 0.1, 0.1), (0.0, 4.5, -0.1, -0.1)] + ribs).verdict
    == :unmeasured(:irregular)
}

test "a second face counts if a third of it shows, unless the wall was only seen from its side" {
  parts = [(0.0, 7.0, 0.1, 0.1), (5.5, 6.5, 0.3, 0.3)]
  expect check_long(parts + [(0.0, 4.5, -0.1, -0.1)]).verdict is :failed(_)
  expect check_long(parts).verdict is :passed(_)
}

test "a hoarding is taken for a second face, unless the wall's own is seen behind it" {
  parts = [(0.0, 7.0, 0.1, 0.1), (4.5, 6.7, 0.3, 0.3)]
  expect check_long(parts).verdict is :failed(_)
  expect check_long(parts + [(0.0, 7.0, -0.1, -0.1)]).verdict is :passed(_)
}

test "one that's long enough to be the wall's other face, a thickness further on, fails it" {
  expect check_long([(0.0, 4.0, 0.1, 0.1), (4.0, 7.0, 0.21, 0.21)]).verdict is :failed(_)
}
