import vectors { vec2, vec3 }
import ./scenes {
  east, error_of, far_away, noisy, north, origin, panel, scaffold, scanned, shaft, up,
}
import ./shapes { Point }
import ./verdicts { Verdict }

const design = Column { center: vec2(0.0, 0.0), radius: 0.25, bottom: 0.0, top: 3.0 }

fn verdict_on(points: [Point], seed: Int = 1) -> Verdict {
  design.check(scanned(points, seed), Criteria {}).verdict
}

test "lean and offset are measured to a millimeter, on a national grid" {
  column = Column { ..design, center: far_away.xy(), bottom: far_away.z, top: far_away.z + 3.0 }
  points = shaft(far_away + vec3(0.012, -0.005, 0.0), vec3(-0.003, 0.004, 3.0), 0.25, 0.45)
  finding = column.check(scanned(points, each(0..4)), Criteria {})
  :passed(measured) = finding.verdict else panic("{finding}")
  expect error_of(measured.lean, vec2(-0.003, 0.004) / 3.0) < 0.001 / 3.0
  expect error_of(measured.offset, vec2(0.012, -0.005)) < 0.001
  expect finding.seen.height > 0.99 and finding.seen.girth.is_near(0.45, 0.01)
}

test "a column that leans or is out of place fails, in any direction" {
  way = each(east, north, -east, -north)
  expect verdict_on(shaft(origin, up * 3.0 + way * each(0.009, 0.3), 0.25, 0.5)) is :failed(_)
  expect verdict_on(shaft(way * each(0.027, 0.2), up * 3.0, 0.25, 0.5)) is :failed(_)
  expect verdict_on(shaft(way * -0.5, up * 3.0 + way, 0.25)) is :failed(_)
}

test "a perfect column is unmeasured just under each limit, and passes just over it" {
  from = each(0.0, 0.3, 0.6, 0.9)
  expect verdict_on(shaft(origin, up * 3.0, 0.25, 0.32, from)) == :unmeasured(:too_little_girth)
  expect verdict_on(shaft(origin, up * 3.0, 0.25, 0.35, from)) is :passed(_)
  expect verdict_on(shaft(up * from, up * 1.77, 0.25)) == :unmeasured(:too_little_height)
  expect verdict_on(shaft(up * from, up * 1.83, 0.25)) is :passed(_)
}

test "pieces between shadows add up, and the shadows don't" {
  three = [0.0, 1.1, 2.2].flat_map(level => shaft(up * level, up * 0.8, 0.25, 0.5))
  expect verdict_on(three) is :passed(_)

  ends = [0.0, 2.2].flat_map(level => shaft(up * level, up * 0.8, 0.25, 0.5))
  expect verdict_on(ends) == :unmeasured(:too_little_height)

  sides = [0.0, 0.5].flat_map(from => shaft(origin, up * 3.0, 0.25, 0.2, from))
  expect verdict_on(sides) is :passed(_)
}

test "what's seen on the floor below doesn't count" {
  expect verdict_on(shaft(up * -3.0, up * 4.0, 0.25)) == :unmeasured(:too_little_height)
}

test "a column whose top has slipped or bent isn't passed on the strength of the rest" {
  top = each(
    shaft(up * 2.2 + east * 0.03, up * 0.8, 0.25),
    shaft(up * 2.2, up * 0.8 + east * 0.04, 0.25),
  )
  expect verdict_on(shaft(origin, up * 2.2, 0.25) + top, each(0..3)) is not :passed(_)
}

test "a top that has slipped off the column's center counts against it, and a twin doesn't" {
  body = shaft(origin, up * 2.5, 0.25)
  top = shaft(up * 2.5 + each(east, -north) * each(0.26, 0.45), up * 0.5, 0.25)
  expect verdict_on(body + top) == :unmeasured(:irregular)

  twin = shaft(east * 0.53, up * 3.0, 0.25)
  expect verdict_on(shaft(origin, up * 3.0, 0.25) + twin) is :passed(_)
}

test "the column on the floor above doesn't count, though it's set to one side" {
  above = shaft(up * 3.0 + east * 0.3, up * 3.0, 0.25)
  expect verdict_on(shaft(origin, up * 3.0, 0.25) + above) is :passed(_)
}

test "a top that's bent too sharply to pass for a column still counts against it" {
  top = shaft(up * 2.55, up * 0.45 + east * 0.1, 0.25)
  expect verdict_on(shaft(origin, up * 2.55, 0.25) + top, each(0..3)) == :unmeasured(:irregular)
}

test "a slipped top counts the same, however many points are level with the scanner" {
  body =
    shaft(origin, up * 2.5, 0.25, 0.5) + shaft(up * 1.2, up * 0.6, 0.25, 0.5).repeat(each(0, 12))
  top = shaft(up * 2.5 + east * 0.012, up * 0.5, 0.25, 0.5)

  // A line that's fitted to a step in its top sixth rises by five sixths of the step.
  expect verdict_on(body + top) is :failed(measured)
    and error_of(measured.lean, vec2(0.01 / 3.0, 0.0)) < 0.0003
}

test "a slipped top counts though the search left it as clutter, and a board there doesn't" {
  var scan = scanned(shaft(origin, up * 2.5, 0.25))
  alone = design.check(scan, Criteria {})
  expect alone.verdict is :passed(_)

  scan.clutter = noisy(shaft(up * 2.5 + east * 0.02, up * 0.5, 0.25))
  expect design.check(scan, Criteria {}).verdict is :failed(_)

  scan.clutter = noisy(panel(vec3(0.26, -0.1, 2.5), north * 0.2, up * 0.5))
  expect design.check(scan, Criteria {}) == alone
}

// Returns the east side of a column that leans east, and whose lower half is this much stouter.
fn wrapped(lean: F64, wrapping: F64) -> List<Point> {
  rise = (up + east * lean) * 1.5
  (shaft(origin, rise, 0.25 + wrapping) + shaft(rise, rise, 0.25)).filter(point => point.x > 0.07)
}

test "a thin wrapping doesn't hide a lean, or make one" {
  wrapping = each(0.005, 0.008)
  expect verdict_on(wrapped(0.004, wrapping)) is :failed(_) | :unmeasured(:irregular)
  expect verdict_on(wrapped(0.0, wrapping)) is :passed(_) | :unmeasured(:irregular)
}

test "a column whose girth varies is measured by its axis" {
  expect verdict_on(wrapped(0.002, 0.003).repeat(8), each(0..4)) is :passed(measured)
    and error_of(measured.lean, vec2(0.002, 0.0)) < 0.0004
}

// Returns the east half of a column that leans east, with a 6 mm board on it up to this level.
fn boarded(lean: F64, top: F64, turn: F64 = 0.5) -> List<Point> {
  rise = up + east * lean
  around = shaft(origin, rise * 3.0, 0.25).filter(point => {
    point.y.atan2(point.x).abs() < pi * turn and not (point.y.abs() < 0.05 and point.z < top)
  })

  around + panel(vec3(0.256, -0.05, 0.0), north * 0.1, rise * top)
}

test "a column is measured without the board that's on it" {
  lean = each(0.0, 0.0015)
  expect verdict_on(boarded(lean, each(1.0, 3.0)).repeat(4)) is :passed(measured)
    and error_of(measured.lean, vec2(lean, 0.0)) < 0.0003
    and measured.offset.amount < 0.001
}

test "a column is irregular if its board would change the verdict, or leaves too little bare" {
  expect verdict_on(boarded(0.003, 1.5).repeat(4)) == :unmeasured(:irregular)
  expect verdict_on(boarded(0.0, 3.0, turn: 0.38).repeat(4)) == :unmeasured(:irregular)
}

test "scaffolding, a pipe, a neighbor or a raking prop isn't taken for the column" {
  other = each(
    scaffold(origin),
    shaft(origin, up * 3.0, 0.2),
    shaft(east * 0.55, up * 3.0, 0.25),
    shaft(east * -1.5, (up + east) * 3.0, 0.25),
  )

  expect verdict_on(other) == :unmeasured(:not_found)
}

type Percent = Int where 10 <= it <= 100

// The limits are 60% of the height and a third of the circumference. Within 1% of either, noise
// may decide.
test "a perfect column passes just when enough of it was really seen" (
  height: Percent,
  turn: Percent,
  from: u8,
  seed: u8,
) {
  start = F64(from) / 256.0
  rise = 3.0 * F64(height) / 100.0
  points = shaft(up * (3.0 - rise) * start, up * rise, 0.25, F64(turn) / 100.0, start)
  verdict = verdict_on(points, seed)
  if height < 60 or turn < 33 { expect verdict is :unmeasured(_) }
  if height > 60 and turn > 34 { expect verdict is :passed(_) }
}
