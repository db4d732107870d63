import vectors { vec3 }
import ./scenes {
  east, error_of, far_away, north, origin, panel, prism, scaffold, scanned, shaft, up,
}
import ./verdicts { Verdict }

const column = Rectangle {
  center: vec2(0.0, 0.0),
  width: 0.6,
  depth: 0.4,
  angle: 0.0,
  bottom: 0.0,
  top: 3.0,
}

const northwest: Point = vec3(-0.3, 0.2, 0.0)
const northeast: Point = vec3(0.3, 0.2, 0.0)
const southeast: Point = vec3(0.3, -0.2, 0.0)
const southwest: Point = vec3(-0.3, -0.2, 0.0)

// What a scanner to the northeast sees, and what two scanners see.
const two_faces: List<Point> = [northwest, northeast, southeast]
const four_faces: List<Point> = [northwest, northeast, southeast, southwest, northwest]

fn finding_on(points: [Point], seed: Int = 1) -> Finding {
  column.check(scanned(points, seed), Criteria {})
}

fn verdict_on(points: [Point]) -> Verdict { finding_on(points).verdict }

fn turned(point: Point, degrees: F64) -> Point {
  angle = degrees.to_radians()
  Point.of(point.xy().rotate(vec2(angle.cos(), angle.sin())), point.z)
}

test "lean and offset are measured to a millimeter, at any angle and on a national grid" {
  angle = each(0.0, 30.0, 135.0, -100.0, 1e9)
  foot = far_away + vec3(0.012, -0.005, 0.0)
  points = prism(two_faces.map(corner => foot + turned(corner, angle)), vec3(-0.003, 0.004, 3.0))
  design = Rectangle {
    ..column,
    center: far_away.xy(),
    angle,
    bottom: far_away.z,
    top: far_away.z + 3.0,
  }

  finding = design.check(scanned(points), Criteria {})
  :passed(measured) = finding.verdict else panic("{finding}")
  expect error_of(measured.lean, vec2(-0.003, 0.004) / 3.0) < 0.001 / 3.0
  expect error_of(measured.offset, vec2(0.012, -0.005)) < 0.001
  expect finding.seen.height > 0.98 and finding.seen.girth.is_near(0.5, 0.02)
  expect finding.twist is some(twist) and twist.abs() < 0.1
  expect finding.built_width is none and finding.built_depth is none
}

test "a column that's within tolerance each way fails if together they're out" {
  expect verdict_on(prism(two_faces, vec3(0.0066, 0.0066, 3.0))) is :failed(_)
  moved = two_faces.map(corner => corner + vec3(-0.02, 0.02, 0.0))
  expect verdict_on(prism(moved, up * 3.0)) is :failed(_)
}

test "a twist counts against a column, and is reported with its size" {
  finding = finding_on(prism(four_faces.map(corner => turned(corner, -5.0)), up * 3.0))
  expect finding.verdict is :failed(measured) and measured.offset.amount.is_near(0.0315, 0.001)
  expect finding.twist is some(twist) and twist.is_near(-5.0, 0.1)
  expect finding.built_width is some(width) and width.is_near(0.6, 0.001)
  expect finding.built_depth is some(depth) and depth.is_near(0.4, 0.001)
}

test "a face is looked for 0.1 m out, or twice the tolerance if that's more" {
  (way, max_offset) = (each(east, -east, north, -north), each(0.025, 0.06))
  reach = max(0.1, 2.0 * max_offset)
  [near, far] = [reach - 0.01, reach + 0.01].map(distance => {
    points = prism(four_faces.map(corner => corner + way * distance), up * 3.0)
    column.check(scanned(points), Criteria { max_offset }).verdict
  }) else panic("there are two")

  expect near is :failed(measured) and error_of(measured.offset, way.xy() * (reach - 0.01)) < 0.001
  expect far is :unmeasured(_)
}

test "opposite faces are one direction, however they lean, and so are too little of a third" {
  rise = up * 3.0 + north * each(0.0, 0.03)
  third =
    each([], prism([northeast, northeast - north * 0.11], rise), prism(two_faces[1..], rise * 0.55))
  finding = finding_on(prism(two_faces[..2], rise) + prism([southeast, southwest], rise) + third)
  expect finding.verdict == :unmeasured(:one_direction) and finding.twist is none
}

test "too little girth or height comes before one direction, and that before irregular" {
  expect verdict_on(prism(two_faces[..2], up * 3.0)) == :unmeasured(:too_little_girth)
  expect verdict_on(prism(two_faces, up * 1.7)) == :unmeasured(:too_little_height)

  folded = prism([northwest, north * 0.26, northeast], up * 3.0)
  expect verdict_on(folded + prism([southeast, southwest], up * 3.0)) == :unmeasured(:one_direction)

  finding = finding_on(folded + prism([northeast, southeast, southwest], up * 3.0))
  expect finding.verdict == :unmeasured(:irregular)
  expect finding.twist is none and finding.built_depth is none
}

test "chamfers are ignored" {
  corners = [
    northwest - north * 0.025,
    northwest + east * 0.025,
    northeast - east * 0.025,
    northeast - north * 0.025,
    southeast + north * 0.025,
    southeast - east * 0.025,
  ]

  expect verdict_on(prism(corners, up * 3.0)) is :passed(measured)
    and measured.offset.amount < 0.001
}

test "nothing else is measured in its place" {
  expect verdict_on(panel(origin - east - north, east * 2.0, north * 2.0))
    == :unmeasured(:not_found)
  expect verdict_on(shaft(origin, up * 3.0, 0.25)) is :unmeasured(_)
  expect verdict_on(scaffold(northwest) + scaffold(southwest)) is :unmeasured(_)

  props = List.filled_by(6, i => northwest + east * (0.1 * F64(i)))
    + List.filled_by(5, i => northeast - north * (0.1 * F64(i)))
  expect verdict_on(props.flat_map(foot => shaft(foot, up * 3.0, 0.024))) is :unmeasured(_)
}

test "a column that's narrower than designed has its far chamfer ignored too" {
  end = northwest + east * 0.06
  points = prism([end + vec3(-0.025, -0.025, 0.0), end, northeast, southeast], up * 3.0)
  expect verdict_on(points) is :passed(_)
}

test "a face that's mostly covered is irregular, and a board beside the rest is left out" {
  rise = vec3(0.0, 0.009, 3.0)
  [narrow, wide] = [0.2, 0.45].map(width => {
    edge = northwest + east * width
    board = prism([northwest + north * 0.005, edge + north * 0.005], rise)
    verdict_on(board + prism([edge, northeast, southeast], rise))
  }) else panic("there are two")

  expect narrow is :failed(measured)
    and error_of(measured.lean, vec2(0.0, 0.003)) < 0.0005
    and measured.offset.amount < 0.002
  expect wide == :unmeasured(:irregular)
}

test "a face that's seen inside the column makes it irregular, though it's out of reach" {
  inside = prism([northwest + east * 0.15, southwest + east * 0.15], up * 3.0)
  expect verdict_on(prism([northwest + east * 0.15, northeast, southeast], up * 3.0) + inside)
    == :unmeasured(:irregular)
}

test "a sheet that stands clear isn't a face, but a face that's built too far out is" {
  (start, end) = (northwest + north * 0.07, northeast + north * 0.07)
  sheet = prism([start, end], up * 3.0) + prism([northeast, southeast], up * 3.0)
  expect verdict_on(sheet) == :unmeasured(:irregular)
  expect verdict_on(prism([start, end, southeast], up * 3.0)) is :failed(_)
}

test "a corner that's hidden changes nothing" {
  faces = [[northwest, northeast - east * 0.1], [northeast - north * 0.1, southeast]]
  expect verdict_on(faces.flat_map(ends => prism(ends, up * 3.0))) is :passed(_)
}

test "a narrow column is measured, whatever the search takes it for" {
  corners = four_faces.map(corner => corner * vec3(0.16 / 0.6, 0.4, 1.0))
  scan = scanned(prism(corners[..each(3, 5)], vec3(0.012, 0.0, 3.0)), each(0..4))
  verdict = Rectangle { ..column, width: 0.16, depth: 0.16 }.check(scan, Criteria {}).verdict
  expect verdict is :failed(measured) and error_of(measured.lean, vec2(0.004, 0.0)) < 0.0005
}

test "a pipe beside a face that wasn't seen isn't that face" {
  pipe = shaft(vec3(-0.385, 0.0, 0.0), up * 3.0, 0.08)
  expect verdict_on(prism(two_faces, up * 3.0) + pipe) is :passed(_)
}

test "a face counts if the scan's lines are close enough, and three are between its chamfers" {
  lines = List.filled_by(each(2, 4), i => northeast - north * (0.07 + 0.09 * F64(i)))
  edge = prism([northeast, northeast - north * 0.001], up * 3.0)
  sparse = lines.flat_map(foot => List.filled_by(300, i => foot + up * (0.01 * F64(i))))
  verdict = verdict_on(prism([northwest, northeast], up * 3.0) + edge + sparse)
  expect if lines.size == 4 {
    verdict is :passed(_)
  } else {
    verdict == :unmeasured(:one_direction)
  }
}
