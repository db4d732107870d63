import vectors { vec2, vec3 }
import ./scenes { as_clutter, dust, east, error_of, north, origin, panel, shaft, up }
import ./strips { Zone }

const zone = Zone { corner: origin, forward: vec2(1.0, 0.0), length: 4.0, height: 2.0, reach: 0.1 }

// Returns a length of the face, which runs east. Its offset and lean are toward the north.
fn face(from: F64, to: F64, offset: F64 = 0.0, lean: F64 = 0.0, top: F64 = 2.0) -> List<Point> {
  panel(vec3(from, offset, 0.0), east * (to - from), (up + north * lean) * top)
}

// Returns the top of the true face, as it shows above a sheet.
fn above(from: F64, to: F64, bottom: F64) -> List<Point> {
  panel(vec3(from, 0.0, bottom), east * (to - from), up * (2.0 - bottom))
}

// Returns the stretches that are irregular or out of tolerance, of a face that's true as a whole.
fn faults(
  points: [Point],
  criteria: Criteria = Criteria {},
  within: Zone = zone,
) -> List<Measurement?> {
  whole = Plane { center: origin, normal: north }
  scan = as_clutter(points)
  find_stretches(scan, View.new(scan, within), whole, criteria)
    .map(stretch => stretch.measurement)
    .filter(part => not (part is some(measured) and measured.passes(criteria)))
}

// Whether the one that's furthest past the default tolerances has these figures.
fn has_worst(found: [Measurement?], offset: F64, lean: F64 = 0.0) -> Bool {
  figures = found.filter_map(part => part)
  worst = figures.max_by(part => max(10.0 * part.lean.amount, part.offset.amount)) else return false
  error_of(worst.offset, vec2(0.0, offset)) < 0.001
    and error_of(worst.lean, vec2(0.0, lean)) < 0.0005
}

test "every stretch of a flat face lies on its plane" {
  whole = Plane { center: origin, normal: north }
  scan = as_clutter(face(0.0, 4.0))
  found = find_stretches(scan, View.new(scan, zone), whole, Criteria {})
  expect not found.is_empty() and found.all(stretch => stretch.is_on_whole)
}

test "2 m that's out is measured, wherever it starts" {
  from = each(0.03, 0.77, 1.97)
  (offset, lean) = each((0.03, 0.0), (-0.09, 0.0), (0.0, -0.004))
  points = face(0.0, from) + face(from, from + 2.0, offset, lean) + face(from + 2.0, 4.0)
  expect has_worst(faults(points), offset, lean)
}

test "a shorter sheet doesn't count, whatever its height" {
  (from, to) = each((0.01, 1.2), (1.1, 2.9))
  top = each(0.6, 1.5, 1.99)
  sheet = face(from, to, each(0.018, 0.05), top: top) + above(from, to, top)
  expect faults(face(0.0, from) + sheet + face(to, 4.0)).is_empty()
}

test "a shadow doesn't make a sheet longer" {
  expect faults(face(0.0, 1.0) + face(1.0, 2.2, 0.05, top: 1.5) + above(1.0, 2.2, 1.5)).is_empty()
}

test "a hoarding with the wall above it is irregular, even if it's low" {
  top = each(0.3, 1.0, 1.5)
  found = faults(face(0.0, 2.0) + face(2.0, 4.0, 0.05, top: top) + above(2.0, 4.0, top))
  expect found.any(part => part is none)
}

test "a top that has slipped for 2 m is irregular, though it and the rest are each in tolerance" {
  (slip, joint) = (each(0.013, -0.02), each(1.0, 1.6))
  top = above(1.0, 3.0, joint).map(point => point + north * slip)
  found = faults(face(0.0, 1.0) + face(1.0, 3.0, top: joint) + top + face(3.0, 4.0))
  expect not found.is_empty()
}

test "a low board and a high one don't add up to a slipped top" {
  low = face(0.5, 2.0, 0.018, top: 0.4) + above(0.5, 2.0, 0.4)
  high = face(2.0, 3.5, top: 1.6) + above(2.0, 3.5, 1.6).map(point => point + north * 0.018)
  expect faults(face(0.0, 0.5) + low + high + face(3.5, 4.0)).is_empty()
}

test "short pours that are each out add up" {
  expect not faults(face(0.0, 2.0) + face(2.0, 3.0, 0.04) + face(3.0, 4.0, -0.04)).is_empty()
}

test "a step that's within tolerance isn't made into more" {
  expect faults(face(0.0, 2.0, each(0.0, 0.015, 0.02)) + face(2.0, 4.0, 0.024)).is_empty()
}

test "a prop doesn't hide a lean" {
  points =
    face(0.0, 2.0) + face(2.0, 4.0, lean: 0.004) + shaft(vec3(3.0, 0.07, 0.0), up * 2.0, 0.024)
  expect has_worst(faults(points), 0.0, 0.004)
}

test "a row of props isn't taken for a stretch" {
  props = [1.5, 2.1, 2.7, 3.3, 3.9].flat_map(x => shaft(vec3(x, 0.05, 0.0), up * 2.0, 0.024, 0.5))
  expect faults(face(0.0, 1.0) + props).is_empty()
}

test "a stretch counts if enough of it was seen, by the caller's minimums" {
  (part, criteria) = each(
    (face(3.5, 4.0, 0.04), Criteria { min_girth_seen: 0.2 }),
    (face(2.0, 4.0, 0.04, top: 0.9), Criteria { min_height_seen: 0.4 }),
  )

  expect faults(part).is_empty()
  expect faults(part, criteria) is [some(first), ..]
    and error_of(first.offset, vec2(0.0, 0.04)) < 0.001
}

test "a longer stretch counts though no 2 m of it was seen well enough" {
  expect has_worst(faults(face(1.0, 1.5, 0.04) + face(3.3, 3.8, 0.04)), 0.04)
}

test "a stretch counts however far apart the scan's lines have spread" {
  var points = List<Point>(), x = 0.0, gap = 0.2
  while x < 12.0 {
    lean = if x > 9.0 { 0.01 } else { 0.0 }
    points += List.filled_by(200, i => vec3(x, lean * F64(i) / 100.0, F64(i) / 100.0))
    (x, gap) = (x + gap, gap * 1.07)
  }

  expect gap > 0.9
  expect has_worst(faults(points, within: Zone { ..zone, length: 12.0 }), 0.0, 0.01)
}

// Returns one line of a scan, in the middle of this strip.
fn line(strip: Int, offset: F64) -> List<Point> {
  List.filled_by(200, i => vec3((F64(strip) + 0.5) / 20.0, offset, F64(i) / 100.0))
}

test "each of a few lines stands for the gap between them, even beside a shadow" {
  expect has_worst(faults([50, 53, 56, 59, 75].flat_map(strip => line(strip, 0.04))), 0.04)
  expect faults([50, 51, 52, 53, 75].flat_map(strip => line(strip, 0.04))).is_empty()
}

test "one line of a prop that's within tolerance isn't taken for sound wall" {
  pour = [45, 48, 51, 54, 57, 66, 69, 72, 75].flat_map(strip => line(strip, -0.04))
  expect has_worst(faults(pour + line(61, 0.015)), -0.04)
}

test "a stretch counts if its points are few and scattered" {
  expect not faults(face(0.0, 2.0) + dust(vec3(2.0, 0.04, 0.0), vec3(2.0, 0.0, 2.0), 200))
    .is_empty()
}

test "a wall that's under 2 m long has no stretches" {
  expect faults(face(0.0, 1.99, 0.04), within: Zone { ..zone, length: 1.99 }).is_empty()
  expect has_worst(faults(face(0.0, 2.0, 0.04), within: Zone { ..zone, length: 2.0 }), 0.04)
}
