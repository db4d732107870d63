import vectors { vec2, vec3 }
import ./scenes { as_clutter, dust, east, north, origin, panel, shaft, up }
import ./shapes { Point }

const zone = Zone { corner: origin, forward: vec2(1.0, 0.0), length: 6.0, height: 2.0, reach: 0.1 }

// Returns a length of the face, from this level up. Its offset is toward the north.
fn face(from: F64, to: F64, bottom: F64 = 0.0, offset: F64 = 0.0) -> List<Point> {
  panel(vec3(from, offset, bottom), east * (to - from), up * (2.0 - bottom))
}

fn sight_of(points: [Point], within: Zone) -> Sight {
  Sight.of(View.new(as_clutter(points), within))
}

fn unseen(
  left: [Point],
  right: [Point] = [],
  criteria: Criteria = Criteria {},
  within: Zone = zone,
) -> F64? {
  unseen_part(sight_of(left, within), sight_of(right, within), criteria)
}

type Decimeters = Int where 0 <= it <= 60

// A gap of 1.3 or 1.4 m is too near the limit to tell in strips.
test "a gap is refused just if it leaves under a third of some 2 m, and the place is in it" (
  a: Decimeters,
  b: Decimeters,
) {
  (from, to) = (F64(min(a, b)) / 10.0, F64(max(a, b)) / 10.0)
  place = unseen(face(0.0, 6.0).filter(point => not (from < point.x < to)))
  if (a - b).abs() <= 12 { expect place is none }
  if (a - b).abs() >= 15 {
    expect place is some(at) and from < at < to and 1.0 <= at <= 5.0
  }
}

test "the place is that of the least seen 2 m, and not of the first" {
  expect unseen(face(1.5, 3.0) + face(5.0, 6.0)) is some(place) and place.is_near(4.0, 0.1)
}

test "the caller's minimum is the one that applies" {
  points = face(0.0, 2.0) + face(3.0, 6.0)
  expect unseen(points) is none
  expect unseen(points, criteria: Criteria { min_girth_seen: 0.6 }) is not none
  expect unseen(face(0.0, 6.0), criteria: Criteria { min_girth_seen: 1.0 }) is none
}

test "either face will do, but slivers of the two don't add up" {
  expect unseen(face(0.0, 3.0), face(3.0, 6.0)) is none
  expect unseen(face(0.0, 4.4), face(5.6, 6.0)) is not none
}

test "a lintel is enough if it's a tenth of the height" {
  piers = face(0.0, 1.0) + face(each(2.6, 4.0), 6.0)
  expect unseen(piers + face(1.0, 4.0, bottom: 1.79)) is none
  expect unseen(piers + face(1.0, 4.0, bottom: 1.86)) is not none
}

test "a band that's out of place isn't a sight of the wall, though it's too low to be measured" {
  piers = face(0.0, 1.0) + face(3.0, 6.0)
  expect unseen(piers + face(1.0, 3.0, bottom: 1.2, offset: each(0.024, -0.024))) is none
  expect unseen(piers + face(1.0, 3.0, bottom: 1.2, offset: each(0.035, -0.09))) is not none
}

test "a strip's place allows for a lean from the designed bottom, below the foot band" {
  criteria = Criteria { foot_band: 2.0 }
  expect unseen(face(0.0, 6.0, offset: 0.031), criteria: criteria) is none
  expect unseen(face(0.0, 6.0, offset: 0.035), criteria: criteria) is not none
  expect unseen(face(0.0, 6.0, offset: 0.031)) is not none
}

test "a recess or a sheet that's under 2 m long counts as seen" {
  expect unseen(face(0.0, 2.0) + face(2.0, 3.7, offset: 0.05) + face(3.7, 6.0)) is none
}

test "props and what's out of reach aren't a sight of the wall" {
  props = List.filled_by(10, i => shaft(east * (3.1 + 0.3 * F64(i)), up * 2.0, 0.024)).flatten()
  expect unseen(face(0.0, 3.0) + each(props, face(3.0, 6.0, offset: 0.11))) is not none
}

test "dust isn't a sight of the wall, and a thin scan of it is" {
  cloud = dust(vec3(3.0, -0.1, 0.0), vec3(3.0, 0.2, 2.0), each(300, 1000, 3000))
  expect unseen(face(0.0, 3.0) + cloud) is not none

  lines =
    List.filled_by(12 * 15, i => vec3(3.1 + 0.25 * F64(i / 15), 0.0, 0.05 + 0.12 * F64(i % 15)))
  expect unseen(face(0.0, 3.0) + lines) is none
  expect unseen(face(0.0, 3.0) + lines.map(point => point + north * 0.04)) is not none
}

test "a wall that's under 2 m long has no such part, and a very long one is soon done" {
  expect unseen([], within: Zone { ..zone, length: 1.99 }) is none
  expect unseen([], within: Zone { ..zone, length: 2.0 }) == some(1.0)
  expect unseen(face(0.0, 6.0), within: Zone { ..zone, length: 1e9 }) is some(place) and place > 6.0
}
