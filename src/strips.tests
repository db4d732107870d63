import vectors { vec2 }
import ./scenes { as_clutter, dust, east, far_away, north, origin, panel, scanned, shaft, up }

const zone = Zone { corner: origin, forward: vec2(1.0, 0.0), length: 1.0, height: 3.0, reach: 0.1 }

// Returns a part of a face that runs east, and is this far north. It stays clear of other strips.
fn part(from: F64, to: F64, out: F64, bottom: F64 = 0.0, top: F64 = 3.0) -> List<Point> {
  panel(vec3(from + 0.01, out, bottom), east * (to - from - 0.02), up * (top - bottom))
}

fn Strip.stands_at(self, out: F64) -> Bool { @points.all(point => point.y.is_near(out, 0.01)) }

test "a face is cut into strips, whether or not it was found as a surface" {
  points = part(0.0, 1.0, 0.04)
  strips = zone.strips(each(scanned(points), as_clutter(points)))
  expect strips.map(strip => strip.number) == List.filled_by(20, number => number)
  expect strips.all(strip => strip.is_solid and strip.stands_at(0.04))
}

test "strips are relative to the zone" {
  turned = Zone { ..zone, corner: far_away, forward: vec2(0.0, 1.0) }
  strips = turned.strips(as_clutter(panel(far_away + vec3(-0.04, 0.51, 0.0), north * 0.03, up)))
  expect strips is [strip] and strip.number == 10 and strip.stands_at(0.04)
}

test "a strip has no more points for being near the scanner" {
  strips = zone.strips(as_clutter(part(0.0, 0.05, 0.0).repeat(50)))
  expect strips is [strip] and 100 <= strip.points.size <= cells_per_strip
}

test "a sheet and the wall above it are separate layers" {
  top = each(0.6, 1.5, 2.4)
  strips =
    zone.strips(as_clutter(part(0.0, 0.05, 0.02, top: top) + part(0.0, 0.05, 0.0, bottom: top)))
  expect strips.size == 2
  expect strips.any(strip => strip.stands_at(0.02)) and strips.any(strip => strip.stands_at(0.0))
}

test "dust, the floor and what's out of reach are left out" {
  others = dust(north * 0.02, vec3(0.05, 0.07, 3.0), 8)
    + panel(origin, east, north * 0.09)
    + part(0.0, 1.0, each(0.11, -0.11))
    + part(1.0, 2.0, 0.0)
  expect zone.strips(as_clutter(part(0.0, 0.05, 0.0) + others)) is [strip] and strip.stands_at(0.0)
}

test "rails that cross a strip are left out, and flat straps aren't solid" {
  feet = [0.3, 1.3, 2.3].map(level => vec3(0.0, 0.05, level))
  expect zone.strips(as_clutter(feet.flat_map(foot => shaft(foot, east, 0.024)))).is_empty()

  strips = zone.strips(as_clutter(feet.flat_map(foot => panel(foot, east, up * 0.05))))
  expect not strips.is_empty() and strips.all(strip => not strip.is_solid)
}

test "a strip's distance from a plane leaves out its noise" {
  out = each(0.0, 0.003, 0.04)
  [strip] = zone.strips(as_clutter(part(0.0, 0.05, out))) else panic("there's one strip")
  expect strip.distance_from(Plane { center: origin, normal: north }).is_near(out, 0.0006)
}
