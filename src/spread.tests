import ./scenes { any_direction, east, far_away, misalignment, noisy, north, origin, panel, up }

test "a plane is recovered exactly, whichever way it faces" (seed: Int) {
  normal = any_direction(seed)
  side = normal.unit_perpendicular() else panic("no side")
  points = panel(far_away, side * 0.3, normal.cross(side) * 0.2)
  plane = Spread.of(points).plane() else panic("no plane")
  expect misalignment(plane.normal, normal) < 1e-7
  expect points.all(point => plane.distance(point) < 1e-7)
}

test "the spread of a noisy panel is its noise, its width and its length" {
  spread = Spread.of(noisy(panel(origin, north * 3.0, up * 1.5)))
  expect misalignment(spread.normal, east) < 2e-4
  expect spread.thickness.is_near(0.002, 1e-4)
  expect spread.width.is_near(1.5 / F64(12.0).sqrt(), 0.01)
  expect spread.length.is_near(3.0 / F64(12.0).sqrt(), 0.01)
}

test "points in a line, or all in one place, have no plane" {
  expect Spread.of([origin, east + up, (east + up) * 3.0]).plane() is none
  expect Spread.of([far_away, far_away, far_away]).plane() is none
}
