import ./scenes { as_clutter, east, north, origin, panel, shaft, up }

const cylinder = Cylinder { center: origin, axis: up, radius: 0.3 }

// Returns the east half of a length of a column, with four points for each that a scene has.
fn half(foot: Point, height: F64, radius: F64 = 0.3) -> List<Point> {
  shaft(foot, up * height, radius).filter(point => point.x > foot.x).repeat(4)
}

fn bare_of(exact: [Point]) -> List<Point> {
  scan = as_clutter(exact)
  bare_points(scan, cylinder, scan.clutter)
}

test "a column is bare though its top has slipped, or is wrapped" {
  top = each(half(up * 2.0 + north * 0.02, 1.0), half(up * 2.0, 1.0, 0.306))
  points = half(origin, 2.0) + top
  expect bare_of(points).size * 100 > points.size * 95
}

test "a board is left out, whether it's in the middle of what was seen or at its edge" {
  angle = each(0.0, 0.7, -1.4)
  (way, across) =
    (east * angle.cos() + north * angle.sin(), north * angle.cos() - east * angle.sin())
  column = half(origin, 3.0).filter(point => point.dot(way) < 0.295 or point.z > 1.5)
  board = panel(way * 0.305 - across * 0.05, across * 0.1, up * 1.5).repeat(4)

  bare = bare_of(column + board)
  expect not bare.any(point => point.dot(way) > 0.298 and point.z < 1.4)
  expect bare.size * 100 > column.size * 85
}

test "a ring that's only a strip of a wide board is left out" {
  board = panel(east * 0.303 - north * 0.06, north * 0.12, up * 0.9).repeat(4)
  expect bare_of(half(up, 2.0) + board).all(point => point.z > 0.8)
}

test "points that are too few to show a board are all kept" {
  points = panel(east * 0.3, north * 0.01, up)
  expect bare_of(points).size == points.size
}
