import ./scenes { east, noisy, north, origin, panel, shaft, up }

fn kept(exact: [Point]) -> List<Point> {
  points = noisy(exact)
  tubes = Tubes.among(points, 0.01)
  points.filter(point => not tubes.has(point))
}

// Returns one line of a scan, with a point every centimeter.
fn line(x: F64, y: F64) -> List<Point> { List.filled_by(200, i => vec3(x, y, F64(i) / 100.0)) }

// Returns the lines that a scan leaves on a prop, at these angles from the north.
fn prop(x: F64, degrees: [F64]) -> List<Point> {
  degrees.flat_map(angle => {
    line(x + 0.024 * angle.to_radians().sin(), 0.024 * angle.to_radians().cos())
  })
}

test "a prop is dropped, whether it's seen from the front or from along the wall" {
  x = each(0.5, 0.51, 0.52)
  expect kept(prop(x, each([-60.0, -20.0, 20.0, 60.0], [-50.0, 0.0, 50.0], [60.0, 120.0]))) == []
}

test "props are dropped with the rail that joins them" {
  props = [0.1, 0.7, 1.3].flat_map(x => prop(x, [-50.0, 0.0, 50.0]))
  rail = shaft(vec3(0.0, 0.048, 1.1), east * 1.4, 0.024)
  expect kept(props + rail) == []
}

test "lines of a scan are kept, alone, in pairs or beside a prop" {
  lines = line(0.3, 0.04) + line(0.6, 0.04) + line(0.6 + each(0.005, 0.02, 0.05), 0.04)
  expect kept(lines + prop(0.45, [-50.0, 0.0, 50.0])).size == lines.size
}

test "a line that crosses a step is kept" {
  joint = each(1.05, 1.1, 1.15)
  points = line(0.3, 0.0).map(point => if point.z > joint { point + north * 0.02 } else { point })
  expect kept(points).size == points.size
}

test "a sliver of wall is kept, and so is a wide thing that isn't flat" {
  points = each(panel(origin, east * 0.06, up), shaft(origin, up, 0.1))
  expect kept(points).size == points.size
}
