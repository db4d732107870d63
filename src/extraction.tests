import vectors { vec3 }
import ./scenes {
  dust, east, far_away, misalignment, noisy, north, origin, panel, scaffold, shaft, up,
}
import ./shapes { Point }

fn shapes_in(points: [Point], seed: Int) -> List<Shape> {
  extract(Cloud.new(noisy(points, seed: seed), 0.025), Search { seed: u64(seed) }).shapes
}

fn has_plane(shapes: [Shape], normal: Point) -> Bool {
  shapes.any(shape => shape is :plane(plane) and misalignment(plane.normal, normal) < 0.002)
}

// These fits are to the thinned samples, so they're good to about the noise, which is 2 mm.
fn has_cylinder(shapes: [Shape], radius: F64) -> Bool {
  shapes.any(shape => shape is :cylinder(cylinder) and cylinder.radius.is_near(radius, 0.002))
}

test "a floor, a wall and a column are found among scaffolding, and nothing else is" {
  points = panel(far_away, east * 2.0, north * 1.5)
    + panel(far_away, east * 2.0, up * 2.0)
    + shaft(far_away + vec3(0.6, 0.8, 0.0), up * 2.0, 0.2, 0.5)
    + scaffold(far_away + north * 1.1)
    + dust(far_away, vec3(2.0, 1.5, 2.0), 1000)

  shapes = shapes_in(points, each(0..4))
  expect shapes.size == 3
  expect has_plane(shapes, up) and has_plane(shapes, north) and has_cylinder(shapes, 0.2)
}

test "a column of any size is one cylinder, and not strips of planes" {
  radius = each(0.075, 0.15, 0.5, 1.5)
  shapes = shapes_in(shaft(origin, up * 1.5, radius, 0.4), each(0..4))
  expect shapes.size == 1 and has_cylinder(shapes, radius)
}

test "a pipe that lies on its side is a cylinder too" {
  expect has_cylinder(shapes_in(shaft(origin, vec3(1.0, 1.0, 0.1), 0.1), 1), 0.1)
}

test "two panels are two surfaces, if there's a gap or a step between them" {
  second = each(east * 1.2, east + north * 0.03)
  expect shapes_in(panel(origin, east, up) + panel(second, east, up), 1).size == 2
}

test "clutter alone has no surfaces" {
  expect shapes_in(scaffold(origin) + dust(origin, vec3(1.0, 1.0, 1.0), 5000), each(0..3)) == []
  expect shapes_in([], 1) == []
}
