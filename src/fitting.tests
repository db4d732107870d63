import vectors { vec3 }
import ./scenes {
  any_direction, east, far_away, misalignment, noisy, north, origin, panel, shaft, up,
}

const rough_guess = Cylinder { center: vec3(0.02, -0.01, 0.0), axis: up, radius: 0.28 }

test "two points with their normals give the cylinder, whichever way the normals point" {
  sign = each(1.0, -1.0)
  cylinder = cylinder_through(east * 0.3, east * sign, north * 0.3 + up, north) else panic("none")
  expect cylinder.radius.is_near(0.3, 1e-12)
  expect cylinder.spoke(up * 7.0).length() < 1e-12
}

expect cylinder_through(origin, east, north, east) is none

test "a cylinder is recovered exactly from a third of its circumference" (seed: Int) {
  axis = any_direction(seed)
  guess = Cylinder {
    center: far_away + east * 0.02,
    axis: (axis + north * 0.05).normalize_or_zero(),
    radius: 0.22,
  }

  cylinder = refine_cylinder(guess, shaft(far_away, axis * 0.5, 0.2, 0.33)) else panic("no fit")
  expect cylinder.radius.is_near(0.2, 1e-6)
  expect misalignment(cylinder.axis, axis) < 1e-6
  expect cylinder.spoke(far_away).length() < 1e-6
}

test "noise of 2 mm moves the fit by a fraction of a millimeter" {
  rise = vec3(0.012, 0.0, 3.0)
  points = noisy(shaft(origin, rise, 0.25, 0.5))
  cylinder = refine_cylinder(rough_guess, points) else panic("no fit")
  expect misalignment(cylinder.axis, rise) < 2e-4
  expect cylinder.spoke(origin).length() < 5e-4
  expect Shape.cylinder(cylinder).roughness(points).is_near(0.002, 1e-4)
}

test "an axis is recovered exactly from one side of rings that differ in radius" {
  rise = vec3(0.004, -0.002, 1.0)
  rings = [(0.0, 0.31), (1.0, 0.3), (2.0, 0.29)].map(
    ((level, radius)) => shaft(rise * level, rise, radius, 0.33)
  )
  cylinder = refine_axis(rough_guess, rings + [List<Point>()]) else panic("no fit")
  expect misalignment(cylinder.axis, rise) < 1e-6 and cylinder.spoke(origin).length() < 1e-6
}

test "points that don't determine a cylinder give none" {
  expect refine_cylinder(rough_guess, panel(east * 0.25, north * 0.2, up)) is none
  expect refine_cylinder(rough_guess, List.filled(9, east)) is none
  expect refine(:cylinder(rough_guess), []) is none
}
