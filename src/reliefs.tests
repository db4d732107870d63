import ./scenes { east, noisy, origin, panel, up }

// Returns a face that's 0.6 m wide and 3 m high, with each point this far out before its noise.
fn relief_of(out: fn(F64, F64) -> F64) -> Relief {
  points = panel(origin, east * 0.6, up * 3.0).map(at => vec3(at.x, out(at.x, at.z), at.z))
  samples = noisy(points, 0.0015).map(at => Sample { at, inset: 1.0 })
  Relief.of(samples, 3.0, 0.01) else panic("it has points")
}

fn is_flat(take relief: Relief) -> Bool {
  relief.fit_bare() is not none and not relief.has_recess() and not relief.has_band()
}

test "a board is left out of the plane, however thin or thick" {
  (thickness, from) = (each(0.003, 0.01, 0.05), each(0.0, 0.2))
  var relief = relief_of(
    (x, z) => 0.001 * z + if from <= x < from + 0.25 and z < 1.5 { thickness } else { 0.0 }
  )
  plane = relief.fit_bare() else panic("it has no plane")
  expect plane.x.abs() < 0.0005 and plane.y.abs() < 0.001 and plane.z.is_near(0.001, 0.0002)
  expect relief.covered_share().is_near(0.21, 0.04)
  expect not relief.has_recess() and not relief.has_band()
}

test "a step across the face isn't flat, whichever way it goes" {
  (step, level) = (each(0.003, -0.003, 0.01, -0.01, 0.05, -0.05), each(0.5, 1.5, 2.6))
  expect not is_flat(relief_of((_, z) => if z > level { step } else { 0.0 }))
}

test "a sheet is given away by a little of the face behind it" {
  depth = each(0.004, 0.03)
  expect not is_flat(relief_of((_, z) => if z > 2.8 { -depth } else { 0.0 }))
  expect not is_flat(relief_of((x, _) => if 0.28 < x < 0.35 { -depth } else { 0.0 }))
}

test "a slight bow, a kicker and a tie hole leave it flat" {
  expect is_flat(relief_of((_, z) => 0.0015 * ((z - 1.5) / 1.5).powi(2)))
  expect is_flat(relief_of((_, z) => if z < 0.15 { 0.02 } else { 0.0 }))
  expect is_flat(relief_of((x, z) => if (x - 0.3).abs() < 0.02 and (z - 1.0).abs() < 0.04 {
    -0.03
  } else {
    0.0
  }))
}

test "three lines of the scan can't say which of them is on a board" {
  outs = each([0.004, 0.0, 0.0], [0.0, 0.004, 0.0], [0.0, 0.0, 0.004])
  points = List.filled_by(900, i => vec3(0.05 * F64(i % 3), outs[i % 3], 0.01 * F64(i / 3)))
  var relief =
    Relief.of(points.map(at => Sample { at, inset: 1.0 }), 3.0, 0.01) else panic("it has points")
  expect relief.has_enough_lines()
  _ = relief.fit_bare()
  expect not relief.has_enough_bare_lines()
}

expect Relief.of([Sample { at: origin, inset: -0.01 }], 3.0, 0.01) is none
