import vectors { vec2, vec3 }
import ./scenes { east, error_of, north, origin, up }

// It's 0.9 m from west to east, and 0.3 m from south to north.
const design: [Zone; 4] = [
  zone(0.45, 0.15, -north, 0.3),
  zone(0.45, -0.15, -east, 0.9),
  zone(-0.45, -0.15, north, 0.3),
  zone(-0.45, 0.15, east, 0.9),
]

fn zone(x: F64, y: F64, forward: Point, length: F64) -> Zone {
  Zone { corner: vec3(x, y, 0.0), forward: forward.xy(), length, height: 3.0, reach: 0.1 }
}

// Returns a face whose foot is this far from the center, and that leans outward by this much.
fn face(outward: Point, distance: F64, lean: F64 = 0.0) -> Plane? {
  normal = try (outward - up * lean).normalize()
  Plane { center: outward * (distance + lean) + up, normal }
}

test "two faces give the lean and offset as one amount each, and no size" {
  outline = Outline {
    design,
    found: [face(east, 0.468, 0.003), none, none, face(north, 0.174, -0.004)],
  }

  expect error_of(outline.measure().lean, vec2(0.003, -0.004)) < 1e-9
  expect error_of(outline.measure().offset, vec2(0.018, 0.024)) < 1e-5
  expect outline.twist().abs() < 1e-9 and outline.size(0) is none and outline.size(1) is none
}

test "the worst lean and the worst offset may be of different edges" {
  found = [face(east, 0.45, 0.002), none, face(-east, 0.49), face(north, 0.15)]
  outline = Outline { design, found }
  expect error_of(outline.measure().lean, vec2(0.002, 0.0)) < 1e-9
  expect error_of(outline.measure().offset, vec2(-0.04, 0.0)) < 1e-9
  expect outline.size(0) is some(width) and width.is_near(0.94, 1e-9)
  expect outline.size(1) is none
}

test "a twist moves the corners, and doesn't change the size" {
  degrees: F64 = each(4.0, -2.0)
  angle = degrees.to_radians()
  (x, y) = (vec3(angle.cos(), angle.sin(), 0.0), vec3(-angle.sin(), angle.cos(), 0.0))
  outline = Outline {
    design,
    found: [face(x, 0.45), face(-y, 0.15), face(-x, 0.45), face(y, 0.15)],
  }

  chord = 2.0 * vec2(0.45, 0.15).length() * (angle.abs() / 2.0).sin()
  expect outline.measure().offset.amount.is_near(chord, 1e-9)
  expect outline.twist().is_near(degrees, 1e-9)
  expect outline.size(0) is some(width) and width.is_near(0.9, 1e-9)
  expect outline.size(1) is some(depth) and depth.is_near(0.3, 1e-9)
}

test "the offset and the size are carried down through the foot band" {
  found = [face(east, 0.45, 0.002), none, face(-east, 0.45, 0.001), face(north, 0.15)]
  outline = Outline { design, found, foot_band: 2.0 }
  expect error_of(outline.measure().offset, vec2(-0.004, 0.0)) < 1e-9
  expect outline.size(0) is some(width) and width.is_near(0.894, 1e-9)
}

test "an edge that can't be worked out is the worst" {
  var found = [face(east, 0.45), face(-north, 0.15), face(-east, 0.45), face(north, 0.15)]
  found[each(0..4)] = Plane { center: origin, normal: up }
  expect Outline { design, found }.measure().offset.amount.is_nan()
}
