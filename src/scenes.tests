// Builds scans of known shapes for the tests.

import math { tau }
import random
import vectors { vec3 }
import ./scan { Scan }
import ./search { Search }
import ./shapes { PlanPoint, Point }
import ./verdicts { Deviation }

pub const origin: Point = vec3(0.0, 0.0, 0.0)
pub const east: Point = vec3(1.0, 0.0, 0.0)
pub const north: Point = vec3(0.0, 1.0, 0.0)
pub const up: Point = vec3(0.0, 0.0, 1.0)

// Somewhere on a national grid.
pub const far_away: Point = vec3(512_345.0, 5_412_345.0, 120.0)

const spacing = 0.03

// Returns evenly spaced fractions from 0 to 1, for points along this length.
fn fractions(length: F64) -> List<F64> {
  steps = (length / spacing).ceil().to_int(1, 10_000) else panic("a scene's part has no size")
  List.filled_by(steps + 1, i => F64(i) / F64(steps))
}

// Returns points on the parallelogram that has these two sides.
pub fn panel(corner: Point, side: Point, other_side: Point) -> List<Point> {
  fractions(side.length()).flat_map(a => {
    fractions(other_side.length()).map(b => corner + side * a + other_side * b)
  })
}

// Returns points on a cylinder whose axis runs from `foot` to `foot + rise`. They cover this
// fraction of its circumference, starting at the fraction `from`.
pub fn shaft(
  foot: Point,
  rise: Point,
  radius: F64,
  turn: F64 = 1.0,
  from: F64 = 0.0,
) -> List<Point> {
  u = rise.unit_perpendicular() else panic("a shaft has no length")
  v = rise.cross(u) / rise.length()
  fractions(tau * radius * turn).flat_map(a => {
    angle = tau * (from + turn * a)
    spoke = (u * angle.cos() + v * angle.sin()) * radius
    fractions(rise.length()).map(b => foot + rise * b + spoke)
  })
}

// Returns points on the sides of a prism, whose foot runs through these corners in order.
pub fn prism(corners: [Point], rise: Point) -> List<Point> {
  List
    .filled_by(corners.size - 1, i => panel(corners[i], corners[i + 1] - corners[i], rise))
    .flatten()
}

// Moves each point by a normal error with this standard deviation, in each direction.
pub fn noisy(points: [Point], deviation: F64 = 0.002, seed: Int = 1) -> List<Point> {
  var rng = random.new(seed)
  points.map(point => point + vec3(rng.normal(), rng.normal(), rng.normal()) * deviation)
}

// Returns the sine of the angle between two lines.
pub fn misalignment(a: Point, b: Point) -> F64 { a.cross(b).length() / (a.length() * b.length()) }

// Returns a direction that depends on the seed, with a length of 1.
pub fn any_direction(seed: Int) -> Point {
  var rng = random.new(seed)
  vec3(rng.normal(), rng.normal(), rng.normal()).normalize() else up
}

// Returns points scattered through the box that has this corner and size.
pub fn dust(corner: Point, size: Point, count: Size, seed: Int = 1) -> List<Point> {
  var rng = random.new(seed)
  List.filled_by(count, _ => corner + size * vec3(rng.float(), rng.float(), rng.float()))
}

// Returns a frame of scaffold tubes, 2 m square, that runs east from this corner.
pub fn scaffold(corner: Point) -> List<Point> {
  [0.0, 1.0, 2.0].flat_map(along => {
    shaft(corner + east * along, up * 2.0, 0.024) + shaft(corner + up * along, east * 2.0, 0.024)
  })
}

// Adds noise to the points, and finds their surfaces.
pub fn scanned(exact: [Point], seed: Int = 1) -> Scan {
  Scan.of(noisy(exact, seed: seed), Search { seed: u64(seed) })
}

// Adds noise to the points, and leaves them all on no surface.
pub fn as_clutter(exact: [Point]) -> Scan {
  Scan { pieces: [], clutter: noisy(exact), search: Search {} }
}

// Returns how far a measured lean or offset is from the true one.
pub fn error_of(measured: Deviation, truth: PlanPoint) -> F64 {
  (measured.toward * measured.amount - truth).length()
}
