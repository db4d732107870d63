// Fits cylinders to points, and refines the fit of either shape by least squares.

import ./shapes { Cylinder, Point, Shape }
import ./spread { Spread, centroid }

// A cylinder has five degrees of freedom: two of position, two of tilt, and the radius.
const unknowns = 5
const radius_at = unknowns - 1

type Vector = [F64; unknowns]
type Matrix = [Vector; unknowns]

// The normal equations of one step. Their solution says how far to shift the axis in two directions
// across it, to tilt it toward each, and to grow the radius.
data Equations { products: Matrix = [[0.0; unknowns]; unknowns], targets: Vector = [0.0; unknowns] }

// A fair guess settles in under ten steps. One that takes this many is flattening into a plane.
const max_steps = 30

// A step that moves the surface by less than a micrometer ends the search.
const settled = 1e-6

// Noise alone lets points fit a shape of their own better than the true one. Their sum of squares
// falls by this many times the noise's variance about once in a million times.
pub const max_chance_gain = 30.0

// Returns the cylinder that has these normals at these points, or none if they're parallel. The
// normals have a length of 1, and may point in or out.
pub fn cylinder_through(a: Point, a_normal: Point, b: Point, b_normal: Point) -> Cylinder? {
  axis = try a_normal.cross(b_normal).normalize()

  // Seen along the axis, the two normals cross at the center.
  across_b = b_normal.cross(axis)
  reach = (b - a).dot(across_b) / a_normal.dot(across_b)
  Cylinder { center: a + a_normal * reach, axis, radius: reach.abs() }
}

// Returns the same kind of shape that best fits the points, or none if they don't determine one.
pub fn refine(guess: Shape, points: [Point]) -> Shape? {
  if points.is_empty() { return none }

  match guess {
    :plane(_) => Shape.plane(try Spread.of(points).plane())
    :cylinder(cylinder) => Shape.cylinder(try refine_cylinder(cylinder, points))
  }
}

// Minimizes the squares of the points' distances from the surface, by the Gauss-Newton method.
pub fn refine_cylinder(guess: Cylinder, points: [Point]) -> Cylinder? {
  if points.size < unknowns { return none }

  settle(guess, centroid(points), (cylinder, u, v) => Equations.of(cylinder, u, v, points))
}

// Fits one axis to rings of points that each have a radius of their own. It keeps the guess's.
pub fn refine_axis(guess: Cylinder, rings: [List<Point>]) -> Cylinder? {
  settle(guess, guess.center, (cylinder, u, v) => {
    var sum = Equations {}
    sum.products[radius_at][radius_at] = 1.0
    for ring in rings { sum.add_with_own_radius(Equations.of(cylinder, u, v, ring)) }
    sum
  })
}

fn settle(
  guess: Cylinder,
  middle: Point,
  equations_at: fn(Cylinder, Point, Point) -> Equations,
) -> Cylinder? {
  var cylinder = guess
  for _ in 0..max_steps {
    // Tilting about the middle of the points keeps the tilt independent of the position.
    cylinder.center = middle - cylinder.spoke(middle)
    u = try cylinder.axis.unit_perpendicular()
    v = cylinder.axis.cross(u)

    Equations { products, targets } = equations_at(cylinder, u, v)
    step = try solve(products, targets)
    cylinder = Cylinder {
      center: cylinder.center + u * step[0] + v * step[1],
      axis: try (cylinder.axis + u * step[2] + v * step[3]).normalize(),
      radius: cylinder.radius + step[4],
    }

    if step.all(change => change.abs() < settled) { return cylinder }
  }

  none
}

// `u` and `v` are the two directions across the axis.
fn Equations.of(cylinder: Cylinder, u: Point, v: Point, points: [Point]) -> Equations {
  var products: Matrix = [[0.0; unknowns]; unknowns], targets: Vector = [0.0; unknowns]
  for point in points {
    from_center = point - cylinder.center
    (x, y, z) = (from_center.dot(u), from_center.dot(v), from_center.dot(cylinder.axis))
    distance = (x * x + y * y).sqrt()
    if distance == 0.0 { continue }  // A point on the axis pulls equally in every direction.

    (cos, sin) = (x / distance, y / distance)
    slopes: Vector = [cos, sin, cos * z, sin * z, 1.0]
    for i in 0..unknowns {
      targets[i] += slopes[i] * (distance - cylinder.radius)
      for j in 0..unknowns { products[i][j] += slopes[i] * slopes[j] }
    }
  }

  Equations { products, targets }
}

// Adds what a ring says about the axis, once its own radius has been eliminated.
fn Equations.add_with_own_radius(edit self, ring: Equations) {
  point_count = ring.products[radius_at][radius_at]
  if point_count == 0.0 { return }

  for i in 0..radius_at {
    mean = ring.products[i][radius_at] / point_count
    @targets[i] += ring.targets[i] - mean * ring.targets[radius_at]
    for j in 0..radius_at {
      @products[i][j] += ring.products[i][j] - mean * ring.products[radius_at][j]
    }
  }
}

// Solves a positive definite system by Gaussian elimination, or returns none if it's singular.
fn solve(take m: Matrix, take x: Vector) -> Vector? {
  negligible = 1e-13 * m[unknowns - 1][unknowns - 1]
  for i in 0..unknowns {
    if m[i][i].is_nan() or m[i][i] <= negligible { return none }

    for row in i + 1..unknowns {
      factor = m[row][i] / m[i][i]
      for column in i..unknowns { m[row][column] -= factor * m[i][column] }
      x[row] -= factor * x[i]
    }
  }

  for i in reverse 0..unknowns {
    for column in i + 1..unknowns { x[i] -= m[i][column] * x[column] }
    x[i] /= m[i][i]
  }

  x
}
