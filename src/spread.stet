// Principal component analysis: the directions in which some points spread the most and the least.

import vectors { vec3 }
import ./shapes { Plane, Point }

pub data Spread {
  center: Point,

  // The direction in which the points spread the least.
  normal: Point,

  // The standard deviations along the three principal directions, from the smallest to the largest.
  thickness: F64,
  width: F64,
  length: F64,
}

type Matrix = [[F64; 3]; 3]

pub fn centroid(points: [Point]) -> Point {
  require not points.is_empty()

  // Site coordinates can be in the millions, so a plain sum would lose digits.
  origin = points[0]
  var sum = Point.zero()
  for point in points { sum += point - origin }
  origin + sum / F64(points.size)
}

pub fn Spread.of(points: [Point]) -> Spread {
  require not points.is_empty()

  center = centroid(points)
  var squares = Point.zero(), products = Point.zero()
  for point in points {
    d = point - center
    squares += d * d
    products += vec3(d.y * d.z, d.x * d.z, d.x * d.y)
  }

  var scatter: Matrix = [
    [squares.x, products.z, products.y],
    [products.z, squares.y, products.x],
    [products.y, products.x, squares.z],
  ]

  directions = diagonalize(edit scatter)
  var order = [0, 1, 2]
  order.sort_by(i => scatter[i][i])

  Spread {
    center,
    normal: directions[order[0]],
    thickness: deviation(scatter[order[0]][order[0]], points.size),
    width: deviation(scatter[order[1]][order[1]], points.size),
    length: deviation(scatter[order[2]][order[2]], points.size),
  }
}

// Rounding can leave a sum of squares just under zero.
fn deviation(squares: F64, count: Int) -> F64 { (max(squares, 0.0) / F64(count)).sqrt() }

// Returns the plane of least squares, or none if the points are all in a line.
pub fn Spread.plane(self) -> Plane? {
  if @width > 1e-6 * @length { Plane { center: @center, normal: @normal } } else { none }
}

// Jacobi's method converges quadratically, and a 3 by 3 matrix seldom needs over four sweeps.
const max_sweeps = 12

// Leaves a symmetric matrix's eigenvalues on its diagonal, and returns their eigenvectors.
fn diagonalize(edit m: Matrix) -> [Point; 3] {
  var directions: [Point; 3] = [vec3(1.0, 0.0, 0.0), vec3(0.0, 1.0, 0.0), vec3(0.0, 0.0, 1.0)]
  negligible = 1e-14 * (m[0][0] + m[1][1] + m[2][2])
  for _ in 0..max_sweeps {
    if m[0][1].abs() + m[0][2].abs() + m[1][2].abs() <= negligible { break }

    for (p, q, r) in [(0, 1, 2), (0, 2, 1), (1, 2, 0)] {
      if m[p][q] == 0.0 { continue }

      // Rotates in the plane of p and q, by the angle that makes m[p][q] zero.
      ratio = (m[q][q] - m[p][p]) / (2.0 * m[p][q])
      tan = F64(1.0).copysign(ratio) / (ratio.abs() + (ratio * ratio + 1.0).sqrt())
      cos = 1.0 / (tan * tan + 1.0).sqrt()
      sin = tan * cos

      m[p][p] -= tan * m[p][q]
      m[q][q] += tan * m[p][q]
      (m[p][q], m[q][p]) = (0.0, 0.0)
      (m[r][p], m[r][q]) = (cos * m[r][p] - sin * m[r][q], sin * m[r][p] + cos * m[r][q])
      (m[p][r], m[q][r]) = (m[r][p], m[r][q])

      (a, b) = (directions[p], directions[q])
      (directions[p], directions[q]) = (a * cos - b * sin, a * sin + b * cos)
    }
  }

  directions
}
