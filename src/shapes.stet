// The two kinds of surface that are looked for. Neither has edges.

import vectors { Vec2, Vec3 }

// A position or a direction in space. Lengths are in meters, and z points up.
pub type Point = Vec3<F64>

// A position or a direction on the floor plan.
pub type PlanPoint = Vec2<F64>

// `center` is the middle of the points that it was fitted to, and `normal` has a length of 1.
pub data Plane { center: Point, normal: Point }

// `center` is on the axis, level with the middle of the points that it was fitted to, and `axis`
// has a length of 1.
pub data Cylinder { center: Point, axis: Point, radius: F64 }

pub type Shape = plane(Plane) | cylinder(Cylinder)

pub fn Plane.distance(self, point: Point) -> F64 { (point - @center).dot(@normal).abs() }

// Returns how far a point is from it on the side that its normal points to, so behind is negative.
pub fn Plane.height_of(self, point: Point) -> F64 { (point - @center).dot(@normal) }

// Returns the shortest vector from the axis to a point.
pub fn Cylinder.spoke(self, point: Point) -> Point {
  from_center = point - @center
  from_center - @axis * from_center.dot(@axis)
}

pub fn Cylinder.distance(self, point: Point) -> F64 { (@spoke(point).length() - @radius).abs() }

pub fn Shape.distance(self, point: Point) -> F64 {
  match self {
    :plane(plane) => plane.distance(point)
    :cylinder(cylinder) => cylinder.distance(point)
  }
}

// Whether its normal or its axis has a length of 1, without which `distance` isn't one.
pub fn Shape.has_unit_direction(self) -> Bool {
  direction = match self {
    :plane(plane) => plane.normal
    :cylinder(cylinder) => cylinder.axis
  }

  (direction.length_squared() - 1.0).abs() <= 1e-9
}

pub fn Shape.center(self) -> Point {
  match self {
    :plane(plane) => plane.center
    :cylinder(cylinder) => cylinder.center
  }
}

// Returns the direction that the surface faces where it's nearest to a point, up to its sign.
pub fn Shape.normal_at(self, point: Point) -> Point {
  match self {
    :plane(plane) => plane.normal
    :cylinder(cylinder) => cylinder.spoke(point).normalize_or_zero()
  }
}

// Returns the root mean square of the points' distances from the surface.
pub fn Shape.roughness(self, points: [Point]) -> F64 {
  require not points.is_empty()

  var sum = 0.0
  for point in points { sum += @distance(point).powi(2) }
  (sum / F64(points.size)).sqrt()
}

// A million kilometers is beyond any map grid. Further out, an F64 can't hold a micrometer.
export const max_coordinate = 1e9

// It's false of NaN too.
pub fn is_coordinate(value: F64) -> Bool { value.abs() <= max_coordinate }
