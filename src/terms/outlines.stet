// The terms that the claims about a rectangular column's edges use. They have their own numbers and
// formulas, so that a slip in the code doesn't change them too.

part of outlines

pub spec fn Outline.has_edges_within(self, criteria: Criteria) -> Bool {
  opaque

  every side: Side {
    @lean_at(side) <= criteria.max_lean and @offset_at(side) <= criteria.max_offset
  }
}

spec fn Outline.lean_at(self, side: Side) -> F64 {
  opaque

  (a, b) = (@stated_plane((side + 3) % 4).normal, @stated_plane(side).normal)
  distance_to_meet(a, -a.z, b, -b.z)
}

spec fn Outline.offset_at(self, side: Side) -> F64 {
  opaque

  (a, b, above) = (@stated_plane((side + 3) % 4), @stated_plane(side), @design[side].corner)
  corner = Point { ..above, z: above.z - @foot_band }
  (to_a, to_b) = (-(corner - a.center).dot(a.normal), -(corner - b.center).dot(b.normal))
  distance_to_meet(a.normal, to_a, b.normal, to_b)
}

// The length of the level move whose parts along two normals are these, by Cramer's rule.
spec fn distance_to_meet(a: Point, along_a: F64, b: Point, along_b: F64) -> F64 {
  area = a.x * b.y - a.y * b.x
  (east, north) = (-(a.y * along_b - b.y * along_a) / area, (a.x * along_b - b.x * along_a) / area)
  (east * east + north * north).sqrt()
}

spec fn Outline.stated_plane(self, side: Side) -> Plane {
  match (@found[side], @found[(side + 2) % 4]) {
    (some(own), _) => own
    (none, some(other)) => Plane {
      center: other.center - other.normal * @design[(side + 1) % 4].length,
      normal: -other.normal,
    }
    (none, none) => Plane {
      center: @design[side].corner,
      normal: Point.of(@design[side].forward.perpendicular(), 0.0),
    }
  }
}
