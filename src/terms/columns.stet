// The terms that the claims about a column use. They have their own numbers and formulas, so that a
// slip in the code doesn't change them too.

part of columns

// Whether a coverage is no more than the column's own points show, unrolled about their fitted
// axis.
pub spec fn Column.was_seen(self, scan: Scan, criteria: Criteria, seen: Coverage) -> Bool {
  seen == Coverage {} or any points: List<Point> {
    any piece in scan.pieces {
      piece.shape is :cylinder(guess)
        and @matches(guess)
        and @is_seen_at(scan, criteria, seen, points, refine_cylinder(guess, points) else guess)
    }
  }
}

spec fn Column.is_seen_at(
  self,
  scan: Scan,
  criteria: Criteria,
  seen: Coverage,
  points: [Point],
  axis: Cylinder,
) -> Bool {
  sheet = Sheet { girth: tau * @radius, height: @top - @bottom, is_ring: true }
  spots = points.map(point => {
    spoke = axis.spoke(point)
    Spot { along: (spoke.y.atan2(spoke.x) + pi) * @radius, up: point.z - @bottom }
  })

  (every point in points { @owns(scan, point) })
    and seen.is_shown_by(spots, sheet, scan.search.resolution * 4.0, criteria.min_girth_seen)
}

// Whether a point is between its ends, and is labeled with a cylinder that NOTES.md says is a part
// of it.
spec fn Column.owns(self, scan: Scan, point: Point) -> Bool {
  @bottom <= point.z <= @top and any piece in scan.pieces {
    is_among(point, piece.points) and piece.shape is :cylinder(cylinder) and @matches(cylinder)
  }
}

spec fn Column.matches(self, cylinder: Cylinder) -> Bool {
  (center, axis) = (cylinder.center, cylinder.axis)
  rise = center.z.clamp(@bottom, @top) - center.z
  (east, north) =
    (center.x + axis.x / axis.z * rise - @center.x, center.y + axis.y / axis.z * rise - @center.y)
  axis.z.abs() >= 0.866
    and (cylinder.radius - @radius).abs() <= 0.1 * @radius
    and (east * east + north * north).sqrt() < @radius
}
