// The terms that the claims about a wall use. They have their own numbers and formulas, so that a
// slip in the code doesn't change them too.

part of walls

// A wall passes if a face does, nothing on either face is out, no part is on the wrong side of its
// line, and every 2 m of it was seen.
pub spec fn Wall.deserves_pass(self, scan: Scan, criteria: Criteria) -> Bool {
  half = @thickness / 2.0
  (left, right) = (@stated_view(scan, criteria, half), @stated_view(scan, criteria, -half))
  (left_sight, right_sight) = (Sight.of(left), Sight.of(right))
  @check_face(scan, criteria, half, half).is_sound(scan, criteria, left)
    and @check_face(scan, criteria, -half, -half).is_sound(scan, criteria, right)
    and @has_no_misplaced_part(scan, criteria, left_sight, right_sight)
    and is_seen_throughout(left_sight, right_sight, criteria)
    and (@passes_at(scan, criteria, half) and @passes_at(scan, criteria, -half)
      or @passes_alone_at(scan, criteria, half)
      or @passes_alone_at(scan, criteria, -half))
}

spec fn Wall.passes_at(self, scan: Scan, criteria: Criteria, side: F64) -> Bool {
  @check_face(scan, criteria, side, side).finding.verdict is :passed(_)
}

// Whatever is a thickness beyond a lone face has to be in tolerance, or too little to be a face.
spec fn Wall.passes_alone_at(self, scan: Scan, criteria: Criteria, side: F64) -> Bool {
  beyond = @check_face(scan, criteria, 3.0 * side, side).finding
  @passes_at(scan, criteria, side)
    and (beyond.verdict is :passed(_)
      or not (beyond.seen.height >= criteria.min_height_seen
        and beyond.seen.girth >= criteria.min_girth_seen))
}

// What's along all of a face, as far out as README.md says.
spec fn Wall.stated_view(self, scan: Scan, criteria: Criteria, side: F64) -> View {
  View.new(scan, Zone {
    corner: Point.of(@start + @direction().perpendicular() * side, @bottom),
    forward: @direction(),
    length: (@end - @start).length(),
    height: @top - @bottom,
    reach: @stated_reach(criteria),
  })
}

// Whether a face isn't failed or warped as a whole, and each stretch that's found on it is regular
// and within tolerance.
spec fn Face.is_sound(self, scan: Scan, criteria: Criteria, view: View) -> Bool {
  opaque

  @finding.verdict is not :failed(_)
    and not @is_warped
    and every stretch in find_stretches(scan, view, @plane, criteria) {
      stretch.measurement is some(measured) and measured.is_within(criteria)
    }
}

// Whether each face that's found a thickness beyond a lone 2 m, on either side, is regular and
// within tolerance.
spec fn Wall.has_no_misplaced_part(
  self,
  scan: Scan,
  criteria: Criteria,
  left: Sight,
  right: Sight,
) -> Bool {
  opaque

  are_sound(find_second_faces(scan, left, right, @thickness, criteria), criteria)
    and are_sound(find_second_faces(scan, right, left, -@thickness, criteria), criteria)
}

spec fn are_sound(parts: [Measurement?], criteria: Criteria) -> Bool {
  every part in parts { part is some(measured) and measured.is_within(criteria) }
}

// Whether a finding's coverage is no more than the points of one face show. Only a failed wall's
// may be of a face that's a thickness out of place.
pub spec fn Wall.was_seen(self, scan: Scan, criteria: Criteria, finding: Finding) -> Bool {
  half = @thickness / 2.0
  @was_seen_at(scan, criteria, finding.seen, half)
    or @was_seen_at(scan, criteria, finding.seen, -half)
    or (finding.verdict is :failed(_)
      and (@was_seen_at(scan, criteria, finding.seen, 3.0 * half)
        or @was_seen_at(scan, criteria, finding.seen, 3.0 * -half)))
}

spec fn Wall.was_seen_at(self, scan: Scan, criteria: Criteria, seen: Coverage, side: F64) -> Bool {
  opaque

  seen == Coverage {} or any points: List<Point> {
    (every point in points { @owns(scan, criteria, side, point) })
      and @is_shown(scan, criteria.min_girth_seen, seen, points)
  }
}

spec fn Wall.is_shown(self, scan: Scan, min_girth: F64, seen: Coverage, points: [Point]) -> Bool {
  sheet = Sheet { girth: (@end - @start).length(), height: @top - @bottom, is_ring: false }
  spots = points.map(point => Spot { along: @along(point), up: point.z - @bottom })
  seen.is_shown_by(spots, sheet, scan.search.resolution * 4.0, min_girth)
}

// Whether a point is inside its outline, and is labeled with a plane that's within 30 degrees of
// this face and whose middle there is within reach of it.
spec fn Wall.owns(self, scan: Scan, criteria: Criteria, side: F64, point: Point) -> Bool {
  any piece in scan.pieces {
    inside = piece.points.filter(other => @outlines(other))
    is_among(point, inside)
      and piece.shape is :plane(plane)
      and plane.normal.xy().dot(@direction().perpendicular()).abs() >= 0.866
      and ((centroid(inside).xy() - @start).dot(@direction().perpendicular()) - side).abs()
        < @stated_reach(criteria)
  }
}

spec fn Wall.outlines(self, point: Point) -> Bool {
  @bottom <= point.z <= @top and 0.0 <= @along(point) <= (@end - @start).length()
}

spec fn Wall.along(self, point: Point) -> F64 { (point.xy() - @start).dot(@direction()) }
spec fn Wall.direction(self) -> PlanPoint { (@end - @start) / (@end - @start).length() }

// How far from its design README.md says that a face is looked for.
spec fn Wall.stated_reach(self, criteria: Criteria) -> F64 {
  min(@thickness / 2.0, max(0.1, 2.0 * criteria.max_offset))
}
