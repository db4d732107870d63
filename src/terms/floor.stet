// The terms that `check_floor`'s claims use. They're written from README.md and NOTES.md, with
// their own numbers and formulas, so that a slip in the code doesn't change them too.

part of plumb

spec fn is_acceptable(points: [Point], design: [Member], settings: Settings) -> Bool {
  points.size < 1 << 31
    and is_usable_search(settings.search)
    and is_usable_criteria(settings.criteria)
    and (every member in design { is_usable_member(member, settings.search) })
    and every point in points { is_usable_point(point) }
}

// Whether a problem is really there, and names the first bad item of its kind.
spec fn Problem.is_true_of(
  self,
  points: [Point],
  design: [Member],
  settings: Settings,
  label_count: Int,
) -> Bool {
  match self {
    :wrong_label_count => label_count != points.size
    :too_many_points => points.size >= 1 << 31
    :bad_search => not is_usable_search(settings.search)
    :bad_criteria => not is_usable_criteria(settings.criteria)
    :bad_member(index) => index < design.size
      and not is_usable_member(design[index], settings.search)
      and every i in 0..index { is_usable_member(design[i], settings.search) }
    :bad_point(index) => index < points.size
      and not is_usable_point(points[index])
      and every i in 0..index { is_usable_point(points[i]) }
  }
}

spec fn is_usable_search(search: Search) -> Bool {
  is_positive(search.resolution)
    and search.resolution >= 1e-6
    and is_positive(search.max_distance)
    and is_positive(search.min_radius)
    and is_positive(search.max_radius)
    and search.min_radius <= search.max_radius
}

spec fn is_usable_criteria(criteria: Criteria) -> Bool {
  is_positive(criteria.max_lean)
    and is_positive(criteria.max_offset)
    and 0.0 < criteria.min_height_seen <= 1.0
    and 0.0 < criteria.min_girth_seen <= 1.0
    and 0.0 <= criteria.foot_band <= F64.max_value()
    and 0.0 <= criteria.head_band <= F64.max_value()
}

spec fn is_usable_member(member: Member, search: Search) -> Bool {
  match member {
    :column(column) => is_on_site(column.center.x)
      and is_on_site(column.center.y)
      and -1e9 <= column.bottom < column.top <= 1e9
      and search.min_radius <= column.radius <= search.max_radius
    :wall(wall) => {
      (east, north) = (wall.end.x - wall.start.x, wall.end.y - wall.start.y)
      is_on_site(wall.start.x)
        and is_on_site(wall.start.y)
        and is_on_site(wall.end.x)
        and is_on_site(wall.end.y)
        and (east * east + north * north).sqrt() > 0.0
        and 0.0 < wall.thickness <= 1e9
        and -1e9 <= wall.bottom < wall.top <= 1e9
    }
    :rectangle(rectangle) => is_on_site(rectangle.center.x)
      and is_on_site(rectangle.center.y)
      and 0.0 < rectangle.width <= 1e9
      and 0.0 < rectangle.depth <= 1e9
      and -1e9 <= rectangle.angle <= 1e9
      and -1e9 <= rectangle.bottom < rectangle.top <= 1e9
  }
}

spec fn is_usable_point(point: Point) -> Bool {
  is_on_site(point.x) and is_on_site(point.y) and is_on_site(point.z)
}

// Both are false of NaN and of infinity.
spec fn is_on_site(coordinate: F64) -> Bool { -1e9 <= coordinate <= 1e9 }
spec fn is_positive(amount: F64) -> Bool { 0.0 < amount <= F64.max_value() }

// Whether a point is within `max_distance` of a surface. The formulas only give a distance if the
// normal or the axis has a length of 1, so that's a part of it: with none, a plane holds every
// point.
spec fn lies_on(point: Point, shape: Shape, max_distance: F64) -> Bool {
  match shape {
    :plane(plane) => {
      (center, normal) = (plane.center, plane.normal)
      (x, y, z) = (point.x - center.x, point.y - center.y, point.z - center.z)
      is_unit(normal) and (x * normal.x + y * normal.y + z * normal.z).abs() <= max_distance
    }
    :cylinder(cylinder) => {
      (center, axis) = (cylinder.center, cylinder.axis)
      (x, y, z) = (point.x - center.x, point.y - center.y, point.z - center.z)
      along = x * axis.x + y * axis.y + z * axis.z
      (a, b, c) = (x - axis.x * along, y - axis.y * along, z - axis.z * along)
      is_unit(axis) and ((a * a + b * b + c * c).sqrt() - cylinder.radius).abs() <= max_distance
    }
  }
}

spec fn is_unit(v: Point) -> Bool { (v.x * v.x + v.y * v.y + v.z * v.z - 1.0).abs() <= 1e-9 }

// What's left of a member between its bands, if anything is.
spec fn Member.stated_part(self, criteria: Criteria) -> Member? {
  (foot, head) = (criteria.foot_band, criteria.head_band)
  match self {
    :column(whole) if whole.bottom + foot >= whole.top - head => none
    :wall(whole) if whole.bottom + foot >= whole.top - head => none
    :rectangle(whole) if whole.bottom + foot >= whole.top - head => none
    :column(whole) =>
      :column(Column { ..whole, bottom: whole.bottom + foot, top: whole.top - head })
    :wall(whole) => :wall(Wall { ..whole, bottom: whole.bottom + foot, top: whole.top - head })
    :rectangle(whole) =>
      :rectangle(Rectangle { ..whole, bottom: whole.bottom + foot, top: whole.top - head })
  }
}

spec fn is_not_found(finding: Finding) -> Bool {
  finding.verdict is :unmeasured(:not_found)
    and finding.seen.height == 0.0
    and finding.seen.girth == 0.0
    and finding.is_plain()
}

// The terms from here on are about a member that the bands have been cut off.
spec fn Member.has_true_finding(
  self,
  points: [Point],
  scan: Scan,
  criteria: Criteria,
  finding: Finding,
) -> Bool {
  opaque

  if identical(finding, @measure(scan, criteria)) { return @is_true_in(scan, criteria, finding) }
  if not leaves_out_anything(criteria) { return false }

  second = @second_search(points, scan.search)
  identical(finding, @measure(second, criteria)) and @is_true_in(second, criteria, finding)
}

spec fn leaves_out_anything(criteria: Criteria) -> Bool {
  criteria.foot_band != 0.0 or criteria.head_band != 0.0
}

spec fn Member.clears_bands(self, search: Search, point: Point) -> Bool {
  noise = search.max_distance
  match self {
    :column(column) => column.bottom + noise < point.z < column.top - noise
    :wall(wall) => wall.bottom + noise < point.z < wall.top - noise
    :rectangle(rectangle) => rectangle.bottom + noise < point.z < rectangle.top - noise
  }
}

// A search that's given no point from a band.
spec fn Member.second_search(self, points: [Point], search: Search) -> Scan {
  Scan.of(@points_around(points, search), search)
}

// Whether a measured member's lean and offset are within 0.2 mm/m and 0.8 mm of the second
// search's.
spec fn Member.is_unmoved(
  self,
  points: [Point],
  search: Search,
  criteria: Criteria,
  finding: Finding,
) -> Bool {
  opaque

  if not leaves_out_anything(criteria) or finding.verdict is :unmeasured(_) { return true }

  second = @measure(@second_search(points, search), criteria)
  identical(finding, second) or finding.is_close_to(second)
}

// No finding says that more was seen than its own member's points show. No wall is passed while a
// stretch of it is out, and one that's sound is passed. A rectangular column is passed only if it
// was measured in both directions and all four edges are within tolerance, and then it is.
spec fn Member.is_true_in(self, scan: Scan, criteria: Criteria, finding: Finding) -> Bool {
  opaque

  @was_seen(scan, criteria, finding)
    and @is_judged_right(scan, criteria, finding)
    and (self is not :wall(wall)
      or (finding.verdict is :passed(_)) == wall.deserves_pass(scan, criteria))
}

spec fn Member.was_seen(self, scan: Scan, criteria: Criteria, finding: Finding) -> Bool {
  match self {
    :column(column) => column.was_seen(scan, criteria, finding.seen)
    :wall(wall) => wall.was_seen(scan, criteria, finding)
    :rectangle(rectangle) => rectangle.was_seen(scan, criteria, finding.seen)
  }
}

// Only a rectangular column has a twist or a size, or can be seen in only one direction.
spec fn Member.is_judged_right(self, scan: Scan, criteria: Criteria, finding: Finding) -> Bool {
  match self {
    :rectangle(rectangle) => rectangle.is_judged_right(scan, criteria, finding)
    :column(_) | :wall(_) => finding.is_plain()
  }
}
