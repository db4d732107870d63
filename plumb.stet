// Finds the planes and cylinders in a laser scan, and measures walls and columns against their
// design. Lengths are in meters, and z points up.

part src/terms/floor

import parallel
import ./src/columns { Column }
import ./src/extraction { unlabeled }
import ./src/labeling { Surface, find_surfaces, labels_for }
import ./src/rectangles { Rectangle }
import ./src/scan { Scan, is_among }
import ./src/search { Search }
import ./src/shapes { Point, Shape, is_coordinate }
import ./src/verdicts { Criteria, Finding, not_found }
import ./src/walls { Wall }

pub type Member = column(Column) | wall(Wall) | rectangle(Rectangle)

pub data Settings { search: Search = Search {}, criteria: Criteria = Criteria {} }

pub data Report {
  // A point's label is an index into this.
  surfaces: List<Surface>,

  // One for each member, in the design's order.
  findings: List<Finding>,
}

// Points and surfaces are numbered in 32 bits.
export const max_points = 2_147_483_647

// Why a call was refused. A number is the index of the first bad item.
pub type Problem =
  | wrong_label_count
  | too_many_points
  | bad_search
  | bad_criteria
  | bad_member(Size)
  | bad_point(Size)

Problem is Shown {
  fn text(self) -> Text { describe_problem(self) }
}

export fn describe_problem(problem: Problem) -> Text {
  match problem {
    :wrong_label_count => "there has to be one label for each point"
    :too_many_points => "a scan can have at most {max_points} points"
    :bad_search =>
      "the search needs positive, finite lengths, radii in order, and a resolution of at least 1e-6"
    :bad_criteria =>
      "tolerances have to be positive and finite, and fractions over 0 and at most 1; "
        + "a band has to be finite and not negative"
    :bad_member(index) =>
      "member {index} has a bad position or size, or a radius outside the search's range"
    :bad_point(index) => "point {index} isn't finite, or is over 1e9 m from the origin"
  }
}

export fn default_settings() -> Settings { Settings {} }

// Finds the scan's surfaces, sets each point's label to the index of its surface or to `unlabeled`,
// and measures each member of the design. If it fails, the labels are left as they were.
export fn check_floor(
  points: [Point],
  design: [Member],
  settings: Settings,
  edit labels: [i32],
) -> Report fails Problem uses nothing {
  // A label names at most one surface, and the point lies on it.
  claim if succeeds {
    every i, label in labels {
      label == unlabeled
        or (0 <= label < result.surfaces.size
          and lies_on(points[i], result.surfaces[label].shape, settings.search.max_distance))
    }
  }

  // The counts match the labels.
  claim if succeeds {
    every k, surface in result.surfaces { surface.point_count == labels.count(label => label == k) }
  }

  // Only the points and the search decide the labels: not the design, nor what the array held.
  claim if succeeds { labels == labels_for(points, settings.search) }

  // Each member has a finding, whose verdict follows from its numbers.
  claim if succeeds {
    result.findings.size == design.size
      and every finding in result.findings { finding.follows(settings.criteria) }
  }

  // Members are measured from the caller's points, under the labels that the caller is given.
  claim if succeeds {
    scan = Scan.new(points, labels, result.surfaces, settings.search)
    scan.is_made_of(points, labels, result.surfaces, settings.search)
  }

  // Each finding is the one that its own member gets from this scan, whatever else is designed.
  claim if succeeds {
    scan = Scan.new(points, labels, result.surfaces, settings.search)
    every i, member in design {
      identical(result.findings[i], member.check(points, scan, settings.criteria))
    }
  }

  // A member with nothing left between its bands isn't found.
  claim if succeeds {
    every i, member in design {
      if member.stated_part(settings.criteria) is none { is_not_found(result.findings[i]) }
    }
  }

  // Any other finding is true of what's between the bands, in this scan. If there's a band, it may
  // instead be true in a search of just the points there.
  claim if succeeds {
    scan = Scan.new(points, labels, result.surfaces, settings.search)
    every i, member in design {
      if member.stated_part(settings.criteria) is some(part) {
        part.has_true_finding(points, scan, settings.criteria, result.findings[i])
      }
    }
  }

  // No figure is far from the one that's found when the points in the bands are thrown away.
  claim if succeeds {
    every i, member in design {
      if member.stated_part(settings.criteria) is some(part) {
        part.is_unmoved(points, settings.search, settings.criteria, result.findings[i])
      }
    }
  }

  // Whatever the criteria, nothing is signed off without a scan of it.
  claim if succeeds {
    every finding in result.findings {
      if finding.verdict is :passed(_) { finding.seen.height > 0.0 and finding.seen.girth > 0.0 }
    }
  }

  // Just the bad input is refused, for a true reason, and then the labels are left alone.
  claim succeeds == (labels.size == points.size and is_acceptable(points, design, settings))
  claim if fails Problem(problem) { problem.is_true_of(points, design, settings, labels.size) }
  claim if fails { labels == old labels }

  if labels.size != points.size { fail :wrong_label_count }
  if find_problem(points, design, settings) is some(problem) { fail problem }

  // The search never sees the design, so it can't find a member just because one was expected.
  surfaces = find_surfaces(points, settings.search, edit labels)
  scan = Scan.new(points, labels, surfaces, settings.search)
  Report {
    surfaces,
    findings: parallel.map(design, member => member.check(points, scan, settings.criteria)),
  }
}

fn find_problem(points: [Point], design: [Member], settings: Settings) -> Problem? {
  claim (result is none) == is_acceptable(points, design, settings)
  claim if result is some(problem) { problem.is_true_of(points, design, settings, points.size) }

  if points.size > max_points { return :too_many_points }
  if not settings.search.is_valid() { return :bad_search }
  if not settings.criteria.is_valid() { return :bad_criteria }
  if design.find_where(member => not member.is_valid(settings.search)) is some(index) {
    return :bad_member(index)
  }

  :bad_point(try points.find_where(point => not is_point(point)))
}

fn is_point(point: Point) -> Bool {
  is_coordinate(point.x) and is_coordinate(point.y) and is_coordinate(point.z)
}

fn Member.is_valid(self, search: Search) -> Bool {
  match self {
    :column(column) => column.is_valid(search)
    :wall(wall) => wall.is_valid()
    :rectangle(rectangle) => rectangle.is_valid()
  }
}

fn Member.check(self, points: [Point], scan: Scan, criteria: Criteria) -> Finding {
  spec stated = @stated_part(criteria)

  claim if criteria.is_valid() { result.follows(criteria) }
  claim if stated is none { is_not_found(result) }
  claim if criteria.is_valid() and stated is some(part) {
    part.has_true_finding(points, scan, criteria, result)
      and part.is_unmoved(points, scan.search, criteria, result)
  }

  part = @between_bands(criteria) else return not_found
  finding = part.measure(scan, criteria)
  has_bands = criteria.foot_band > 0.0 or criteria.head_band > 0.0
  if not has_bands or finding.verdict is :unmeasured(_) { return finding }

  // The search may have tilted a surface to take in what's in a band as well. The member's points
  // that it then missed are all on one side, and the rest have a false lean. So the figures have to
  // agree with a second search that never sees the bands, and otherwise give way to it.
  second = part.measure(Scan.of(part.points_around(points, scan.search), scan.search), criteria)
  prove if criteria.is_valid() {
    part.is_true_in(part.second_search(points, scan.search), criteria, second)
  }

  prove if criteria.is_valid() { part.has_true_finding(points, scan, criteria, finding) }
  prove if criteria.is_valid() { part.has_true_finding(points, scan, criteria, second) }
  if finding.agrees_with(second) { finding } else { second }
}

// Returns it shortened by the bands, or none if that leaves nothing.
fn Member.between_bands(self, criteria: Criteria) -> Member? {
  claim identical(result, @stated_part(criteria))

  (designed_bottom, designed_top) = @levels()
  (bottom, top) = (designed_bottom + criteria.foot_band, designed_top - criteria.head_band)
  if bottom >= top { return none }

  match self {
    :column(column) => :column(Column { ..column, bottom, top })
    :wall(wall) => :wall(Wall { ..wall, bottom, top })
    :rectangle(rectangle) => :rectangle(Rectangle { ..rectangle, bottom, top })
  }
}

fn Member.levels(self) -> (F64, F64) {
  match self {
    :column(column) => (column.bottom, column.top)
    :wall(wall) => (wall.bottom, wall.top)
    :rectangle(rectangle) => (rectangle.bottom, rectangle.top)
  }
}

// This much more is searched than a member is looked for in, so that its neighbors show their
// shapes.
const search_margin = 0.5

// Returns the points between its ends that could be a part of it, or count against it. Noise moves
// a band's points by up to `max_distance`, so that much more is left out at each end.
fn Member.points_around(self, points: [Point], search: Search) -> List<Point> {
  claim every point in result { is_among(point, points) and @clears_bands(search, point) }

  (start, end, reach) = match self {
    :column(column) => (column.center, column.center, 4.0 * column.radius)
    :wall(wall) => (wall.start, wall.end, 2.0 * wall.thickness)
    :rectangle(rectangle) => (rectangle.center, rectangle.center, rectangle.width + rectangle.depth)
  }

  (bottom, top) = @levels()
  (forward, length) = ((end - start).normalize_or_zero(), (end - start).length())
  points.filter(point => {
    from_start = point.xy() - start
    bottom + search.max_distance < point.z < top - search.max_distance
      and (from_start - forward * from_start.dot(forward).clamp(0.0, length)).length()
        < reach + search_margin
  })
}

fn Member.measure(self, scan: Scan, criteria: Criteria) -> Finding {
  claim if criteria.is_valid() {
    result.follows(criteria) and @is_true_in(scan, criteria, result)
  }

  match self {
    :column(column) => column.check(scan, criteria)
    :wall(wall) => wall.check(scan, criteria)
    :rectangle(rectangle) => rectangle.check(scan, criteria)
  }
}
