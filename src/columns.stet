// Measures a round column against its design.

import math { pi, tau }
import ./coverage { Sheet, Spot, coverage }
import ./fitting { refine_cylinder }
import ./scan { Scan, min_alignment_cosine }
import ./search { Search }
import ./shapes { Cylinder, PlanPoint, Shape, is_coordinate }
import ./verdicts { Criteria, Deviation, Finding, Measurement, judge, not_found }

// An upright, round column as it was designed. `bottom` and `top` are the levels of its two ends.
pub data Column { center: PlanPoint, radius: F64, bottom: F64, top: F64 }

// A column whose radius isn't searched for could never be found.
pub fn Column.is_valid(self, search: Search) -> Bool {
  [@center.x, @center.y, @bottom, @top].all(value => is_coordinate(value))
    and @bottom < @top
    and search.min_radius <= @radius <= search.max_radius
}

// A cylinder whose radius is off by more than this fraction is something else, like a duct.
const radius_tolerance = 0.1

pub fn Column.check(self, scan: Scan, criteria: Criteria) -> Finding {
  claim if criteria.is_valid() { result.follows(criteria) }

  // No two things of this size fit in one place, so every piece that matches is part of the column.
  // Fitting only those that agree would pass a column whose top has slipped.
  pieces = scan.select(shape => @could_be(shape), point => @bottom <= point.z <= @top)
  largest = pieces.max_by(piece => piece.points.size) else return not_found
  :cylinder(guess) = largest.shape else panic("only cylinders were selected")
  points = pieces.flat_map(piece => piece.points)

  fit = refine_cylinder(guess, points)
  cylinder = fit else guess
  spots = points.map(point => {
    spoke = cylinder.spoke(point)
    Spot { along: (spoke.y.atan2(spoke.x) + pi) * @radius, up: point.z - @bottom }
  })

  sheet = Sheet { girth: tau * @radius, height: @top - @bottom, is_ring: true }
  seen = coverage(spots, sheet, scan.max_gap(), criteria.min_girth_seen)
  is_regular = fit is not none and scan.is_close_fit(:cylinder(cylinder), points)
  judge(seen, if is_regular { @measure(cylinder) } else { none }, criteria)
}

// Whether it's a cylinder of about this size, roughly upright, with its axis inside the column.
fn Column.could_be(self, shape: Shape) -> Bool {
  :cylinder(cylinder) = shape else return false
  level = cylinder.center.z.clamp(@bottom, @top)
  cylinder.axis.z.abs() >= min_alignment_cosine
    and (cylinder.radius - @radius).abs() <= radius_tolerance * @radius
    and (axis_at(cylinder, level) - @center).length() < @radius
}

fn Column.measure(self, cylinder: Cylinder) -> Measurement {
  Measurement {
    lean: Deviation.of(slope(cylinder)),
    offset: Deviation.of(axis_at(cylinder, @bottom) - @center),
  }
}

fn slope(cylinder: Cylinder) -> PlanPoint { cylinder.axis.xy() / cylinder.axis.z }

fn axis_at(cylinder: Cylinder, level: F64) -> PlanPoint {
  cylinder.center.xy() + slope(cylinder) * (level - cylinder.center.z)
}
