// Finds the planes and cylinders in a laser scan, and measures walls and columns against their
// design. Lengths are in meters, and z points up.

pub module

import ./src/extraction
import ./src/labeling { find_surfaces }
import ./src/search
import ./src/shapes { is_coordinate }

pub type Cylinder = shapes.Cylinder

pub type Plane = shapes.Plane

pub type Shape = shapes.Shape

pub type Point = shapes.Point
pub type Search = search.Search
pub type Surface = labeling.Surface

// Points and surfaces are numbered in 32 bits.
export const max_points = 2_147_483_647

// Why a call was refused. A number is the index of the first bad item.
pub type Problem = wrong_label_count | too_many_points | bad_search | bad_point(Size)

Problem is Shown {
  fn text(self) -> Text { describe_problem(self) }
}

export fn describe_problem(problem: Problem) -> Text {
  match problem {
    :wrong_label_count => "there has to be one label for each point"
    :too_many_points => "a scan can have at most {max_points} points"
    :bad_search => "the search's lengths have to be positive and finite, and its radii in order"
    :bad_point(index) => "point {index} isn't finite, or is over 1e9 m from the origin"
  }
}

pub data Report {
  // A point's label is an index into this.
  surfaces: List<Surface>,
}

export fn default_search() -> Search { Search {} }

// Finds the scan's surfaces, and sets each point's label to the index of its surface, or to
// `unlabeled`. If it fails, the labels are left as they were.
export fn check_floor(points: [Point], settings: Search, edit labels: [i32]) -> Report fails Problem
    uses nothing {
  if labels.size != points.size { fail :wrong_label_count }
  if points.size > max_points { fail :too_many_points }
  if not settings.is_valid() { fail :bad_search }
  if points.find_where(point => not is_point(point)) is some(index) { fail :bad_point(index) }

  Report { surfaces: find_surfaces(points, settings, edit labels) }
}

fn is_point(point: Point) -> Bool {
  is_coordinate(point.x) and is_coordinate(point.y) and is_coordinate(point.z)
}
