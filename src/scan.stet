// A labeled scan, in the form that members are measured from.

import ./extraction { unlabeled }
import ./grid { cells_per_side }
import ./labeling { Surface, find_surfaces, group, labeled, labels_for }
import ./search { Search }
import ./shapes { PlanPoint, Point, Shape }

// A surface and some or all of its points.
pub data Piece { shape: Shape, points: List<Point> }

// `clutter` has the points that are on no surface.
pub data Scan { pieces: List<Piece>, clutter: List<Point>, search: Search }

// A surface that's over 30 degrees from how a member should stand is something else, like a prop.
pub const min_alignment_cosine = 0.866

// Whether it's a plane that faces roughly this way, or the opposite way.
pub fn is_facing(shape: Shape, direction: PlanPoint) -> Bool {
  shape is :plane(plane) and plane.normal.xy().dot(direction).abs() >= min_alignment_cosine
}

pub fn Scan.new(points: [Point], labels: [i32], surfaces: [Surface], search: Search) -> Scan {
  require labels.size == points.size

  claim result.is_made_of(points, labels, surfaces, search)

  var pieces = List<Piece>()
  for i, own in take group(points, labels, surfaces.size) {
    pieces.push(Piece { shape: surfaces[i].shape, points: own })
  }

  var clutter = List<Point>()
  for i, label in labels {
    if label == unlabeled { clutter.push(points[i]) }
  }

  Scan { pieces, clutter, search }
}

// Searches these points for their surfaces.
pub fn Scan.of(points: [Point], search: Search) -> Scan {
  claim any surfaces: List<Surface> {
    result.is_made_of(points, labels_for(points, search), surfaces, search)
  }

  var labels = List.filled(points.size, unlabeled)
  surfaces = find_surfaces(points, search, edit labels)
  Scan.new(points, labels, surfaces, search)
}

// Whether it has just the caller's points, each with the surface that its label names.
pub spec fn Scan.is_made_of(
  self,
  points: [Point],
  labels: [i32],
  surfaces: [Surface],
  search: Search,
) -> Bool {
  identical(@search, search)
    and labels.size == points.size
    and identical(@clutter, labeled(points, labels, unlabeled))
    and @pieces.size == surfaces.size
    and every k, piece in @pieces {
      identical(piece.shape, surfaces[k].shape)
        and identical(piece.points, labeled(points, labels, k))
    }
}

pub spec fn is_among(point: Point, points: [Point]) -> Bool {
  any other in points { identical(other, point) }
}

// Returns the parts of the wanted surfaces that are inside a member's bounds, leaving out any that
// are empty.
pub fn Scan.select(
  self,
  is_wanted: fn(Shape) -> Bool,
  is_inside: fn(Point) -> Bool,
) -> List<Piece> {
  claim every part in result { part.is_cut_from(self, is_wanted, is_inside) }

  var parts = List<Piece>()
  for piece in @pieces {
    if not is_wanted(piece.shape) { continue }

    points = piece.points.filter(point => is_inside(point))
    if not points.is_empty() { parts.push(Piece { shape: piece.shape, points }) }
  }

  parts
}

// Whether a point is one of its own, with any label or none.
pub spec fn Scan.has(self, point: Point) -> Bool {
  is_among(point, @clutter) or any piece in @pieces { is_among(point, piece.points) }
}

pub fn Scan.points(self) -> List<Point> { @points_on(_ => true) + @clutter }

pub fn Scan.points_on(self, is_wanted: fn(Shape) -> Bool) -> List<Point> {
  claim every point in result { @has(point) }

  var points = List<Point>()
  for piece in @pieces {
    if is_wanted(piece.shape) { points.extend(piece.points) }
  }

  points
}

// Returns what `select` does, with the clutter that's inside the same bounds.
pub fn Scan.part(self, is_wanted: fn(Shape) -> Bool, is_inside: fn(Point) -> Bool) -> Scan {
  claim identical(result.search, @search)
  claim every point: Point {
    if result.has(point) { @has(point) and is_inside(point) }
  }

  Scan {
    pieces: @select(is_wanted, is_inside),
    clutter: @clutter.filter(point => is_inside(point)),
    search: @search,
  }
}

pub spec fn Piece.is_cut_from(
  self,
  scan: Scan,
  is_wanted: fn(Shape) -> Bool,
  is_inside: fn(Point) -> Bool,
) -> Bool {
  any piece in scan.pieces {
    is_wanted(piece.shape)
      and identical(@shape, piece.shape)
      and identical(@points, piece.points.filter(point => is_inside(point)))
  }
}

// The widest gap that a surface grows across, which is also the widest that counts as seen.
pub fn Scan.max_gap(self) -> F64 { @search.resolution * cells_per_side }

// Noise alone gives a roughness of at most a third of `max_distance`, if that was set as advised.
// Points that merely fill the band around a shape give 0.58 of it.
pub fn Scan.is_close_fit(self, shape: Shape, points: [Point]) -> Bool {
  shape.roughness(points) <= @search.max_distance / 2.0
}
