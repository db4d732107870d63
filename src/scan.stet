// A labeled scan, in the form that members are measured from.

import ./grid { cells_per_side }
import ./labeling { Surface, group }
import ./search { Search }
import ./shapes { Point, Shape }

// A surface and some or all of its points.
pub data Piece { shape: Shape, points: List<Point> }

pub data Scan { pieces: List<Piece>, search: Search }

// A surface that's over 30 degrees from how a member should stand is something else, like a prop.
pub const min_alignment_cosine = 0.866

pub fn Scan.new(points: [Point], labels: [i32], surfaces: [Surface], search: Search) -> Scan {
  var pieces = List<Piece>()
  for i, own in take group(points, labels, surfaces.size) {
    pieces.push(Piece { shape: surfaces[i].shape, points: own })
  }

  Scan { pieces, search }
}

// Returns the parts of the wanted surfaces that are inside a member's bounds, leaving out any that
// are empty.
pub fn Scan.select(
  self,
  is_wanted: fn(Shape) -> Bool,
  is_inside: fn(Point) -> Bool,
) -> List<Piece> {
  var parts = List<Piece>()
  for piece in @pieces {
    if not is_wanted(piece.shape) { continue }

    points = piece.points.filter(point => is_inside(point))
    if not points.is_empty() { parts.push(Piece { shape: piece.shape, points }) }
  }

  parts
}

// The widest gap that a surface grows across, which is also the widest that counts as seen.
pub fn Scan.max_gap(self) -> F64 { @search.resolution * cells_per_side }

// Noise alone gives a roughness of at most a third of `max_distance`, if that was set as advised.
// Points that merely fill the band around a shape give 0.58 of it.
pub fn Scan.is_close_fit(self, shape: Shape, points: [Point]) -> Bool {
  shape.roughness(points) <= @search.max_distance / 2.0
}
