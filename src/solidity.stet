// Checks that the faces that were found are those of one solid column. Each may be flat, and yet be
// a wall's or a sheet's.

import ./boards { cut_at_gaps }
import ./extraction { min_samples }
import ./faces { max_chamfer }
import ./outlines { Outline, Side, next, previous, sides }
import ./scan { Scan }
import ./shapes { Plane, Point }

// `scan` is what's around the column.
pub fn is_solid(scan: Scan, outline: Outline) -> Bool {
  if scan.pieces.any(
    piece => piece.points.count(point => is_inside(scan, outline, point)) >= min_samples
  ) {
    return false
  }

  points = scan.points()
  not sides.any(side => stands_clear(outline, side, points, scan.search.max_distance))
}

// Whether a point is well behind each face, or beyond the reach of one that wasn't found.
fn is_inside(scan: Scan, outline: Outline, point: Point) -> Bool {
  sides.all(side => {
    zone = outline.design[side]
    plane = outline.found[side] else return zone.relative(point).y < -zone.reach
    plane.height_of(point) < -max_chamfer - scan.search.max_distance
  })
}

const row_count = 16

// A sheet that stands beside a column can be seen where the face behind it isn't. Then no neighbor
// runs up to it, as is also so if a corner is hidden. But a whole neighbor is then seen, which ends
// further from the sheet than the designed size. One that leans on the column is only clear for a
// part of its height.
fn stands_clear(outline: Outline, side: Side, points: [Point], max_distance: F64) -> Bool {
  plane = outline.found[side] else return false
  (zone, size) = (outline.design[side], outline.design[next(side)].length)
  margin = max_distance / 2.0

  var has_gap = [true; row_count], runs_on = [false; row_count]
  for neighbor in [previous(side), next(side)].filter_map(other => outline.found[other]) {
    var rows = List.filled(row_count, List<F64>())
    for point in points {
      (depth, out) = (-plane.height_of(point), neighbor.height_of(point))
      if depth > margin and -max_chamfer - margin < out < margin {
        rows[zone.level_of(zone.relative(point), row_count).clamp(0, row_count - 1)].push(depth)
      }
    }

    for row, depths in rows {
      (first, last, spacing) = span(depths.sorted()) else continue
      if first <= margin + 1.5 * spacing { has_gap[row] = false }

      is_whole = (last - first - size).abs() <= max_chamfer + 2.0 * spacing
      if is_whole and size + margin < last < size + 1.5 * zone.reach { runs_on[row] = true }
    }
  }

  4 * List.filled_by(row_count, row => has_gap[row] and runs_on[row]).count(is_clear => is_clear)
    > row_count
}

// Lines of the scan that are closer together than this run into each other.
const line_width = 0.01

// Fewer than this are dust.
const min_line_points = 3

// Returns the places of the first and last lines of the scan, and how far apart they usually are.
fn span(places: [F64]) -> (F64, F64, F64)? {
  lines = cut_at_gaps(places, line_width)
    .filter(((start, end)) => end - start >= min_line_points)
    .map(((start, end)) => places[(start + end) / 2])
  gaps = List.filled_by(max(lines.size - 1, 0), i => lines[i + 1] - lines[i]).sorted()
  (try lines.first(), try lines.last(), try gaps.get(gaps.size / 2))
}
