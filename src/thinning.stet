// Evens out a member's points, so that a fit to them is the same wherever the scanner stood.

import ./coverage { Sheet, Spot }
import ./shapes { Point }

const cells_along = 64
const cells_up = 128

// Cuts a member's surface into cells, and returns the mean of each one's points. The means keep the
// accuracy of a dense scan, which one point from each cell wouldn't.
pub fn thin(points: [Point], sheet: Sheet, spot_of: fn(Point) -> Spot) -> List<Point> {
  var means = List.filled(cells_along * cells_up, Point.zero()), counts = List.filled(means.size, 0)
  for point in points {
    spot = spot_of(point)
    along = (spot.along / sheet.girth * cells_along).to_int_clamped(0, cells_along - 1)
    up = (spot.up / sheet.height * cells_up).to_int_clamped(0, cells_up - 1)
    cell = up * cells_along + along
    counts[cell] += 1
    means[cell] += (point - means[cell]) / F64(counts[cell])
  }

  var samples = List<Point>()
  for cell, mean in means {
    if counts[cell] > 0 { samples.push(mean) }
  }

  samples
}
