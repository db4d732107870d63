// Works out how much of a member's surface was seen.

// Both are fractions from 0 to 1.
pub data Coverage {
  // How much of the height was seen at levels where enough of the girth was too.
  height: F64 = 0.0,

  // How much of a column's circumference or a wall's length was seen, at the median of the levels
  // that were seen at all.
  girth: F64 = 0.0,
}

// A member's surface, unrolled. A column's is a ring, so its two ends meet.
pub data Sheet { girth: F64, height: F64, is_ring: Bool }

// A point on a sheet, measured from its lower left corner.
pub data Spot { along: F64, up: F64 }

// However coarse the scan, a gap of over a twelfth of the sheet is a gap: 30 degrees of a column.
const max_gap_share = 1.0 / 12.0

// The space between two spots counts as seen if it's no more than `max_gap`. A level counts toward
// the height only if `min_girth` of it was seen, since one ring and one thin stripe span the whole
// sheet and yet say little about its lean.
pub fn coverage(take spots: List<Spot>, sheet: Sheet, max_gap: F64, min_girth: F64) -> Coverage {
  if spots.is_empty() { return Coverage {} }

  vertical_gap = min(max_gap, sheet.height * max_gap_share)
  spots.sort_by(spot => spot.up)

  var girths = List<F64>(), heights = List<F64>()
  for level in spots.chunks_by(spot => (2.0 * spot.up / vertical_gap).floor()) {
    girth = girth_seen(level, sheet, max_gap)
    girths.push(girth)
    if girth >= min_girth {
      for spot in level { heights.push(spot.up) }
    }
  }

  girths.sort()
  Coverage {
    height: share_seen(heights, vertical_gap, sheet.height),
    girth: girths[girths.size / 2],
  }
}

fn girth_seen(level: [Spot], sheet: Sheet, max_gap: F64) -> F64 {
  var places = level.map(spot => spot.along)
  places.sort()
  if sheet.is_ring { places.push(places[0] + sheet.girth) }
  share_seen(places, min(max_gap, sheet.girth * max_gap_share), sheet.girth)
}

// Returns the fraction of a length that lies between neighboring places, which are in order.
fn share_seen(places: [F64], max_gap: F64, length: F64) -> F64 {
  var seen = 0.0
  for i in 1..places.size {
    gap = places[i] - places[i - 1]
    if gap <= max_gap { seen += gap }
  }

  min(seen / length, 1.0)  // Rounding can take a full ring just past 1.
}
