// The terms that the claims about a rectangular column's face use. They have their own numbers and
// formulas, so that a slip in the code doesn't change them too.

part of faces

// Whether it's one of the scan's points, and is where a face is looked for, give or take the noise.
pub spec fn is_within_reach(scan: Scan, zone: Zone, point: Point) -> Bool {
  scan.has(point) and is_near_plane(zone, scan.search, point)
}

pub spec fn is_near_plane(zone: Zone, search: Search, point: Point) -> Bool {
  (point - zone.corner).xy().dot(zone.forward.perpendicular()).abs()
    < zone.reach + search.max_distance
}

// Whether these points show enough of the face's own width and height. A gap is seen up to a
// quarter of its width, which is a twelfth of this sheet.
pub spec fn Window.is_shown_enough(
  self,
  search: Search,
  criteria: Criteria,
  points: [Point],
) -> Bool {
  opaque

  sheet = Sheet { girth: 3.0 * @zone.length, height: @zone.height, is_ring: false }
  spots = points.map(point => @stated_spot(point))
  any seen: Coverage {
    seen.girth >= criteria.min_girth_seen / 3.0
      and seen.height >= criteria.min_height_seen
      and seen.is_shown_by(spots, sheet, search.resolution * 4.0, criteria.min_girth_seen / 3.0)
  }
}

// How far a point is from the face before, up to the designed width, and how far up it is.
pub spec fn Window.stated_spot(self, point: Point) -> Spot {
  Spot {
    along: min(-(point - @start.center).dot(@start.normal), @zone.length),
    up: point.z - @zone.corner.z,
  }
}
