// The terms that the claims about a wall's unseen parts use. They have their own numbers and
// formulas, so that a slip in the code doesn't change them too.

part of sights

// Whether each 2 m of a wall, which has 39 whole strips, was seen on one face or the other.
pub spec fn is_seen_throughout(left: Sight, right: Sight, criteria: Criteria) -> Bool {
  opaque

  left.view.zone.length < 2.0 or every start in 0..=strip_at(left.view.zone.length) - 39 {
    left.shows(start, criteria) or right.shows(start, criteria)
  }
}

spec fn Sight.shows(self, start: Int, criteria: Criteria) -> Bool {
  opaque

  F64(@length_checked(start, criteria)) >= criteria.min_girth_seen * 39.0
}
