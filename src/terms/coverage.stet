// The terms that the claim about a coverage uses. They have their own numbers and formulas, so that
// a slip in the code doesn't change them too.

part of coverage

// Whether a coverage is no more than these spots show. What they show is defined tick by tick, with
// no sorting or adding up of gaps, and with the numbers that NOTES.md gives.
pub spec fn Coverage.is_shown_by(
  self,
  spots: [Spot],
  sheet: Sheet,
  max_gap: F64,
  min_girth: F64,
) -> Bool {
  marks = spots.map(spot => mark_at(spot, sheet))
  gaps = Gaps {
    along: tick_at(min(max_gap / sheet.girth, 1.0 / 12.0)),
    up: tick_at(min(max_gap / sheet.height, 1.0 / 12.0)),
    is_ring: sheet.is_ring,
  }

  @is_at_most_shown(marks, gaps, min_girth)
}

spec fn mark_at(spot: Spot, sheet: Sheet) -> Mark {
  Mark { along: tick_at(spot.along / sheet.girth), up: tick_at(spot.up / sheet.height) }
}

spec fn tick_at(share: F64) -> Int {
  claim 0 <= result <= ticks

  (share * F64(ticks)).to_int_clamped(0, ticks)
}

spec fn share_of(length: Int) -> F64 { F64(length.clamp(0, ticks)) / F64(ticks) }

spec fn Coverage.is_at_most_shown(self, marks: [Mark], gaps: Gaps, min_girth: F64) -> Bool {
  @height <= share_of(length_shown(wide_places(marks, gaps, min_girth), gaps.up, false))
    and (@girth == 0.0 or any mark in marks { @girth <= share_of(girth_shown(marks, gaps, mark)) })
}

// The heights of the marks whose level shows enough of the girth.
spec fn wide_places(marks: [Mark], gaps: Gaps, min_girth: F64) -> [Tick] {
  marks.filter(mark => is_wide(marks, gaps, min_girth, mark)).map(mark => mark.up)
}

spec fn is_wide(marks: [Mark], gaps: Gaps, min_girth: F64, mark: Mark) -> Bool {
  share_of(girth_shown(marks, gaps, mark)) >= min_girth
}

spec fn girth_shown(marks: [Mark], gaps: Gaps, mark: Mark) -> Int {
  length_shown(level_places(marks, gaps, mark), gaps.along, gaps.is_ring)
}

// The places of the marks that are level with this one. A level is half as high as the widest gap.
spec fn level_places(marks: [Mark], gaps: Gaps, mark: Mark) -> [Tick] {
  step = max(gaps.up / 2, 1)
  marks.filter(other => other.up / step == mark.up / step).map(other => other.along)
}

spec fn length_shown(places: [Tick], max_gap: Int, is_ring: Bool) -> Int {
  shown_between(places, max_gap, is_ring, 0, ticks)
}

spec fn shown_between(places: [Tick], max_gap: Int, is_ring: Bool, from: Int, to: Int) -> Int {
  range_list(from, to).count(tick => is_shown(places, max_gap, is_ring, tick))
}

// A tick is shown if it's between two places that are close together, perhaps across a ring's seam.
spec fn is_shown(places: [Tick], max_gap: Int, is_ring: Bool, tick: Int) -> Bool {
  any before in places {
    any after in places {
      (before <= tick < after and after - before <= max_gap)
        or (is_ring and (before <= tick or tick < after) and ticks - before + after <= max_gap)
    }
  }
}
