// Works out how much of a member's surface was seen.

part proofs/coverage

// Both are fractions from 0 to 1.
pub data Coverage {
  // How much of the height was seen at levels where enough of the girth was too.
  height: F64 = 0.0,

  // How much of a column's circumference or a wall's length was seen, at the median of the levels
  // that were seen at all.
  girth: F64 = 0.0,
}

// A member's surface, unrolled. A column's is a ring, so its two ends meet.
pub data Sheet { girth: F64, height: F64, is_ring: Bool }

// A point on a sheet, measured from its lower left corner.
pub data Spot { along: F64, up: F64 }

// A sheet's girth and height are each cut into this many ticks, so that lengths add up exactly.
const ticks = 1 << 40

type Tick = Int where 0 <= it <= ticks

// A spot, in ticks.
data Mark { along: Tick, up: Tick }

// The widest gaps that count as seen, in ticks.
data Gaps { along: Tick, up: Tick, is_ring: Bool }

// However coarse the scan, a gap of over a twelfth of the sheet is a gap: 30 degrees of a column.
const max_gap_share = 1.0 / 12.0

// The space between two spots counts as seen if it's no more than `max_gap`. A level counts toward
// the height only if `min_girth` of it was seen, since one ring and one thin stripe span the whole
// sheet and yet say little about its lean.
pub fn coverage(spots: [Spot], sheet: Sheet, max_gap: F64, min_girth: F64) -> Coverage {
  claim result.is_shown_by(spots, sheet, max_gap, min_girth)

  marks = spots.map(spot => Mark {
    along: to_tick(spot.along / sheet.girth),
    up: to_tick(spot.up / sheet.height),
  })

  gaps = Gaps {
    along: to_tick(min(max_gap / sheet.girth, max_gap_share)),
    up: to_tick(min(max_gap / sheet.height, max_gap_share)),
    is_ring: sheet.is_ring,
  }

  prove identical(marks, spots.map(spot => mark_at(spot, sheet)))
  coverage_of_marks(marks, gaps, min_girth)
}

fn to_tick(share: F64) -> Tick { (share * F64(ticks)).to_int_clamped(0, ticks) }
fn to_share(length: Tick) -> F64 { F64(length) / F64(ticks) }
fn Gaps.level_of(self, mark: Mark) -> Int { mark.up / max(@up / 2, 1) }

fn coverage_of_marks(marks: [Mark], gaps: Gaps, min_girth: F64) -> Coverage {
  claim result.is_at_most_shown(marks, gaps, min_girth)

  var sorted = copy marks
  sorted.sort_by_int(mark => mark.up)

  var girths = List<Tick>(), heights = List<Tick>()
  for level in sorted.chunks_by(mark => gaps.level_of(mark)) {
    invariant every girth in girths {
      any mark in marks { girth <= girth_shown(marks, gaps, mark) }
    }

    invariant every up in heights {
      any mark in marks { mark.up == up and is_wide(marks, gaps, min_girth, mark) }
    }

    places = level.map(mark => mark.along)
    girth = length_seen(places, gaps.along, gaps.is_ring)
    prove every mark in level {
      marks.has(mark) and gaps.level_of(mark) == gaps.level_of(level[0])
    }

    proof more_places_show_more(
      places,
      level_places(marks, gaps, level[0]),
      gaps.along,
      gaps.is_ring,
    )
    prove every mark in level { girth <= girth_shown(marks, gaps, mark) } by {
      same_level(marks, gaps, mark, level[0])
    }

    girths.push(girth)
    if to_share(girth) >= min_girth {
      prove every mark in level { is_wide(marks, gaps, min_girth, mark) }
      heights += level.map(mark => mark.up)
    }
  }

  if girths.is_empty() { return Coverage {} }

  girths.sort()
  prove any mark in marks { girths[girths.size / 2] <= girth_shown(marks, gaps, mark) }
  proof more_places_show_more(heights, wide_places(marks, gaps, min_girth), gaps.up, false)
  Coverage {
    height: to_share(length_seen(heights, gaps.up, is_ring: false)),
    girth: to_share(girths[girths.size / 2]),
  }
}

// Returns the length that lies between neighboring places.
fn length_seen(places: [Tick], max_gap: Tick, is_ring: Bool) -> Tick {
  claim result <= length_shown(places, max_gap, is_ring)

  var sorted = copy places
  sorted.sort_by_int(place => place)
  first = sorted.first() else return 0

  var seen = 0, last = first
  for place in sorted {
    invariant first <= last and places.has(last)
    invariant 0 <= seen <= shown_between(places, max_gap, is_ring, first, last)

    if place - last <= max_gap { seen += place - last }
    last = place
  }

  seam = ticks - last + first
  proof shown_in_three_parts(places, max_gap, is_ring, first, last)
  if is_ring and seam <= max_gap { seen + seam } else { seen }
}

// Whether a coverage is no more than these spots show. What they show is defined tick by tick, with
// no sorting or adding up of gaps, and with the numbers that NOTES.md gives.
pub spec fn Coverage.is_shown_by(
  self,
  spots: [Spot],
  sheet: Sheet,
  max_gap: F64,
  min_girth: F64,
) -> Bool {
  marks = spots.map(spot => mark_at(spot, sheet))
  gaps = Gaps {
    along: tick_at(min(max_gap / sheet.girth, 1.0 / 12.0)),
    up: tick_at(min(max_gap / sheet.height, 1.0 / 12.0)),
    is_ring: sheet.is_ring,
  }

  @is_at_most_shown(marks, gaps, min_girth)
}

spec fn mark_at(spot: Spot, sheet: Sheet) -> Mark {
  Mark { along: tick_at(spot.along / sheet.girth), up: tick_at(spot.up / sheet.height) }
}

spec fn tick_at(share: F64) -> Int {
  claim 0 <= result <= ticks

  (share * F64(ticks)).to_int_clamped(0, ticks)
}

spec fn share_of(length: Int) -> F64 { F64(length.clamp(0, ticks)) / F64(ticks) }

spec fn Coverage.is_at_most_shown(self, marks: [Mark], gaps: Gaps, min_girth: F64) -> Bool {
  @height <= share_of(length_shown(wide_places(marks, gaps, min_girth), gaps.up, false))
    and (@girth == 0.0 or any mark in marks { @girth <= share_of(girth_shown(marks, gaps, mark)) })
}

// The heights of the marks whose level shows enough of the girth.
spec fn wide_places(marks: [Mark], gaps: Gaps, min_girth: F64) -> [Tick] {
  marks.filter(mark => is_wide(marks, gaps, min_girth, mark)).map(mark => mark.up)
}

spec fn is_wide(marks: [Mark], gaps: Gaps, min_girth: F64, mark: Mark) -> Bool {
  share_of(girth_shown(marks, gaps, mark)) >= min_girth
}

spec fn girth_shown(marks: [Mark], gaps: Gaps, mark: Mark) -> Int {
  length_shown(level_places(marks, gaps, mark), gaps.along, gaps.is_ring)
}

// The places of the marks that are level with this one. A level is half as high as the widest gap.
spec fn level_places(marks: [Mark], gaps: Gaps, mark: Mark) -> [Tick] {
  step = max(gaps.up / 2, 1)
  marks.filter(other => other.up / step == mark.up / step).map(other => other.along)
}

spec fn length_shown(places: [Tick], max_gap: Int, is_ring: Bool) -> Int {
  shown_between(places, max_gap, is_ring, 0, ticks)
}

spec fn shown_between(places: [Tick], max_gap: Int, is_ring: Bool, from: Int, to: Int) -> Int {
  range_list(from, to).count(tick => is_shown(places, max_gap, is_ring, tick))
}

// A tick is shown if it's between two places that are close together, perhaps across a ring's seam.
spec fn is_shown(places: [Tick], max_gap: Int, is_ring: Bool, tick: Int) -> Bool {
  any before in places {
    any after in places {
      (before <= tick < after and after - before <= max_gap)
        or (is_ring and (before <= tick or tick < after) and ticks - before + after <= max_gap)
    }
  }
}
