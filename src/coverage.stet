// Works out how much of a member's surface was seen.

part terms/coverage, proofs/coverage

// Both are fractions from 0 to 1.
pub data Coverage {
  // How much of the height was seen at levels where enough of the girth was too.
  height: F64 = 0.0,

  // How much of a column's circumference or perimeter, or a wall's length, was seen, at the median
  // of the levels that were seen at all.
  girth: F64 = 0.0,
}

// A member's surface, unrolled. A column's is a ring, so its two ends meet.
pub data Sheet { girth: F64, height: F64, is_ring: Bool }

// A point on a sheet, measured from its lower left corner.
pub data Spot { along: F64, up: F64 }

// A sheet's girth and height are each cut into this many ticks, so that lengths add up exactly.
const ticks = 1 << 40

type Tick = Int where 0 <= it <= ticks

// A spot, in ticks.
data Mark { along: Tick, up: Tick }

// The widest gaps that count as seen, in ticks.
data Gaps { along: Tick, up: Tick, is_ring: Bool }

// However coarse the scan, a gap of over a twelfth of the sheet is a gap: 30 degrees of a column.
const max_gap_share = 1.0 / 12.0

// The space between two spots counts as seen if it's no more than `max_gap`. A level counts toward
// the height only if `min_girth` of it was seen, since one ring and one thin stripe span the whole
// sheet and yet say little about its lean.
pub fn coverage(spots: [Spot], sheet: Sheet, max_gap: F64, min_girth: F64) -> Coverage {
  claim result.is_shown_by(spots, sheet, max_gap, min_girth)

  marks = spots.map(spot => Mark {
    along: to_tick(spot.along / sheet.girth),
    up: to_tick(spot.up / sheet.height),
  })

  gaps = Gaps {
    along: to_tick(min(max_gap / sheet.girth, max_gap_share)),
    up: to_tick(min(max_gap / sheet.height, max_gap_share)),
    is_ring: sheet.is_ring,
  }

  prove identical(marks, spots.map(spot => mark_at(spot, sheet)))
  coverage_of_marks(marks, gaps, min_girth)
}

fn to_tick(share: F64) -> Tick { (share * F64(ticks)).to_int_clamped(0, ticks) }
fn to_share(length: Tick) -> F64 { F64(length) / F64(ticks) }
fn Gaps.level_of(self, mark: Mark) -> Int { mark.up / max(@up / 2, 1) }

fn coverage_of_marks(marks: [Mark], gaps: Gaps, min_girth: F64) -> Coverage {
  claim result.is_at_most_shown(marks, gaps, min_girth)

  var sorted = copy marks
  sorted.sort_by_int(mark => mark.up)

  var girths = List<Tick>(), heights = List<Tick>()
  for level in sorted.chunks_by(mark => gaps.level_of(mark)) {
    invariant every girth in girths {
      any mark in marks { girth <= girth_shown(marks, gaps, mark) }
    }

    invariant every up in heights {
      any mark in marks { mark.up == up and is_wide(marks, gaps, min_girth, mark) }
    }

    places = level.map(mark => mark.along)
    girth = length_seen(places, gaps.along, gaps.is_ring)
    prove every mark in level {
      marks.has(mark) and gaps.level_of(mark) == gaps.level_of(level[0])
    }

    proof more_places_show_more(
      places,
      level_places(marks, gaps, level[0]),
      gaps.along,
      gaps.is_ring,
    )
    prove every mark in level { girth <= girth_shown(marks, gaps, mark) } by {
      same_level(marks, gaps, mark, level[0])
    }

    girths.push(girth)
    if to_share(girth) >= min_girth {
      prove every mark in level { is_wide(marks, gaps, min_girth, mark) }
      heights += level.map(mark => mark.up)
    }
  }

  if girths.is_empty() { return Coverage {} }

  girths.sort()
  prove any mark in marks { girths[girths.size / 2] <= girth_shown(marks, gaps, mark) }
  proof more_places_show_more(heights, wide_places(marks, gaps, min_girth), gaps.up, false)
  Coverage {
    height: to_share(length_seen(heights, gaps.up, is_ring: false)),
    girth: to_share(girths[girths.size / 2]),
  }
}

// Returns the length that lies between neighboring places.
fn length_seen(places: [Tick], max_gap: Tick, is_ring: Bool) -> Tick {
  claim result <= length_shown(places, max_gap, is_ring)

  var sorted = copy places
  sorted.sort_by_int(place => place)
  first = sorted.first() else return 0

  var seen = 0, last = first
  for place in sorted {
    invariant 0 <= seen <= shown_between(places, max_gap, is_ring, first, last)

    if place - last <= max_gap { seen += place - last }
    last = place
  }

  seam = ticks - last + first
  proof shown_in_three_parts(places, max_gap, is_ring, first, last)
  if is_ring and seam <= max_gap { seen + seam } else { seen }
}
