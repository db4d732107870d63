part of coverage

proof fn more_places_show_more(some_of: [Tick], all_of: [Tick], max_gap: Int, is_ring: Bool) {
  require every place in some_of { all_of.has(place) }

  claim length_shown(some_of, max_gap, is_ring) <= length_shown(all_of, max_gap, is_ring)
}

proof fn same_level(marks: [Mark], gaps: Gaps, a: Mark, b: Mark) {
  require gaps.level_of(a) == gaps.level_of(b)

  claim girth_shown(marks, gaps, a) == girth_shown(marks, gaps, b)

  prove level_places(marks, gaps, a) == level_places(marks, gaps, b)
}

// What's shown between the first and last places is a part of the whole, and so is a narrow seam.
proof fn shown_in_three_parts(
  places: [Tick],
  max_gap: Int,
  is_ring: Bool,
  first: Tick,
  last: Tick,
) {
  require first <= last, places.has(first), places.has(last)

  spec seam = ticks - last + first
  claim shown_between(places, max_gap, is_ring, first, last)
      + (if is_ring and seam <= max_gap { seam } else { 0 })
    <= length_shown(places, max_gap, is_ring)

  prove length_shown(places, max_gap, is_ring)
    == shown_between(places, max_gap, is_ring, 0, first)
      + shown_between(places, max_gap, is_ring, first, last)
      + shown_between(places, max_gap, is_ring, last, ticks)

  // Every tick on either side of the seam is shown.
  if is_ring and seam <= max_gap {
    prove shown_between(places, max_gap, is_ring, 0, first) == first
    prove shown_between(places, max_gap, is_ring, last, ticks) == ticks - last
  }
}
