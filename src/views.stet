// What the scan shows within reach of a wall's face, and how much of its length that covers.

import ./scan { Scan }
import ./strips { Strip, Zone, strip_at }

// Anything shorter that's near a face may be a sheet or a prop. Anything this long counts as wall.
pub const min_length = 2.0

// Wherever a stretch starts, it has this many whole strips.
pub const min_strips = strip_at(min_length) - 1

pub data View {
  zone: Zone,
  strips: List<Strip>,

  // The widest gap in a row that isn't a shadow, in strips.
  max_gap: Int,
}

pub fn View.new(scan: Scan, zone: Zone) -> View { View.of(zone, zone.strips(scan)) }

// A gap of up to `seen_gap` strips is already known to count as seen.
pub fn View.of(zone: Zone, take strips: List<Strip>, seen_gap: Int = usual_max_gap) -> View {
  View {
    zone,
    max_gap: rows(zone, strips).map(row => max_gap(row, seen_gap)).max() else seen_gap,
    strips,
  }
}

pub fn View.between(self, start: Int, end: Int) -> [Strip] {
  before(@strips[before(@strips, start).size..], end)
}

pub fn before(strips: [Strip], end: Int) -> [Strip] {
  strips[..strips.partition_point(strip => strip.number < end)]
}

pub const row_count = 16

// Returns, for each row from the foot up, the numbers of the strips that have points in it.
pub fn rows(zone: Zone, strips: [Strip]) -> List<List<Int>> {
  var numbers = List.filled(row_count, List<Int>())
  for strip in strips {
    for point in strip.points {
      edit row = numbers[zone.level_of(point, row_count)]
      if row.last() != strip.number { row.push(strip.number) }
    }
  }

  numbers
}

// Counts the strips of a row, and those in the gaps that aren't shadows. Where the scan's lines are
// far apart, the last one before a shadow stands for as much of the face as the others do.
pub fn View.length_seen(self, row: [Int]) -> Int {
  seen_gaps = gaps(row).filter(gap => gap <= @max_gap).sorted()
  usual_gap = seen_gaps.get(seen_gaps.size / 2) else return row.size
  run_count = row.size - seen_gaps.size
  seen_gaps.sum() + run_count * usual_gap
}

// Whether a row runs unbroken for a stretch's length. Each strip stands for the mean gap.
pub fn View.is_long(self, row: [Int]) -> Bool {
  steps = gaps(row)
  not steps.is_empty()
    and steps.all(gap => gap <= @max_gap)
    and steps.sum() * row.size >= min_strips * steps.size
}

// A gap this wide always counts as seen. Props stand further apart, so they don't add up to a face.
const usual_max_gap = strip_at(0.3)

// Away from the scanner, its lines spread by a little each time, to any width. So a gap is seen if
// it's up to a quarter wider than another that is, give or take a strip. A prop or a shadow makes a
// jump.
fn max_gap(row: [Int], seen_gap: Int) -> Int {
  var limit = seen_gap
  for gap in gaps(row).sorted() {
    if gap <= limit { limit = max(limit, gap + gap / 4 + 1) }
  }

  limit
}

fn gaps(numbers: [Int]) -> List<Int> {
  List.filled_by(max(numbers.size - 1, 0), i => numbers[i + 1] - numbers[i])
}
