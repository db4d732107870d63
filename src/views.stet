// What the scan shows within reach of a wall's face, and how much of its length that covers.

part terms/views

import ./scan { Scan }
import ./spread { centroid }
import ./strips { Strip, Zone, strip_at, strips_per_meter }
import ./verdicts { Criteria }

// Anything shorter that's near a face may be a sheet or a prop. Anything this long counts as wall.
pub const min_length = 2.0

// Wherever a stretch starts, it has this many whole strips.
pub const min_strips = strip_at(min_length) - 1

pub data View {
  zone: Zone,
  strips: List<Strip>,

  // The widest gap in a row that isn't a shadow, in strips.
  max_gap: Int,

  // Rows that are fine enough to measure a tenth of the height by.
  levels: List<List<Int>>,
}

pub fn View.new(scan: Scan, zone: Zone) -> View {
  strips = zone.strips(scan)
  View {
    zone,
    max_gap: rows(zone, strips).map(max_gap).max() else usual_max_gap,
    levels: levels(zone, strips),
    strips,
  }
}

// Returns the middle of the least seen 2 m, from the wall's start, if some 2 m wasn't seen on
// either face. The two views are of one wall.
pub fn unseen_part(left: View, right: View, criteria: Criteria) -> F64? {
  claim (result is none) == is_seen_throughout(left, right, criteria)

  if left.zone.length < min_length { return none }

  var least: (Int, Int)? = none
  for start in 0..=strip_at(left.zone.length) - min_strips {
    (a, b) = (left.length_checked(start, criteria), right.length_checked(start, criteria))
    if is_enough(a, criteria) or is_enough(b, criteria) { continue }

    seen = max(a, b)
    if not (least is some((less, _)) and less <= seen) { least = (seen, start) }
    if seen == 0 { break }  // Nothing is seen less, and a wall may run far beyond its scan.
  }

  // The strips are a little under 2 m long, so at either end of the wall their middle is too near
  // it.
  (_, start) = try least
  middle = (F64(start) + F64(min_strips) / 2.0) / strips_per_meter
  max(min(middle, left.zone.length - min_length / 2.0), min_length / 2.0)
}

// Whether this many strips are enough of 2 m.
fn is_enough(length: Int, criteria: Criteria) -> Bool {
  F64(length) >= criteria.min_girth_seen * F64(min_strips)
}

// Returns how many strips of the 2 m from `start` were seen, over a tenth of the height.
fn View.length_seen_from(self, start: Int) -> Int {
  lengths = @levels.map(row => {
    from = row.partition_point(number => number < start)
    @length_seen(row[from..row.partition_point(number => number < start + min_strips)])
  })

  // The tenth is rounded down, since the edge of a lintel may have been left out as a rail.
  lengths.sorted()[level_count - level_count / 10]
}

// It's the same, but it's 0 if all that shows there is out of place. That may be too little to
// measure as a stretch, and yet it's no sight of a sound wall.
fn View.length_checked(self, start: Int, criteria: Criteria) -> Int {
  // Noise spills the wall on either side into the strip at each end.
  solid = @between(start + 1, start + min_strips - 1).filter(strip => strip.is_solid)
  is_out =
    not solid.is_empty() and not solid.any(strip => strip.is_alone and is_in_place(strip, criteria))
  if is_out { 0 } else { @length_seen_from(start) }
}

fn View.between(self, start: Int, end: Int) -> [Strip] {
  before(@strips[before(@strips, start).size..], end)
}

// Whether a face that's within tolerance could pass through it. It may be too low to show a lean.
fn is_in_place(strip: Strip, criteria: Criteria) -> Bool {
  middle = centroid(strip.points)
  middle.y.abs() <= criteria.max_offset + criteria.max_lean * middle.z
}

pub fn before(strips: [Strip], end: Int) -> [Strip] {
  strips[..strips.partition_point(strip => strip.number < end)]
}

pub const row_count = 16

// Returns, for each row from the foot up, the numbers of the strips that have points in it.
pub fn rows(zone: Zone, strips: [Strip]) -> List<List<Int>> {
  var numbers = List.filled(row_count, List<Int>())
  for strip in strips {
    for point in strip.points {
      edit row = numbers[zone.level_of(point, row_count)]
      if row.last() != strip.number { row.push(strip.number) }
    }
  }

  numbers
}

const level_count = 64

// Returns the same for finer rows. A strip is seen between two points that are up to a row apart.
fn levels(zone: Zone, strips: [Strip]) -> List<List<Int>> {
  var numbers = List.filled(level_count, List<Int>())
  for strip in strips {
    own = strip.points.map(point => zone.level_of(point, level_count))
    for i, level in own {
      is_joined = i > 0 and level - own[i - 1] <= level_count / row_count
      for edit row in numbers[(if is_joined { own[i - 1] } else { level })..=level] {
        if row.last() != strip.number { row.push(strip.number) }
      }
    }
  }

  numbers
}

// Counts the strips of a row, and those in the gaps that aren't shadows. Where the scan's lines are
// far apart, the last one before a shadow stands for as much of the face as the others do.
pub fn View.length_seen(self, row: [Int]) -> Int {
  seen_gaps = gaps(row).filter(gap => gap <= @max_gap).sorted()
  usual_gap = seen_gaps.get(seen_gaps.size / 2) else return row.size
  run_count = row.size - seen_gaps.size
  seen_gaps.sum() + run_count * usual_gap
}

// Whether a row runs unbroken for a stretch's length. Each strip stands for the mean gap.
pub fn View.is_long(self, row: [Int]) -> Bool {
  steps = gaps(row)
  not steps.is_empty()
    and steps.all(gap => gap <= @max_gap)
    and steps.sum() * row.size >= min_strips * steps.size
}

// A gap this wide always counts as seen. Props stand further apart, so they don't add up to a face.
const usual_max_gap = strip_at(0.3)

// Away from the scanner, its lines spread by a little each time, to any width. So a gap is seen if
// it's up to a quarter wider than another that is, give or take a strip. A prop or a shadow makes a
// jump.
fn max_gap(row: [Int]) -> Int {
  var limit = usual_max_gap
  for gap in gaps(row).sorted() {
    if gap <= limit { limit = max(limit, gap + gap / 4 + 1) }
  }

  limit
}

fn gaps(numbers: [Int]) -> List<Int> {
  List.filled_by(max(numbers.size - 1, 0), i => numbers[i + 1] - numbers[i])
}
