// Works out which 2 m lengths of a wall were seen, so that none is passed unchecked.

part terms/sights

import ./spread { centroid }
import ./strips { Strip, Zone, strip_at, strips_per_meter }
import ./verdicts { Criteria }
import ./views { View, min_length, min_strips, row_count }

// What surely shows a face. `levels` has rows that are fine enough to measure a tenth of its
// height.
pub data Sight { view: View, levels: List<List<Int>> }

// Where there's no face, a few points of the dust still line up in most strips. So a strip counts
// if it's solid and has a part to itself, or if it's all one line, as the thin scan of a far face
// is.
pub fn Sight.of(view: View) -> Sight {
  strips = view.strips.chunks_by(strip => strip.number).flat_map(layers => {
    layers.filter(
      strip => strip.is_alone or (layers.size == 1 and strip.points.size >= row_count / 2)
    )
  })

  Sight { levels: levels(view.zone, strips), view: View.of(view.zone, strips) }
}

// Returns the middle of the least seen 2 m, from the wall's start, if some 2 m wasn't seen on
// either face. The two sights are of one wall.
pub fn unseen_part(left: Sight, right: Sight, criteria: Criteria) -> F64? {
  claim (result is none) == is_seen_throughout(left, right, criteria)

  if left.view.zone.length < min_length { return none }

  var least: (Int, Int)? = none
  for start in 0..=strip_at(left.view.zone.length) - min_strips {
    invariant if least is not none { not is_seen_throughout(left, right, criteria) }
    invariant if least is none {
      every at in 0..start { left.shows(at, criteria) or right.shows(at, criteria) }
    }

    (a, b) = (left.length_checked(start, criteria), right.length_checked(start, criteria))
    prove is_enough(a, criteria) == left.shows(start, criteria)
    prove is_enough(b, criteria) == right.shows(start, criteria)
    if is_enough(a, criteria) or is_enough(b, criteria) { continue }

    seen = max(a, b)
    if not (least is some((less, _)) and less <= seen) { least = (seen, start) }
    if seen == 0 { break }  // Nothing is seen less, and a wall may run far beyond its scan.
  }

  (_, start) = try least

  // The whole strips are a little under 2 m, and the 2 m around them has to lie on the wall.
  middle = (F64(start) + F64(min_strips) / 2.0) / strips_per_meter
  max(min(middle, left.view.zone.length - min_length / 2.0), min_length / 2.0)
}

// Whether this many strips are enough of 2 m.
fn is_enough(length: Int, criteria: Criteria) -> Bool {
  F64(length) >= criteria.min_girth_seen * F64(min_strips)
}

// Returns where each 2 m starts that was seen, however it stands.
pub fn Sight.seen_starts(self, criteria: Criteria) -> List<Int> {
  var starts = List<Int>(), next = 0
  for strip in @view.strips {
    last = min(strip.number, strip_at(@view.zone.length) - min_strips)
    for start in max(next, strip.number - min_strips + 1)..last + 1 {
      if is_enough(@length_seen_from(start), criteria) { starts.push(start) }
    }

    next = strip.number + 1
  }

  starts
}

// Returns how many strips of the 2 m from `start` were seen, over a tenth of the height.
fn Sight.length_seen_from(self, start: Int) -> Int {
  lengths = @levels.map(row => {
    from = row.partition_point(number => number < start)
    @view.length_seen(row[from..row.partition_point(number => number < start + min_strips)])
  })

  // The tenth is rounded down, since the edge of a lintel may have been left out as a rail.
  lengths.sorted()[level_count - level_count / 10]
}

// Returns the same, or 0 if all that shows there is out of place. That may be too little to
// measure as a stretch, and yet it's no sight of a sound wall.
fn Sight.length_checked(self, start: Int, criteria: Criteria) -> Int {
  // Noise spills the wall on either side into the strip at each end.
  inner = @view.between(start + 1, start + min_strips - 1)
  if inner.any(strip => is_in_place(strip, criteria)) { @length_seen_from(start) } else { 0 }
}

// Whether a face that's within tolerance could pass through it. It may be too low to show a lean.
fn is_in_place(strip: Strip, criteria: Criteria) -> Bool {
  middle = centroid(strip.points)
  middle.y.abs() <= criteria.max_offset + criteria.max_lean * (criteria.foot_band + middle.z)
}

const level_count = 64

// Returns the strips' numbers at each level. A strip is seen between two points that are up to a
// row apart.
fn levels(zone: Zone, strips: [Strip]) -> List<List<Int>> {
  var numbers = List.filled(level_count, List<Int>())
  for strip in strips {
    own = strip.points.map(point => zone.level_of(point, level_count))
    for i, level in own {
      is_joined = i > 0 and level - own[i - 1] <= level_count / row_count
      for edit row in numbers[(if is_joined { own[i - 1] } else { level })..=level] {
        if row.last() != strip.number { row.push(strip.number) }
      }
    }
  }

  numbers
}
