// Measures each stretch of a wall's face by itself. One plane for the whole face follows the part
// that's nearest the scanner, where most of the points are, and can miss the rest.

import vectors { vec3 }
import ./fitting { max_chance_gain }
import ./scan { Scan, min_alignment_cosine }
import ./shapes { Plane, Point, Shape }
import ./sights { Sight }
import ./spread { Spread, centroid }
import ./strips { Strip, Zone, strip_at }
import ./verdicts { Criteria, Deviation, Measurement }
import ./views { View, before, min_length, min_strips, row_count, rows }

pub data Stretch {
  // It's none if the stretch is irregular.
  measurement: Measurement?,

  // Whether it lies on the whole face's plane, as nearly as its points can show.
  is_on_whole: Bool,
}

const irregular = Stretch { measurement: none, is_on_whole: false }

data Face {
  view: read View,
  criteria: Criteria,

  // The plane of the face as a whole. Like the strips, it's relative to the zone.
  whole: Plane?,
}

// Returns the stretches that count: from each place, the shortest one that was seen well enough. A
// face with a step along most of it is an irregular stretch too, however short it is.
pub fn find_stretches(scan: Scan, view: View, whole: Plane?, criteria: Criteria) -> List<Stretch> {
  (zone, strips) = (view.zone, view.strips[..])
  face = Face {
    view,
    criteria,
    whole: whole.map(plane => Plane {
      center: zone.relative(plane.center),
      normal: zone.turn(plane.normal),
    }),
  }

  var stretches = List<Stretch>()
  if face.is_mostly_stepped(scan, strips) { stretches.push(irregular) }
  if zone.length < min_length { return stretches }

  var next_start = 0
  for i, strip in strips {
    for start in max(next_start, strip.number - min_strips + 1)..=strip.number {
      (span, size) = face.shortest_seen(strips[i..], start) else continue
      if face.assess(scan, span, size) is some(stretch) { stretches.push(stretch) }

      // Where the scan's lines are far apart, it takes one more to show a step's whole length.
      wider = before(strips[i..], start + size + view.max_gap)
      if face.is_stepped(scan, wider, row => view.is_long(row)) { stretches.push(irregular) }
    }

    next_start = strip.number + 1
  }

  stretches
}

// A part that was built on the wrong side of its line has one face just where the other should be.
// For each 2 m that has the `near` face and not the `other`, this returns how any face stands that
// was seen a thickness beyond it, or none if that isn't flat. `shift` is the thickness, as in a
// Zone.
pub fn find_second_faces(
  scan: Scan,
  near: Sight,
  other: Sight,
  shift: F64,
  criteria: Criteria,
) -> List<Measurement?> {
  other_starts = Set.of(other.seen_starts(criteria))
  lone_starts = near.seen_starts(criteria).filter(start => not other_starts.has(start))
  if near.view.zone.length < min_length or lone_starts.is_empty() { return [] }

  // The scan's lines go on spreading from where they left the near face.
  zone = Zone { ..near.view.zone, shift }
  view = View.of(zone, Sight.of(View.new(scan, zone)).view.strips, near.view.max_gap)
  face = Face { view, criteria, whole: none }

  var found = List<Measurement?>()
  for start in lone_starts {
    span = view.between(start, start + min_strips)
    if not face.is_seen(span, min_strips) { continue }

    // On a wall that was only scanned from this side, anything short is a sheet in front of it.
    if other_starts.is_empty() and not rows(zone, span).any(row => view.is_long(row)) { continue }

    found.push(face.flat_stretch(scan, span, min_strips)?.measurement)
  }

  found
}

// Returns the strips of the shortest stretch from `start` that was seen, and its length in strips.
// One of over twice the least length can be cut up, and one of its parts is seen at least as well.
fn Face.shortest_seen(self, strips: [Strip], start: Int) -> ([Strip], Int)? {
  max_size = min(strip_at(2.0 * min_length), strip_at(@view.zone.length) - start)

  // This only saves time, on a face that was mostly hidden.
  if not @is_seen(before(strips, start + max_size), min_strips) { return none }

  for size in min_strips..=max_size {
    span = before(strips, start + size)
    if @is_seen(span, size) { return (span, size) }
  }

  none
}

// Returns none if the strips aren't one flat face, but what's out is shorter than a stretch.
fn Face.assess(self, scan: Scan, span: [Strip], size: Int) -> Stretch? {
  if @flat_stretch(scan, span, size) is some(stretch) { return stretch }
  if @is_irregular(span) { irregular } else { none }
}

// Whether the face was seen, and has a step along over two thirds of its best seen row.
fn Face.is_mostly_stepped(self, scan: Scan, strips: [Strip]) -> Bool {
  most = rows(@view.zone, strips).map(row => row.size).max() else panic("there are rows")
  @is_seen(strips, strip_at(@view.zone.length))
    and @is_stepped(scan, strips, row => 3 * row.size > 2 * most)
}

// Whether it has one face above another, and each has a long row. Each may stand within tolerance,
// as a wall and its slipped top do, and yet together they lean.
fn Face.is_stepped(self, scan: Scan, span: [Strip], is_long: fn([Int]) -> Bool) -> Bool {
  strips =
    span.filter(strip => strip.is_alone).flat_map(strip => strip.split(scan.search.max_distance))
  middles = strips.map(strip => centroid(strip.points))
  min_step = 0.75 * scan.search.max_distance  // A smaller one is fitted as a lean.

  // The lower face and the upper one both have to be long, whichever way the step goes.
  [min_step, -min_step].any(step => {
    [(step, @view.zone.height / 4.0), (-step, -@view.zone.height / 4.0)].all(((out, up)) => {
      rows(@view.zone, @with_neighbor(strips, middles, out, up)).any(row => is_long(row))
    })
  })
}

// Returns the strips that have another close by, whose middle is further out and up than this. It
// needn't have the same number, since at a slant, one line of the scan meets two faces apart.
fn Face.with_neighbor(self, strips: [Strip], middles: [Point], out: F64, up: F64) -> List<Strip> {
  var found = List<Strip>()
  for i, middle in middles {
    has_neighbor = middles.any(other => {
      apart = other - middle
      apart.y / out > 1.0 and apart.z / up > 1.0 and strip_at(apart.x.abs()) < @view.max_gap
    })

    if has_neighbor { found.push(strips[i]) }
  }

  found
}

// Whether none of it is sound wall, or at some level it's something else from end to end.
fn Face.is_irregular(self, span: [Strip]) -> Bool {
  solid = span.filter(strip => strip.is_solid)
  sound = rows(@view.zone, solid.filter(strip => strip.is_alone and @is_sound(strip)))
  unsound = rows(@view.zone, solid.filter(strip => not @is_sound(strip)))
  if sound.all(row => row.is_empty()) { return not solid.is_empty() }

  // At a slant, the scanner sees some of the wall behind the end of a hoarding.
  for i, row in unsound {
    if @view.is_long(row) and row.size > 2 * sound[i].size { return true }
  }

  false
}

// Props and boards may have this share of a flat stretch's points. With more of them left out, a
// skewed plane would fit the two sides of a step.
const max_dropped_share = 0.2

// Drops the strip that's furthest out until the rest lie in one plane, and measures that. Returns
// none if that drops a part of the wall itself, or something that's as long as a stretch.
fn Face.flat_stretch(self, scan: Scan, span: [Strip], size: Int) -> Stretch? {
  min_count = (1.0 - max_dropped_share) * F64(span.sum(strip => strip.points.size))
  var kept = copy span, dropped = List<Strip>()
  loop {
    points = points_of(kept)
    if F64(points.size) < min_count or not @is_seen(kept, size) { return none }

    plane = try Spread.of(points).plane()
    if plane.normal.y.abs() < min_alignment_cosine { return none }

    furthest = try kept.find_max_by(strip => strip.distance_from(plane))
    if kept[furthest].distance_from(plane) <= scan.search.max_distance / 4.0 {
      return @measure(kept, plane)
    }

    strip = kept.remove(furthest)
    if not strip.is_solid { continue }

    is_on_whole = @measure([strip], strip.profile).is_on_whole

    // One line of a prop may stand within tolerance, but it has the stretch on both sides of it.
    is_at_end = furthest == 0 or furthest == kept.size
    is_wall = strip.is_alone and (is_on_whole or (is_at_end and @is_sound(strip)))

    // Noise alone can put a strip that has few points a little way out.
    if is_wall and not scan.is_close_fit(:plane(plane), strip.points) { return none }

    dropped.insert(dropped.partition_point(other => other.number < strip.number), strip)
    if rows(@view.zone, dropped).any(row => @view.is_long(row)) { return none }
  }
}

fn points_of(strips: [Strip]) -> List<Point> { strips.flat_map(strip => strip.points) }

// Whether it stands within tolerance.
fn Face.is_sound(self, strip: Strip) -> Bool {
  @measure([strip], strip.profile).measurement is some(measured) and measured.passes(@criteria)
}

// A few points on the edge of a sheet can move a stretch's plane by this much, however low the
// noise.
const min_departure = 0.0002

// The whole face's plane rests on more points, so it's used unless the strips clearly depart from
// it. Otherwise, noise in one of many stretches would fail a flat wall that's just in tolerance.
fn Face.measure(self, strips: [Strip], own: Plane) -> Stretch {
  points = points_of(strips)
  variance = Shape.plane(own).roughness(points).powi(2)
  chance = variance * max_chance_gain / F64(points.size)
  limit = (variance + max(chance, min_departure.powi(2))).sqrt()
  if @whole is some(whole) and Shape.plane(whole).roughness(points) <= limit {
    return Stretch { measurement: @stance(strips, whole), is_on_whole: true }
  }

  Stretch { measurement: @stance(strips, own), is_on_whole: false }
}

// The offset is the plane's, at the designed bottom and its worse end. A plane that's fitted across
// a small step overshoots it, so the offset is held to what some strip shows.
fn Face.stance(self, strips: [Strip], plane: Plane) -> Measurement {
  (skew, lean) = (-plane.normal.x / plane.normal.y, -plane.normal.z / plane.normal.y)
  band = vec3(0.0, 0.0, @criteria.foot_band)
  center = plane.center + band
  middles = strips.map(strip => centroid(strip.points) + band)
  fitted = furthest_out(middles.map(at => center.y + skew * (at.x - center.x) - lean * center.z))
  shown = furthest_out(middles.map(at => at.y - lean * at.z))

  leftward = @view.zone.forward.perpendicular()
  Measurement {
    lean: Deviation.of(leftward * lean),
    offset: Deviation.of(leftward * min(fitted.abs(), shown.abs()).copysign(fitted)),
  }
}

fn furthest_out(offsets: [F64]) -> F64 {
  offsets.max_by(offset => offset.abs()) else panic("a stretch has strips")
}

// As for a whole member, a row counts toward the height only if enough of its length was seen.
fn Face.is_seen(self, strips: [Strip], size: Int) -> Bool {
  seen = rows(@view.zone, strips)
    .count(row => F64(@view.length_seen(row)) >= @criteria.min_girth_seen * F64(size))
  F64(seen) >= @criteria.min_height_seen * F64(row_count)
}
