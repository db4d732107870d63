// Finds a scan's surfaces. From samples that are taken in a random order, it proposes a plane and a
// cylinder, grows each across the neighbors that fit it, and keeps the better one.

import random { Rng }
import ./cloud { Cloud }
import ./proposing { Kind, fits, propose, refit }
import ./search { Search }
import ./shapes { Shape }
import ./spread { Spread }

// The label of a point that's on no surface.
export const unlabeled: i32 = -1

// Anything smaller is clutter. At the default resolution, it's about the size of a sheet of paper.
pub const min_samples = 80

// A patch has to be wide enough to show the curve of a large column.
const patch_size = 200

// A growing region is refitted each time that it gets this many times larger, since a shape that
// was fitted to a small region soon drifts off the real surface.
const growth_per_round = 4

// While it grows, a region's shape is fitted to about this many of its samples.
const samples_per_fit = 2000

// `owners` has, for each sample, the index of its shape, or `unlabeled`.
pub data Extraction { shapes: List<Shape>, owners: List<i32> }

type Region { shape: Shape, samples: List<u32> }

type Extractor {
  search: Search,
  rng: Rng,

  // The samples that belong to a surface, and during a flood, also those that it has reached.
  is_taken: List<Bool>,

  // The samples that it's no use starting from. A surface may still grow over them.
  is_tried: List<Bool>,
}

pub fn extract(cloud: Cloud, search: Search) -> Extraction {
  count = cloud.nodes.size
  var extractor = Extractor {
    search,
    rng: random.new(search.seed),
    is_taken: List.filled(count, false),
    is_tried: cloud.nodes.map(node => node.thickness > search.max_distance),
  }

  var starts = List.filled_by(count, sample => u32(sample))
  extractor.rng.shuffle(edit starts)

  var shapes = List<Shape>(), owners = List.filled(count, unlabeled)
  for start in starts {
    if extractor.is_taken[start] or extractor.is_tried[start] { continue }

    region = extractor.take_surface_at(cloud, start) else continue
    for sample in region.samples { owners[sample] = i32(shapes.size) }
    shapes.push(region.shape)
  }

  Extraction { shapes, owners }
}

fn Extractor.take_surface_at(edit self, cloud: Cloud, start: u32) -> Region? {
  for near in cloud.nodes[start].links() { @is_tried[near] = true }

  patch = flood(cloud, edit @is_taken, [start], patch_size, _ => true)
  if patch.size < min_samples { return none }

  // A strip of a column is nearly flat, so a plane is never accepted without trying a cylinder.
  var regions = List<Region>()
  for kind in Kind.all {
    shape = propose(cloud, @search, kind, patch, edit @rng) else continue
    if @grow(cloud, shape, patch) is some(region) { regions.push(region) }
  }

  best = try regions.max_by(region => region.score(cloud, @search))
  for sample in best.samples { @is_tried[sample] = true }
  if best.is_clutter(cloud, @search) { return none }

  for sample in best.samples { @is_taken[sample] = true }
  best
}

// Spreads a shape from a patch over the free samples that fit it, until it stops gaining.
fn Extractor.grow(edit self, cloud: Cloud, guess: Shape, patch: [u32]) -> Region? {
  search = @search
  var shape = guess, size = 0, limit = patch.size * growth_per_round
  loop {
    samples = flood(cloud, edit @is_taken, patch, limit, near => fits(cloud, search, shape, near))
    shape = try refit(cloud, search, shape, every_few(samples))

    // Another round costs as much as this one, so it takes a gain of 2% to go on.
    if samples.size * 50 <= size * 51 { return Region { shape, samples } }
    size = samples.size
    limit = size * growth_per_round
  }
}

fn every_few(samples: [u32]) -> List<u32> {
  step = 1 + samples.size / samples_per_fit
  List.filled_by(samples.size / step, i => samples[i * step])
}

// Returns about `limit` of the free samples that are accepted and that such samples link to the
// starts, with the nearest first. It leaves `is_taken` as it was.
fn flood(
  cloud: Cloud,
  edit is_taken: [Bool],
  starts: [u32],
  limit: Int,
  accepts: fn(u32) -> Bool,
) -> List<u32> {
  var reached = starts.filter(sample => accepts(sample)), next = 0
  for sample in reached { is_taken[sample] = true }

  while next < reached.size < limit {
    for near in cloud.nodes[reached[next]].links() {
      if is_taken[near] or not accepts(near) { continue }
      is_taken[near] = true
      reached.push(near)
    }

    next += 1
  }

  for sample in reached { is_taken[sample] = false }
  reached
}

// A sample counts for 1 if it's exactly on the shape, and for 0 if it's as far off as it may be.
fn Region.score(self, cloud: Cloud, search: Search) -> F64 {
  var total = 0.0
  for sample in @samples {
    total += 1.0 - (@shape.distance(cloud.grid.samples[sample]) / search.max_distance).powi(2)
  }

  total
}

// A region's width is measured at this many places, over a circle whose radius is this many cells.
const width_probes = 15
const probe_radius = 6.0

// Whether it's too small to trust, or is mostly as narrow as the side of a tube. Tubes that are
// joined in a frame are wide as a whole, so the width is measured locally.
fn Region.is_clutter(self, cloud: Cloud, search: Search) -> Bool {
  if @samples.size < min_samples { return true }

  positions = cloud.positions(@samples)
  radius = probe_radius * search.resolution
  var narrow_count = 0
  for probe in 0..width_probes {
    center = positions[probe * positions.size / width_probes]
    around = positions.filter(position => (position - center).length_squared() <= radius * radius)
    if Spread.of(around).width < search.resolution { narrow_count += 1 }
  }

  narrow_count * 2 > width_probes
}
