// Proposes a plane and a cylinder for a small patch of the scan, by random sample consensus: it
// tries the shapes that pass through a few random samples, and keeps the one that most others fit.

import random { Rng }
import ./cloud { Cloud }
import ./fitting { cylinder_through, refine }
import ./search { Search }
import ./shapes { Plane, Shape }

pub type Kind = plane | cylinder

// If half of a patch is on a plane, all of these trials miss it about once in 70 patches. A surface
// has many patches, and needs only one.
const trials = 32

// A sample has to face within about 23 degrees of the way that its surface does.
const min_facing_cosine = 0.92

pub fn fits(cloud: Cloud, search: Search, shape: Shape, sample: u32) -> Bool {
  position = cloud.grid.samples[sample]
  shape.distance(position) <= search.max_distance
    and shape.normal_at(position).dot(cloud.nodes[sample].normal).abs() >= min_facing_cosine
}

// Returns the shape of this kind that the most of the patch fits, if at least half of it does.
pub fn propose(cloud: Cloud, search: Search, kind: Kind, patch: [u32], edit rng: Rng) -> Shape? {
  require not patch.is_empty()

  var best: Shape? = none, best_support = 0
  for _ in 0..trials {
    shape = random_shape(cloud, kind, patch, edit rng) else continue
    if not is_wanted(search, shape) { continue }

    support = patch.count(sample => fits(cloud, search, shape, sample))
    if support > best_support { (best, best_support) = (shape, support) }
  }

  if best_support * 2 < patch.size { return none }
  shape = try best
  refit(cloud, search, shape, patch.filter(sample => fits(cloud, search, shape, sample)))
}

fn random_shape(cloud: Cloud, kind: Kind, patch: [u32], edit rng: Rng) -> Shape? {
  first = patch[rng.below(patch.size)]
  second = patch[rng.below(patch.size)]
  (a, b) = (cloud.grid.samples[first], cloud.grid.samples[second])

  match kind {
    :plane => {
      c = cloud.grid.samples[patch[rng.below(patch.size)]]
      Shape.plane(Plane { center: a, normal: try (b - a).cross(c - a).normalize() })
    }
    :cylinder => {
      cylinder = try cylinder_through(a, cloud.nodes[first].normal, b, cloud.nodes[second].normal)
      Shape.cylinder(cylinder)
    }
  }
}

// Returns the shape that best fits the samples, unless it's a cylinder of an unwanted size.
pub fn refit(cloud: Cloud, search: Search, guess: Shape, samples: [u32]) -> Shape? {
  shape = try refine(guess, cloud.positions(samples))
  if is_wanted(search, shape) { shape } else { none }
}

fn is_wanted(search: Search, shape: Shape) -> Bool {
  match shape {
    :plane(_) => true
    :cylinder(cylinder) => search.min_radius <= cylinder.radius <= search.max_radius
  }
}
