// Gives each of the scan's points to the nearest surface, and refits each surface to its points.

import parallel
import ./cloud { Cloud }
import ./extraction { Extraction, extract, min_samples, unlabeled }
import ./fitting { refine }
import ./search { Search }
import ./shapes { Point, Shape }

// A connected piece of a plane or a cylinder. A member that's cut up by shadows has several.
pub data Surface {
  shape: Shape,

  // The number of points whose label is this surface's index.
  point_count: Size,
}

// Whether a label is `unlabeled`, or names a shape that the point lies on.
pub spec fn is_true_label(label: Int, point: Point, shapes: [Shape], max_distance: F64) -> Bool {
  label == unlabeled or (0 <= label < shapes.size and shapes[label].distance(point) <= max_distance)
}

// Sets each point's label to the index of its surface in the result, or to `unlabeled`.
pub fn find_surfaces(points: [Point], search: Search, edit labels: [i32]) -> List<Surface> {
  require labels.size == points.size

  claim labels == labels_for(points, search)
  claim every surface in result { surface.shape.has_unit_direction() }
  claim every k, surface in result { surface.point_count == labels.count(label => label == k) }
  claim every i, label in labels {
    label == unlabeled
      or (0 <= label < result.size
        and result[label].shape.distance(points[i]) <= search.max_distance)
  }

  cloud = Cloud.new(points, search.resolution)
  rough = extract(cloud, search)
  label(points, cloud, rough, search.max_distance, edit labels)

  // The labels are set again, so that they agree with the shapes that are reported.
  refined = refit_to_points(rough, points, labels)
  label(points, cloud, refined, search.max_distance, edit labels)
  tally(refined.shapes, labels)
}

// The labels that a scan gets. This only shows that nothing else has a say in them.
pub spec fn labels_for(points: [Point], search: Search) -> [i32] {
  cloud = Cloud.new(points, search.resolution)
  rough = extract(cloud, search)
  first = nearest_shapes(points, cloud, rough, search.max_distance)
  nearest_shapes(points, cloud, refit_to_points(rough, points, first), search.max_distance)
}

spec fn nearest_shapes(
  points: [Point],
  cloud: Cloud,
  found: Extraction,
  max_distance: F64,
) -> [i32] {
  range_list(0, points.size)
    .map(i => nearest_shape(cloud, found, cloud.grid.sample_of[i], points[i], max_distance))
}

fn label(points: [Point], cloud: Cloud, found: Extraction, max_distance: F64, edit labels: [i32]) {
  require labels.size == points.size

  claim every i, label in labels { is_true_label(label, points[i], found.shapes, max_distance) }
  claim labels == nearest_shapes(points, cloud, found, max_distance)

  labels.parallel_each((i, edit label) => {
    label = nearest_shape(cloud, found, cloud.grid.sample_of[i], points[i], max_distance)
  })
}

// Only the shapes at the point's own sample and its neighbors are tried, since a shape has no edges
// and would otherwise take points from across the site.
fn nearest_shape(
  cloud: Cloud,
  found: Extraction,
  sample: u32,
  point: Point,
  max_distance: F64,
) -> i32 {
  claim is_true_label(result, point, found.shapes, max_distance)

  links = cloud.nodes[sample].links()
  var nearest = unlabeled, nearest_distance = max_distance
  for i in 0..links.size + 1 {
    invariant nearest_distance <= max_distance or identical(nearest_distance, max_distance)

    owner = found.owners[if i == 0 { sample } else { links[i - 1] }]
    if owner == unlabeled or owner == nearest { continue }

    distance = found.shapes[owner].distance(point)
    if distance <= nearest_distance { (nearest, nearest_distance) = (owner, distance) }
  }

  nearest
}

// Drops any shape that's left with too few points, or that its points don't determine.
fn refit_to_points(rough: Extraction, points: [Point], labels: [i32]) -> Extraction {
  claim every shape in result.shapes { shape.has_unit_direction() }

  groups = group(points, labels, rough.shapes.size)
  fits = parallel.filled_by(groups.size, i => {
    if groups[i].size < min_samples { none } else { refine(rough.shapes[i], groups[i]) }
  })

  var shapes = List<Shape>(), new_labels = List.filled(fits.size, unlabeled)
  for i, fit in fits {
    shape = fit else continue
    if not shape.has_unit_direction() { panic("a fit's direction has a length of 1") }

    new_labels[i] = i32(shapes.size)
    shapes.push(shape)
  }

  owners = rough.owners.map(owner => if owner == unlabeled { owner } else { new_labels[owner] })
  Extraction { shapes, owners }
}

// The points that have this label, in order.
pub spec fn labeled(points: [Point], labels: [i32], wanted: Int) -> [Point] {
  last = labels.size - 1
  if last < 0 or last >= points.size { return [] }
  labeled(points, labels[..last], wanted) + if labels[last] == wanted { [points[last]] } else { [] }
}

// Returns each surface's points.
pub fn group(points: [Point], labels: [i32], surface_count: Size) -> List<List<Point>> {
  require labels.size == points.size

  claim result.size == surface_count
  claim every k, own in result { identical(own, labeled(points, labels, k)) }

  var groups = List.filled(surface_count, List<Point>())
  for i, label in labels {
    if label != unlabeled { groups[label].push(points[i]) }
  }

  groups
}

fn tally(shapes: [Shape], labels: [i32]) -> List<Surface> {
  claim result.size == shapes.size
  claim every k, surface in result {
    identical(surface.shape, shapes[k]) and surface.point_count == labels.count(label => label == k)
  }

  var surfaces = shapes.map(shape => Surface { shape, point_count: 0 })
  for label in labels {
    if label != unlabeled { surfaces[label].point_count += 1 }
  }

  surfaces
}
