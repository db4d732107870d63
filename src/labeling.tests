import vectors { vec3 }
import ./scenes { dust, east, noisy, north, origin, panel, scaffold, shaft, up }

fn labeled(points: [Point], seed: u64 = 0, old_label: i32 = 0) -> (List<Surface>, List<i32>) {
  var labels = List.filled(points.size, old_label)
  surfaces = find_surfaces(points, Search { seed }, edit labels)
  (surfaces, labels)
}

fn corner(seed: Int) -> List<Point> {
  parts = panel(origin, east, north)
    + panel(origin, east, up)
    + shaft(vec3(0.5, 0.4, 0.0), up, 0.15, 0.6)
    + dust(origin, vec3(1.0, 1.0, 1.0), 300, seed)

  noisy(parts, seed: seed)
}

test "each part's points get its label, and the scaffolding's get none" {
  // A floor point on the column's outline would be on both surfaces, so the floor stops short.
  foot = vec3(1.0, 0.5, 0.02)
  floor = panel(origin, east * 2.0, north).filter(point => (point - foot).xy().length() > 0.215)
  column = shaft(foot, up * 2.0, 0.2)
  (surfaces, labels) = labeled(noisy(floor + column + scaffold(vec3(0.0, 0.8, 0.1)), 0.001))
  expect surfaces.size == 2

  (on_floor, on_column) = (labels[0], labels[floor.size])
  expect surfaces[on_floor].shape is :plane(_) and surfaces[on_column].shape is :cylinder(_)
  expect labels
    == List.filled(floor.size, on_floor)
      + List.filled(column.size, on_column)
      + List.filled(labels.size - floor.size - column.size, unlabeled)
}

test "a point that's in a surface's plane but far past its edge isn't on it" {
  (surfaces, labels) = labeled([east * 1.3] + panel(origin, east, north))
  expect surfaces.size == 1 and labels[0] == unlabeled
}

test "the counts match the labels, and each point is on its surface" {
  points = corner(each(0..5))
  (surfaces, labels) = labeled(points)
  expect surfaces.size == 3
  for k, surface in surfaces {
    expect surface.point_count == labels.count(label => label == k)
  }

  for i, label in labels {
    expect label == unlabeled or surfaces[label].shape.distance(points[i]) <= 0.01
  }
}

test "the same seed gives the same labels, whatever the array held" {
  seed = each(0, 1, u64.max_value())
  expect labeled(corner(1), seed, 0) == labeled(corner(1), seed, 77)
}

test "the seed is used" {
  expect Set.of(List.filled_by(6, seed => labeled(corner(1), u64(seed)).1)).size > 1
}

test "refitting to the points finds a thin column's radius to 1%" {
  (surfaces, _) = labeled(noisy(shaft(origin, up * 1.5, 0.075, 0.4), seed: each(0..8)))
  expect surfaces[0].shape is :cylinder(cylinder) and cylinder.radius.is_near(0.075, 0.00075)
}
