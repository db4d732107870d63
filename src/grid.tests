import vectors { vec3 }
import ./scenes { dust }
import ./spread { centroid }

fn plain_cell(point: Point) -> Point { (point / 0.05).map(F64.floor) }

test "a sample is the mean of exactly the points that share a cell" (seed: Int, count: u8) {
  points = dust(vec3(-0.12, -0.12, -0.12), vec3(0.24, 0.24, 0.4), count, seed)
  grid = Grid.new(points, 0.05)
  for i, point in points {
    together = points.filter(other => plain_cell(other) == plain_cell(point))
    expect grid.sample_of.count(sample => sample == grid.sample_of[i]) == together.size
    expect (grid.samples[grid.sample_of[i]] - centroid(together)).length() < 1e-12
  }

  expect Set.of(grid.sample_of).size == grid.samples.size
}

test "an empty scan has no samples" { expect Grid.new([], 0.05).samples.is_empty() }
