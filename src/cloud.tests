import vectors { vec3 }
import ./scenes { dust, east, far_away, misalignment, noisy, north, origin, panel, shaft, up }

test "the links are those that a search of every sample finds" (seed: Int, count: u8) {
  cloud = Cloud.new(dust(vec3(-0.1, -0.1, -0.1), vec3(0.3, 0.3, 0.2), count, seed), 0.025)
  samples = cloud.grid.samples
  for i, position in samples {
    expected = List
      .filled_by(samples.size, j => u32(j))
      .filter(j => j != i and (samples[j] - position).length() < 0.1)
      .sorted_by(j => (samples[j] - position).length())

    expect cloud.nodes[i].links() == expected.first_items(16)
  }
}

test "normals face out of a noisy wall and a noisy column" {
  wall = Cloud.new(noisy(panel(far_away, north, up)), 0.025)
  expect wall.nodes.all(node => misalignment(node.normal, east) < 0.1)

  column = Cloud.new(noisy(shaft(origin, up, 0.25)), 0.025)
  for i, position in column.grid.samples {
    expect misalignment(column.nodes[i].normal, vec3(position.x, position.y, 0.0)) < 0.15
  }
}

test "a wire and a stray point have no normal" {
  wire = List.filled_by(100, i => east * (0.01 * F64(i)))
  expect Cloud.new(wire + [up], 0.025).nodes.all(node => node.normal == origin)
}
