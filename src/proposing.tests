import vectors { vec3 }
import ./scenes { dust, east, misalignment, noisy, north, origin, panel, shaft, up }
import ./shapes { Point }

fn proposal(points: [Point], kind: Kind, seed: Int) -> Shape? {
  cloud = Cloud.new(noisy(points), 0.025)
  var rng = random.new(seed)
  propose(cloud, Search {}, kind, List.filled_by(cloud.nodes.size, i => u32(i)), edit rng)
}

fn clutter() -> List<Point> { dust(vec3(0.35, 0.0, 0.0), vec3(0.3, 0.3, 0.3), 40) }

test "a flat patch among clutter gives a plane and no cylinder" {
  seed = each(0..10)
  points = panel(origin, north * 0.4, up * 0.4) + clutter()
  expect proposal(points, :plane, seed) is some(:plane(plane))
    and misalignment(plane.normal, east) < 0.01

  expect proposal(points, :cylinder, seed) is none
}

test "a round patch among clutter gives a cylinder and no plane" {
  seed = each(0..10)
  points = shaft(origin, up * 0.4, 0.15, 0.5) + clutter()
  expect proposal(points, :cylinder, seed) is some(:cylinder(cylinder))
    and cylinder.radius.is_near(0.15, 0.002)

  expect proposal(points, :plane, seed) is none
}

test "dust and a scaffold tube give nothing" {
  kind = each(Kind.all)
  expect proposal(clutter(), kind, 1) is none
  expect proposal(shaft(origin, up, 0.024), kind, 1) is none
}
