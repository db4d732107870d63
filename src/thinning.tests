import vectors { vec3 }

const sheet = Sheet { girth: 1.0, height: 2.0, is_ring: false }

fn thinned(points: [Point]) -> List<Point> {
  thin(points, sheet, point => Spot { along: point.x, up: point.z })
}

test "a cell gives the mean of its points, however many it has" {
  (near, far) = (vec3(0.5, 0.0, 1.0), vec3(0.9, 0.0, 1.0))
  expect thinned([near, vec3(0.5, 0.5, 1.0)].repeat(50) + [far]) is [mean, other]
    and mean.y.is_near(0.25, 1e-9)
    and other == far
}

test "points on the sheet's edges are kept" {
  corners = [vec3(0.0, 0.0, 0.0), vec3(1.0, 0.0, 0.0), vec3(0.0, 0.0, 2.0), vec3(1.0, 0.0, 2.0)]
  expect thinned(corners) == corners.list()
}
