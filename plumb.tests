import vectors { vec3 }
import ./src/scenes { east, north, origin, panel }

// Returns why a call is refused, having checked that its labels were left alone.
fn refusal(points: [Point], settings: Search = Search {}) -> Problem? {
  var labels = List<i32>.filled(points.size, 77)
  _ = check_floor(points, settings, edit labels) catch problem {
    expect labels.all(label => label == 77)
    return problem
  }

  none
}

test "a floor is found and labeled" {
  points = panel(origin, east, north)
  var labels = List<i32>.filled(points.size, 77)
  report = check_floor(points, default_search(), edit labels)
  expect report.surfaces.map(surface => surface.point_count) == [points.size]
  expect labels.all(label => label == 0)
}

test "there has to be a label for each point" {
  var labels = List<i32>.filled(each(0, 2), 77)
  expect check_floor([origin], Search {}, edit labels) fails :wrong_label_count
}

test "a point that isn't a place is refused" {
  bad = each(F64.nan(), F64.infinity(), -1.1e9)
  point = each(vec3(bad, 0.0, 0.0), vec3(0.0, bad, 0.0), vec3(0.0, 0.0, bad))
  expect refusal([origin, point, point]) == some(:bad_point(1))
}

test "a search that makes no sense is refused" {
  bad = each(0.0, -1.0, F64.nan(), F64.infinity())
  settings = each(
    Search { resolution: bad },
    Search { max_distance: bad },
    Search { min_radius: bad },
    Search { max_radius: bad },
    Search { min_radius: 0.5, max_radius: 0.4 },
  )

  expect refusal([origin], settings) == some(:bad_search)
}

test "an empty scan, a repeated point and the furthest points are all accepted" {
  expect refusal([]) is none
  expect refusal(List.filled(500, east)) is none
  expect refusal([east * 1e9, east * -1e9], Search { resolution: 1e-6 }) is none
}
