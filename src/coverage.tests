const ring = Sheet { girth: 2.0, height: 3.0, is_ring: true }

// Returns a spot at each centimeter of a rectangle, whose edges are given in centimeters.
fn window(left: Int, right: Int, bottom: Int, top: Int) -> List<Spot> {
  var spots = List<Spot>()
  for x in left..=right {
    for y in bottom..=top {
      spots.push(Spot { along: F64(x % 200) / 100.0, up: F64(y) / 100.0 })
    }
  }

  spots
}

fn seen(spots: List<Spot>) -> Coverage { coverage(spots, ring, 0.1, 0.3) }

fn Coverage.is_about(self, height: F64, girth: F64) -> Bool {
  @height.is_near(height, 1e-9) and @girth.is_near(girth, 1e-9)
}

expect seen([]).is_about(0.0, 0.0)
expect seen(window(0, 0, 0, 0)).is_about(0.0, 0.0)
expect seen(window(0, 200, 0, 300)).is_about(1.0, 1.0)

test "a window's coverage is its size, even where it crosses the seam" {
  left = each(0, 77, 170)
  expect seen(window(left, left + 80, 30, 180)).is_about(0.5, 0.4)
}

test "a wall's ends don't meet" {
  wall = Sheet { ..ring, is_ring: false }
  expect coverage(window(1, 199, 0, 300), wall, 0.1, 0.3).is_about(1.0, 0.99)
}

test "a tube's shadow counts as seen, and a board's doesn't" {
  expect seen(window(0, 100, 0, 100) + window(0, 100, 106, 300)).is_about(1.0, 0.5)
  expect seen(window(0, 100, 0, 100) + window(0, 100, 130, 300)).is_about(0.9, 0.5)
  expect seen(window(0, 40, 0, 300) + window(70, 100, 0, 300)).is_about(1.0, 0.35)
}

test "a ring and a stripe don't add up to a column" {
  found = seen(window(0, 200, 0, 30) + window(0, 10, 0, 300))
  expect found.height < 0.12 and found.girth.is_near(0.05, 1e-9)
}

test "a coarse search doesn't bridge the whole column" {
  ends = window(0, 100, 0, 30) + window(0, 100, 270, 300)
  expect coverage(ends, ring, 10.0, 0.3).is_about(0.2, 0.5)
}
