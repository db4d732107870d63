import vectors { vec2 }

fn standing(lean: F64, offset: F64) -> Measurement {
  toward = vec2(1.0, 0.0)
  Measurement {
    lean: Deviation { amount: lean, toward },
    offset: Deviation { amount: offset, toward },
  }
}

fn verdict_on(height: F64, girth: F64, measurement: Measurement?) -> Verdict {
  judge(Coverage { height, girth }, measurement, Criteria {}).verdict
}

test "a member that's exactly at every limit passes" {
  expect verdict_on(0.6, 1.0 / 3.0, standing(0.0025, 0.025)) == :passed(standing(0.0025, 0.025))
}

test "too much lean or offset fails, and so does NaN" {
  (lean, offset) = each((0.00251, 0.0), (0.0, 0.0251), (F64.nan(), 0.0), (0.0, F64.nan()))
  expect verdict_on(1.0, 1.0, standing(lean, offset)) is :failed(_)
}

test "a member that was barely seen is unmeasured, however it seems to stand" {
  measurement = each(some(standing(0.0, 0.0)), some(standing(1.0, 1.0)), none)
  expect verdict_on(each(0.599, F64.nan()), 1.0, measurement) == :unmeasured(:too_little_height)
  expect verdict_on(1.0, each(0.333, F64.nan()), measurement) == :unmeasured(:too_little_girth)
}

expect verdict_on(1.0, 1.0, none) == :unmeasured(:irregular)
expect Deviation.of(vec2(0.0, -2.0)) == Deviation { amount: 2.0, toward: vec2(0.0, -1.0) }
expect Deviation.of(vec2(0.0, 0.0)) == Deviation { amount: 0.0, toward: vec2(0.0, 0.0) }
