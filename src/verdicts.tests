import vectors { vec2 }

fn standing(lean: F64, offset: F64) -> Measurement {
  toward = vec2(1.0, 0.0)
  Measurement {
    lean: Deviation { amount: lean, toward },
    offset: Deviation { amount: offset, toward },
  }
}

fn verdict_on(height: F64, girth: F64, measurement: Measurement?) -> Verdict {
  judge(Coverage { height, girth }, measurement, Criteria {}).verdict
}

test "a member that's exactly at every limit passes" {
  expect verdict_on(0.6, 1.0 / 3.0, standing(0.0025, 0.025)) == :passed(standing(0.0025, 0.025))
}

test "too much lean or offset fails, and so does NaN" {
  (lean, offset) = each((0.00251, 0.0), (0.0, 0.0251), (F64.nan(), 0.0), (0.0, F64.nan()))
  expect verdict_on(1.0, 1.0, standing(lean, offset)) is :failed(_)
}

test "a member that was barely seen is unmeasured, however it seems to stand" {
  measurement = each(some(standing(0.0, 0.0)), some(standing(1.0, 1.0)), none)
  expect verdict_on(each(0.599, F64.nan()), 1.0, measurement) == :unmeasured(:too_little_height)
  expect verdict_on(1.0, each(0.333, F64.nan()), measurement) == :unmeasured(:too_little_girth)
}

test "two findings agree only if both have figures, and those are the same" {
  ours = Finding { verdict: :passed(standing(0.0024, 0.01)), seen: Coverage {}, built_width: 0.4 }
  expect ours.agrees_with(Finding { ..ours, verdict: :failed(standing(0.00255, 0.0107)) })

  other = each(
    Finding { ..ours, verdict: :passed(standing(0.0021, 0.01)) },
    Finding { ..ours, verdict: :passed(standing(0.0024, 0.011)) },
    Finding { ..ours, verdict: :unmeasured(:irregular) },
    Finding { ..ours, built_width: 0.401 },
    Finding { ..ours, built_depth: 0.4 },
  )

  expect not ours.agrees_with(other) and not other.agrees_with(ours)
}

expect verdict_on(1.0, 1.0, none) == :unmeasured(:irregular)
expect Deviation.of(vec2(0.0, -2.0)) == Deviation { amount: 2.0, toward: vec2(0.0, -1.0) }
expect Deviation.of(vec2(0.0, 0.0)) == Deviation { amount: 0.0, toward: vec2(0.0, 0.0) }
