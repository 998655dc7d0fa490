import ./gas { Flow, Percent, Reading }

const pipeline = Band { floor: 37.5, ceiling: 39 }

fn minute_of(flow: Flow, methane: Percent) -> Batch {
  reading = Reading { flow, methane, carbon_dioxide: 100 - methane, nitrogen: 0, oxygen: 0 }
  Batch { reading, seconds: 60 }
}

// 10 m3 at 36.19584 MJ/m3 needs 10 * (37.5 - 36.19584) / (93.936 - 37.5) m3, which is 430.98 g.
test "lean gas asks for the fewest whole grams that reach the floor" {
  expect dose(minute_of(600, 96), pipeline, 1000) == :ask(431)
}

test "a skid may draw its maximum, and gets no part of a gram more" {
  expect dose(minute_of(600, 96), pipeline, 431) == :ask(431)
  expect dose(minute_of(600, 96), pipeline, 430) == :unreachable(:over_maximum(431))
}

test "gas that's exactly on either end of its band asks for zero" {
  expect dose(minute_of(600, 50), Band { floor: 18.852, ceiling: 20 }, 0) == :ask(0)
  expect dose(minute_of(600, 50), Band { floor: 10, ceiling: 18.852 }, 0) == :ask(0)
}

test "a band of one value is reached if whole grams hit it exactly" {
  band = Band { floor: 65.82, ceiling: 65.82 }
  expect dose(minute_of(600, 100), band, 20_000) == :ask(18_650)
}

test "gas above its ceiling is refused" {
  expect dose(minute_of(600, 100), Band { floor: 36, ceiling: 37.703 }, 1000)
    == :unreachable(:too_rich)
}

test "a trickle that one gram would take past the ceiling is refused" {
  expect dose(minute_of(0.1, 96), pipeline, 1000) == :unreachable(:overshoots(1))
}

test "a stopped skid takes no propane" {
  expect dose(minute_of(0, 96), pipeline, 1000) == :unreachable(:no_flow)
  expect dose(minute_of(0, 100), pipeline, 1000) == :ask(0)
}

test "the largest batch of the leanest gas reaches the highest floor" {
  batch = Batch { ..minute_of(1_000_000, 0), seconds: 86_400 }
  band = Band { floor: 93.935, ceiling: 93.935 }
  expect dose(batch, band, Int.max_value()) == :ask(24_000_000 * 93_935 * 1865)
}
