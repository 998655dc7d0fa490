import ./gas { Flow, Percent, Reading }

const pipeline = Band { floor: 37.5, ceiling: 39 }

fn minute_of(flow: Flow, methane: Percent) -> Batch {
  reading = Reading { flow, methane, carbon_dioxide: 100 - methane, nitrogen: 0, oxygen: 0 }
  Batch { reading, seconds: 60 }
}

// 10 m3 at 36.19584 MJ/m3 needs 10 * (37.5 - 36.19584) / (93.936 - 37.5) m3, which is 430.98 g.
test "lean gas asks for the fewest whole grams that reach the floor" {
  expect dose(minute_of(600, 96), pipeline, 0, 1000) == :ask(431, 431)
}

test "a skid may draw its maximum, and gets no part of a gram more" {
  expect dose(minute_of(600, 96), pipeline, 0, 431) == :ask(431, 431)
  expect dose(minute_of(600, 96), pipeline, 0, 430) == :unreachable(:over_maximum(431))
}

test "gas that's exactly on either end of its band asks for zero" {
  expect dose(minute_of(600, 50), Band { floor: 18.852, ceiling: 20 }, 0, 0) == :ask(0, 0)
  expect dose(minute_of(600, 50), Band { floor: 10, ceiling: 18.852 }, 0, 0) == :ask(0, 0)
}

test "a band of one value is reached if whole grams hit it exactly" {
  band = Band { floor: 65.82, ceiling: 65.82 }
  expect dose(minute_of(600, 100), band, 0, 20_000) == :ask(18_650, 18_650)
}

test "gas above its ceiling is refused" {
  expect dose(minute_of(600, 100), Band { floor: 36, ceiling: 37.703 }, 0, 1000)
    == :unreachable(:too_rich)
}

test "a trickle that one gram would take past the ceiling is refused" {
  expect dose(minute_of(0.1, 96), pipeline, 0, 1000) == :unreachable(:overshoots(1))
}

test "a stopped skid takes no propane" {
  expect dose(minute_of(0, 96), pipeline, 0, 1000) == :unreachable(:no_flow)
  expect dose(minute_of(0, 100), pipeline, 0, 1000) == :ask(0, 0)
}

test "the largest batch of the leanest gas reaches the highest floor" {
  batch = Batch { ..minute_of(1_000_000, 0), seconds: 86_400 }
  band = Band { floor: 93.935, ceiling: 93.935 }
  grams = 24_000_000 * 93_935 * 1865
  expect dose(batch, band, 0, Int.max_value()) == :ask(grams, grams)
}

const widest_margin: Margin = HeatingValue.units(Int.max_value())

// Reaching 37.7 takes 10 * (37.7 - 36.19584) / (93.936 - 37.7) m3, which is 498.84 g.
test "lean gas wants the fewest whole grams that reach the floor plus the margin" {
  expect dose(minute_of(600, 96), pipeline, 0.2, 1000) == :ask(431, 499)
}

test "gas that's in band asks for zero, even if it's short of the margin" {
  expect dose(minute_of(600, 99.6), pipeline, 0.2, 1000) == :ask(0, 0)
}

test "the maximum draw cuts a margin short, and refuses only what can't reach the floor" {
  most = each(431, 498, 499)
  expect dose(minute_of(600, 96), pipeline, 0.2, most) == :ask(431, most)
  expect dose(minute_of(600, 96), pipeline, 0.2, 430) == :unreachable(:over_maximum(431))
}

test "a margin that reaches or passes the ceiling stops just under it" {
  margin: Margin = each(0.2, 0.201, 56.436, widest_margin)
  expect dose(minute_of(600, 96), Band { floor: 37.5, ceiling: 37.7 }, margin, 1000)
    == :ask(431, 498)
}

test "a margin lands on the ceiling if whole grams hit it exactly" {
  band = Band { floor: 37.705, ceiling: 65.82 }
  expect dose(minute_of(600, 100), band, each(28.115, 30), 20_000) == :ask(1, 18_650)
}

// One gram takes this trickle to 37.992 MJ/m3, and two take it to 39.680.
test "a trickle gets one gram less if the gram that reaches its margin overshoots" {
  expect dose(minute_of(1, 96), pipeline, 1, 1000) == :ask(1, 1)
  expect dose(minute_of(0.1, 96), pipeline, 1, 1000) == :unreachable(:overshoots(1))
}

test "the largest batch of the leanest gas takes the widest margin" {
  batch = Batch { ..minute_of(1_000_000, 0), seconds: 86_400 }
  expect dose(batch, Band { floor: 46.968, ceiling: 93.935 }, widest_margin, Int.max_value())
    == :ask(24_000_000 * 1865, 24_000_000 * 93_935 * 1865)
}
