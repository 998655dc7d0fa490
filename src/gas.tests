// A minute of gas at 600 m3/h, which is 10 m3.
fn ten_m3(methane: Percent, nitrogen: Percent) -> Batch {
  reading = Reading { flow: 600, methane, carbon_dioxide: 0, nitrogen, oxygen: 0 }
  Batch { reading, seconds: 60 }
}

test "only the methane in biogas burns" {
  expect ten_m3(100, 0).blend(0).rounded(:floor) == 37.704
  expect ten_m3(50, 50).blend(0).rounded(:floor) == 18.852
  expect ten_m3(0, 100).blend(0).rounded(:floor) == 0
}

test "percentages count as shares of their total" {
  expect ten_m3(49.5, 49.5).blend(0).rounded(:floor) == 18.852
  expect ten_m3(101, 0).blend(0).rounded(:floor) == 37.704
}

test "equal volumes of gas and propane land halfway between the two" {
  blend = ten_m3(100, 0).blend(18_650)
  expect blend.rounded(:floor) == 65.82
  expect not blend.is_below(65.82) and not blend.is_above(65.82)
  expect blend.is_below(65.821) and blend.is_above(65.819)
}

test "a blend lies between its gas and propane" (batch: Batch, grams: Grams) {
  blend = batch.blend(grams)
  expect not blend.is_below(batch.blend(0).rounded(:floor))
  expect not blend.is_above(propane_heating_value)
}
