import ./gas { Reading }

test "an equal volume of propane halves every other component" {
  reading = Reading { flow: 600, methane: 90, carbon_dioxide: 5, nitrogen: 4, oxygen: 1 }
  expect Composition.of_blend(Batch { reading, seconds: 60 }, 18_650).describe()
    == "CH4 45.00%, C3H8 50.00%, CO2 2.50%, N2 2.00%, O2 0.50%"
}

type SomeGrams = Int where it >= 1

test "a blend's fractions add up to 1, and give its exact heating value" (
  batch: Batch,
  grams: SomeGrams,
) {
  mix = Composition.of_blend(batch, grams)
  total = mix.methane + mix.propane + mix.carbon_dioxide + mix.nitrogen + mix.oxygen
  expect (total - 1).abs() < 1e-12

  heating_value = mix.methane * 37.704 + mix.propane * 93.936
  exact = batch.blend(grams)
  expect F64(exact.rounded(:floor)) - 1e-9 <= heating_value <= F64(exact.rounded(:ceiling)) + 1e-9
}
