test "a skid's total is its own, and exact past the largest Int" with Totals = Tallies() {
  for _ in 0..3 { Totals.count_grant("north", Int.max_value()) }
  Totals.count_refusal("south")
  expect "{Totals.of("north").grams}" == "27670116110564327421"
  expect Totals.of("north").grants == 3 and Totals.of("north").refusals == 0
  expect Totals.of("south") == Tally { refusals: 1 }
}
