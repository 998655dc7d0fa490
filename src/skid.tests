import ./dosing { Band, Margin }
import ./gas { Flow, Percent, Reading }
import ./tank { Contents }

const north = Skid { name: "north", band: Band { floor: 37, ceiling: 37.6 }, max_draw_grams: 900 }

// Runs a minute of gas through the north skid, and returns what the log would say.
fn logged(flow: Flow, methane: Percent, margin: Margin = 0) -> Text {
  reading = Reading { flow, methane, carbon_dioxide: 100 - methane, nitrogen: 0, oxygen: 0 }
  batch = Batch { reading, seconds: 60 }
  describe(enrich(Skid { ..north, margin }, batch), batch)
}

test "a skid is granted what it needs until the tank can't spare it all"
    with Tank = Contents(1000, 500) {
  mix = "CH4 94.66%, C3H8 1.40%, CO2 3.94%, N2 0.00%, O2 0.00%"
  expect logged(600, 96)
    == "granted 264 g: 36.195 to 37.001 MJ/m3 ({mix}), leaving 736 g in the tank"
  expect logged(600, 96) == "refused: needs 264 g, but the tank has 236 g above its reserve"
  expect logged(300, 96)
    == "granted 132 g: 36.195 to 37.001 MJ/m3 ({mix}), leaving 604 g in the tank"
  expect Tank.gauge().level == 604
}

test "a tank that can't spare a whole margin gives what it can, if that reaches the floor" {
  (spare, start) = each(
    (263, "refused: needs 264 g, but the tank has 263 g above its reserve"),
    (264, "granted 264 g: 36.195 to 37.001 MJ/m3"),
    (330, "granted 330 g: 36.195 to 37.199 MJ/m3"),
    (331, "granted 331 g: 36.195 to 37.202 MJ/m3"),
    (332, "granted 331 g: 36.195 to 37.202 MJ/m3"),
  )
  with Tank = Contents(500 + spare, 500) {
    expect logged(600, 96, margin: 0.2).starts_with(start)
    expect Tank.gauge().level == 500 + if spare < 264 { spare } else { max(spare - 331, 0) }
  }
}

test "gas that's in band is granted zero, even by an empty tank" with Tank = Contents(0, 500) {
  expect logged(600, 99) == "granted 0 g: the gas is already in band at 37.326 MJ/m3"
}

test "a skid that can't reach its band takes nothing" with Tank = Contents(100_000, 0) {
  expect logged(600, 90) == "refused: needs 1005 g, which is over the skid's maximum draw"
  expect logged(600, 99.725) == "refused: the gas is above its band at 37.601 MJ/m3"
  expect logged(0, 96) == "refused: no gas is flowing"
  expect logged(0.1, 96) == "refused: 0 g falls short of the band, and 1 g overshoots it"
  expect Tank.gauge().level == 100_000
}
