const two_skids = """
  \{"reserve_grams": 500, "period_seconds": 60, "skids": [
    \{"name": "north", "band": \{"floor": 37.5, "ceiling": 39}, "max_draw_grams": 900},
    \{"name": "south", "band": \{"floor": 36, "ceiling": 38}, "max_draw_grams": 0}
  ]}
  """

// The message for the plant above with one thing changed.
fn problem_with(right: Str, wrong: Str) -> Text {
  _ = parse(two_skids.replace(right, wrong)) catch e { return "{e}" }
  "no problem"
}

test "a plant's settings are read exactly" {
  expect parse(two_skids) == Plant {
    reserve_grams: 500,
    period_seconds: 60,
    skids: [
      Skid { name: "north", band: Band { floor: 37.5, ceiling: 39 }, max_draw_grams: 900 },
      Skid { name: "south", band: Band { floor: 36, ceiling: 38 }, max_draw_grams: 0 },
    ],
  }
}

test "the capacity and the low mark are optional, and in whole grams" {
  both = parse(two_skids.replace("60,", `60, "capacity_grams": 9000, "low_grams": 0,`))
  expect both.capacity_grams == 9000 and both.low_grams == 0
  name = each("capacity_grams", "low_grams")
  expect problem_with("60,", "60, \"{name}\": -1,") == "\"{name}\": must be at least 0"
  expect problem_with("60,", "60, \"{name}\": 0.5,") == "\"{name}\": must be a whole number"
}

test "each skid has its own margin, which is zero if it's left out" {
  settings = parse(two_skids.replace("39},", `39}, "margin": 0.125,`))
  expect settings.skids[0].margin == 0.125 and settings.skids[1].margin == 0
}

test "a margin that's negative, too fine or not a number is refused by name" {
  (margin, reason) = each(
    ("-0.001", "must be at least 0"),
    ("0.0005", "must have at most 3 digits after the point"),
    (`"0.2"`, "must be a number"),
    ("null", "is null"),
    ("true", "must be a number"),
    ("[0.2]", "must be a number"),
  )
  expect problem_with("39},", "39}, \"margin\": {margin},") == "\"skids[0].margin\": {reason}"
}

test "a floor or a ceiling may be in quotes, but no skid's margin may" {
  expect parse(two_skids.replace("37.5", `"37.5"`).replace("38", `"38"`)) == parse(two_skids)
  expect problem_with("38},", `38}, "margin": "0",`) == `"skids[1].margin": must be a number`
}

test "a wrong setting is refused, with its place and the reason" {
  expect problem_with("500", "-1") == `"reserve_grams": must be at least 0`
  expect problem_with("500", "0.5") == `"reserve_grams": must be a whole number`
  expect problem_with("reserve_grams", "reserve")
    == "line 1: the name at column 2 isn't allowed here. Did you mean reserve_grams?"
  expect problem_with("60", "0") == `"period_seconds": must be 1 to 86400`
  expect problem_with("37.5", "39.001") == `"skids[0].band": the floor is above the ceiling`
  expect problem_with("37.5", "37.5001")
    == `"skids[0].band.floor": must have at most 3 digits after the point`
  expect problem_with("39", "1050")
    == `"skids[0].band.ceiling": must be at least 0 and less than 93.936`
  expect problem_with("south", "north") == `"skids": two skids have the same name`
  expect problem_with("south", "../south")
    == `"skids[1].name": must be made of lower-case letters, digits, - and _`
}
