fn problem_with(line: [u8]) -> Text {
  _ = parse_reading(:whole(line)) catch e { return e.reason }
  "no problem"
}

test "the header names the columns in their order" {
  check_header(:whole("flow,methane,carbon_dioxide,nitrogen,oxygen"))
  check_header(:unfinished("flow,methane,carbon_dioxide,nitrogen,oxygen"))
  check_header(:whole(`"flow", methane, carbon_dioxide, nitrogen, oxygen`))
  wrong = each("", "600,96,2,1.5,0.5", "flow,nitrogen,carbon_dioxide,methane,oxygen", `"flow`)
  expect check_header(:whole(wrong.bytes)) fails WrongHeader {}
  expect check_header(:too_long) fails WrongHeader {}
}

test "a reading is read exactly" {
  expect parse_reading(:whole(`600.5, 96.0001,"2",1.5,0.5`))
    == Reading { flow: 600.5, methane: 96.0001, carbon_dioxide: 2, nitrogen: 1.5, oxygen: 0.5 }
}

test "any reading that's written out reads back" (r: Reading) {
  text = "{r.flow},{r.methane},{r.carbon_dioxide},{r.nitrogen},{r.oxygen}"
  expect parse_reading(:whole(text.bytes)) == r
}

test "a bad reading says what's wrong with it" {
  expect problem_with("600,96,2,1.5") == "a row has a different number of cells than the header"
  expect problem_with("-1,96,2,1.5,0.5") == "flow must be 0 to 1000000"
  expect problem_with("600,NaN,2,1.5,0.5")
    == "methane must be a number with at most 4 decimal places"
  expect problem_with("600,0.96,0.02,0.015,0.005")
    == "the percentages must add up to between 99 and 101"
  expect problem_with("600,96,2,1.5,1.5001") == "the percentages must add up to between 99 and 101"
  expect problem_with(`"600,96,2,1.5,0.5`) == "a quote isn't closed"
  expect problem_with([0xff]) == "the line isn't UTF-8"
}

test "huge percentages are refused without overflow" {
  huge = "900000000000000"
  expect problem_with("600,{huge},{huge},{huge},{huge}") == "methane must be 0 to 101"
}

test "a damaged line is read or refused, and never panics" (position: u8, new_byte: u8?) {
  var line = copy "600,96,2,1.5,0.5".bytes
  index = Int(position) % line.size
  if new_byte is some(byte) { line[index] = byte } else { line.truncate(index) }
  expect not problem_with(line).is_empty()
}
