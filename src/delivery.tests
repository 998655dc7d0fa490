fn problem_with(line: Line) -> Text {
  _ = parse(line) catch e { return e.reason }
  "no problem"
}

test "a delivery is read as it's spelled, without the spaces around its parts" {
  line = each("Ab-7,5000", " Ab-7 , 5000 ", "Ab-7,005000")
  expect parse(:whole(line.bytes)) == Delivery { docket: "Ab-7", grams: big.Nat.from_u64(5000) }
}

test "the grams may fill the longest line" {
  digits = "9".repeat(4093)
  expect parse(:whole("D,{digits}".bytes)).grams.decimal() == digits
}

test "a bad delivery says what's wrong with it" {
  for line in ["D-7", "D-7 5000", "D-7,5,000", "D-7,5000,"] {
    expect problem_with(:whole(line.bytes)) == "the line must be DOCKET,GRAMS"
  }

  for docket in ["", " ", "D 7", "D_7", "É7", `"D-7"`] {
    expect problem_with(:whole("{docket},5".bytes))
      == "the docket must be made of ASCII letters, digits and -"
  }

  for grams in ["", "0", "00", "-5", "+5", "5.0", "5e3", "5 000", "5_000", "5 g"] {
    expect problem_with(:whole("D-7,{grams}".bytes))
      == "the grams must be a whole number above zero"
  }

  expect problem_with(:whole([0xff])) == "the line isn't UTF-8"
  expect problem_with(:unfinished("D-7,50")) == "the line has no newline, so it may be cut short"
  expect problem_with(:too_long) == "the line is longer than 4096 bytes"
}

test "any line is read or refused, and never panics" (bytes: List<u8>) {
  expect not problem_with(:whole(bytes)).is_empty()
}
