// Feeds that are oddly written, have bad lines, or can't be used at all.
import server/scenarios { CommandResult }
import ../model { header }
import ./setup { Setup, SkidSetup, lean, lean_grant, north, south }

fn entries_of(name: Str, result: CommandResult) -> List<Str> {
  result.stdout.lines().filter(entry => entry.starts_with(name))
}

fn grants_in(result: CommandResult) -> List<Text> {
  result.stdout.lines().filter(entry => entry.contains(": granted")).map(entry => copy entry)
}

test "a feed may begin with a byte-order mark, as a spreadsheet's does" with scenarios {
  skid = SkidSetup { feed: "\u{feff}" + header + lean }
  result = Setup { skids: [skid, south("")] }.run(tank: 1000)
  expect result.exit_code == 0 and result.stdout.lines().last() == "end: 569 g in the tank"
}

test "a spreadsheet's feed is read, and its blank lines are counted but not answered"
    with scenarios {
  lines = [
    "\u{feff}" + header.trim(),
    ` 600 ,"96",2,1.5,1.5`,
    "",
    "0.1,96,2,1.5,0.5",
    "600,96,2,1.5,1.5001",
    "600,96,2,1.5",
    "  ",
    "600,95,2,1.5,0.5",
  ]

  result = Setup { skids: [SkidSetup { feed: lines.join("\r\n") + "\r\n" }] }.run(tank: 5000)
  expect result.exit_code == 1
  expect result.stdout.lines() == [
    "start: 5000 g in the tank, with a reserve of 500 g",
    "north line 2: granted 550 g: 35.837 to 37.501 MJ/m3 "
      + "(CH4 92.33%, C3H8 2.86%, CO2 1.92%, N2 1.44%, O2 1.44%), leaving 4450 g in the tank",
    "north line 4: refused: 0 g falls short of the band, and 1 g overshoots it",
    "north line 5: refused: bad reading: the percentages must add up to between 99 and 101",
    "north line 6: refused: bad reading: a row has a different number of cells than the header",
    "north line 8: granted 437 g: 36.180 to 37.502 MJ/m3 "
      + "(CH4 93.76%, C3H8 2.29%, CO2 1.97%, N2 1.48%, O2 0.49%), leaving 4013 g in the tank",
    "north: stopped: its feed has ended",
    "total north: 987 g, grants 2, refusals 3",
    "total: 5000 g at the start, 0 g delivered, 987 g granted",
    "end: 4013 g in the tank",
  ]
}

test "a bad reading is refused, and its skid goes on" with scenarios {
  result = Setup { skids: [north("\"600\n\r\n600,100,0,0,0\n"), south("")] }.run(tank: 1000)
  expect result.exit_code == 1
  expect entries_of("north", result) == [
    "north line 2: refused: bad reading: a quote isn't closed",
    "north line 4: granted 0 g: the gas is already in band at 37.704 MJ/m3",
    "north: stopped: its feed has ended",
  ]
}

test "a line may have 4,096 bytes with its newline, and no more" with scenarios {
  readings = lean.trim().pad_end(4095) + "\n" + lean.trim().pad_end(4096) + "\n" + lean
  result = Setup { skids: [north(readings)] }.run(tank: 5000)
  expect result.exit_code == 1
  expect result.stdout.lines() == [
    "start: 5000 g in the tank, with a reserve of 500 g",
    "north line 2: {lean_grant}, leaving 4569 g in the tank",
    "north line 3: refused: bad reading: the line is longer than 4096 bytes",
    "north line 4: {lean_grant}, leaving 4138 g in the tank",
    "north: stopped: its feed has ended",
    "total north: 862 g, grants 2, refusals 1",
    "total: 5000 g at the start, 0 g delivered, 862 g granted",
    "end: 4138 g in the tank",
  ]
}

// The whole line ends in 0.9. Without that, it still adds up to 99.1, and seems to need only 323 g.
test "a reading that's cut short is refused" with scenarios {
  result = Setup { skids: [north("600,96,2,1.1,0"), south("")] }.run(tank: 1000)
  expect entries_of("north", result) == [
    "north line 2: refused: bad reading: the line has no newline, so it may be cut short",
    "north: stopped: its feed has ended",
  ]
  expect result.exit_code == 1 and result.stdout.lines().last() == "end: 1000 g in the tank"
}

test "wherever a feed is cut, it gets the grants of its whole lines and no other" with scenarios {
  text = header + "600.5,96,2,1.1,0.9\n72,97,1.25,1.5,\"0.25\"\n480,95,2,1,1.75\n"
  whole = text.replace("\n", each("\n", "\r\n"))
  grants = grants_in(Setup { skids: [SkidSetup { feed: whole }, south("")] }.run(tank: 9000))
  expect grants.size == 3

  arrived = whole[..each(header.size + 1..whole.size)]
  result = Setup { skids: [SkidSetup { feed: arrived }, south("")] }.run(tank: 9000)
  expect grants_in(result) == grants.first_items(arrived.count("\n") - 1)
  expect result.exit_code == if arrived.ends_with("\n") { 0 } else { 1 }
}

test "a feed with no header stops only its own skid" with scenarios {
  result = Setup { skids: [SkidSetup { feed: lean + lean }, south(lean)] }.run(tank: 1000)
  expect result.exit_code == 1
  expect entries_of("north", result) == ["north: stopped: the first line must be {header.trim()}"]
  expect result.stdout.lines().has("total north: 0 g, grants 0, refusals 0")
  expect result.stdout.lines().last() == "end: 736 g in the tank"
}

test "an empty feed is reported" with scenarios {
  result = Setup { skids: [SkidSetup { feed: "" }, south(lean)] }.run(tank: 1000)
  expect result.exit_code == 1
  expect entries_of("north", result) == ["north: stopped: its feed was empty"]
}

test "a missing feed stops only its own skid" with scenarios {
  result = Setup { skids: [north(lean), SkidSetup { ..south(""), feed: none }] }.run(tank: 1000)
  expect result.exit_code == 1
  expect entries_of("south", result) == [`south: stopped: "south.csv": no such file or folder`]
  expect result.stdout.lines().last() == "end: 569 g in the tank"
}

fn log_of_unread_feed(reason: Str) -> Text {
  [
    "start: 1200 g in the tank, with a reserve of 500 g",
    "north: stopped: {reason}",
    "total north: 0 g, grants 0, refusals 0",
    "total: 1200 g at the start, 0 g delivered, 0 g granted",
    "end: 1200 g in the tank\n",
  ].join("\n")
}

test "an empty feed is reported, but an empty file of deliveries isn't" with scenarios {
  plant = Setup { capacity_grams: 10_000, skids: [SkidSetup { feed: "" }], dockets: "" }
  result = plant.run(tank: 1200)
  expect result.exit_code == 1
  expect result.stdout == log_of_unread_feed("its feed was empty")
}

test "a run whose only feed is missing still has its totals" with scenarios {
  result = Setup { skids: [SkidSetup { feed: none }] }.run(tank: 1200)
  expect result.exit_code == 1
  expect result.stdout == log_of_unread_feed(`"north.csv": no such file or folder`)
}
